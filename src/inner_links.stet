// The symlinks that stay inside their own release. The kernel names a file by where its symlinks
// led, so a worker may have asked for it by any of them.

// Both are relative to the release, and the target is empty if it's the release's own folder.
pub data InnerLink { path: Text, target: Text }

// The paths of one release's inner links.
pub data InnerLinks { by_target: Map<Text, Set<Text>> = Map() }

pub fn InnerLinks.has(self, link: InnerLink) -> Bool {
  @by_target.get(link.target)?.has(link.path) else false
}

pub fn InnerLinks.add(edit self, link: InnerLink) {
  @by_target.get_or_insert(link.target, Set()).add(link.path)
}

// Each path that reaches the file through one link, to the file or to a folder above it.
pub fn InnerLinks.aliases(self, file: Str) -> List<Text> {
  if @by_target.is_empty() { return [] }
  var found = List<Text>(), target = file
  loop {
    if @by_target.get(target) is some(paths) {
      rest = if target.is_empty() { "/{file}" } else { Text(file[target.size..]) }
      for path in paths { found.push("{path}{rest}") }
    }

    if target.is_empty() { return found }
    target = target[..target.find_last('/') else 0]
  }
}
