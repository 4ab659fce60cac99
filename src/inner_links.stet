// The links that stay inside their own release. The kernel names a file by where its links led, so
// a worker may have asked for it by any of them.
import ./catalog { Place }

// Both are relative to the release, and the target is empty if it's the release's own folder.
pub data InnerLink { path: Text, target: Text }

// The links' paths are listed by release, and then by target.
pub data InnerLinks { releases: Map<Text, Map<Text, Set<Text>>> = Map() }

pub fn InnerLinks.has(self, release: Str, link: InnerLink) -> Bool {
  @releases.get(release)?.get(link.target)?.has(link.path) else false
}

pub fn InnerLinks.add(edit self, release: Str, link: InnerLink) {
  @releases.get_or_insert(release, Map()).get_or_insert(link.target, Set()).add(link.path)
}

// Each path that reaches the place through one link, to the file or to a folder above it.
pub fn InnerLinks.aliases(self, place: Place) -> List<Text> {
  by_target = @releases.get(place.release) else return []
  var found = List<Text>(), target = place.path[..]
  loop {
    if by_target.get(target) is some(paths) {
      rest = if target.is_empty() { "/{place.path}" } else { Text(place.path[target.size..]) }
      for path in paths { found.push("{path}{rest}") }
    }

    if target.is_empty() { return found }
    target = target[..target.find_last('/') else 0]
  }
}
