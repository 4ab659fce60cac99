// Which folders are releases, and which of them a path belongs to.
//
// The current link is the one that a deploy moves. A symlink in a release is an inner link if it
// stays in that release, and if it leads into another, the files that it reaches are borrowed.
import glob
import io
import system
import tasks
import ./catalog { Place }
import ./inner_links { InnerLink }

pub data Layout {
  folders: List<Path> = [],
  parent: Path? = none,        // Each folder in this one is a release.
  current_link: Path? = none,  // It points at the current release.
  ignored: List<Text> = [],    // gitignore patterns, relative to a release
}

pub type Releases {
  named: List<Text>,  // real paths, which stay here even if their folders are removed
  parent: Text?,
  current_link: Path?,
  target: Text? = none,  // where the current link led at the last refresh
  pub readonly ignored: glob.Gitignore,
  pub readonly present: List<Text> = [],  // all that were there at the last refresh, sorted
  pub readonly current: Text?,
}

// The kernel names files by their real paths, so releases have to be named that way too.
fn real_folder(path: Path) -> Text {
  real = io.real_path(path)
  if io.stat(path)?.kind != :folder { fail io.error(path, :not_folder) }
  real
}

fn real_folder_if_any(path: Path) -> Text? {
  real_folder(path) catch io.Error { reason: :missing | :not_folder | :invalid, .. } { none }
}

pub fn Releases.open(layout: Layout) -> Releases {
  var releases = Releases {
    named: layout.folders.map(folder => real_folder(folder)),
    parent: layout.parent.map(parent => real_folder(parent)),
    current_link: layout.current_link,
    current: layout.current_link.map(link => real_folder(link)),
    ignored: glob.parse_gitignore(layout.ignored.join("\n")),
  }

  releases.refresh()
  releases
}

fn Releases.follow_current_link(self) -> Text? { real_folder_if_any(try @current_link) }

// This is much cheaper than a refresh.
pub fn Releases.has_current_link_moved(self) -> Bool { @follow_current_link() != @target }

// Whether the current link was missing or led to no folder, at the last refresh.
pub fn Releases.is_current_link_broken(self) -> Bool {
  @current_link is not none and @target is none
}

pub fn Releases.refresh(edit self) {
  var paths = copy @named
  if @parent is some(parent) {
    names = io.list_names(system.any_path(parent)) catch io.Error { reason: :missing, .. } { [] }
    paths.append(names.map(name => "{parent}/{name}"))
  }

  @present = paths.filter_map(path => real_folder_if_any(system.any_path(path))).sorted()
  @present.dedup()

  // `ln -sf` may remove the link for a moment, and then the last release stays current.
  @target = @follow_current_link()
  if @target is some(target) {
    // The link may point inside a release, as at its web root.
    release = if @present.has(target) { target } else { @place_of(target)?.release else target }
    @current = release
    if not @present.has(release) {
      @present.push(release)
      @present.sort()
      @named.push_unique(release)
    }
  }
}

fn place_below(release: Str, path: Str) -> Place? {
  Place { release, path: try (try path.strip_prefix(release)).strip_prefix("/") }
}

// This also finds a release that was removed before we started, or added since the last refresh.
fn Releases.place_by_parent(self, path: Str) -> Place? {
  below = try place_below(try @parent, path)
  (name, rest) = below.path.cut('/')
  Place { release: "{below.release}/{name}", path: try rest }
}

pub fn Releases.ignores(self, path: Str) -> Bool { @ignored.ignores(path, false) }

pub fn Releases.ignores_folder(self, path: Str) -> Bool { @ignored.ignores(path, true) }

// If one release is inside another, its files belong to the inner one.
pub fn Releases.place_of(self, path: Str) -> Place? {
  var places = @present.filter_map(release => place_below(release, path))
  places.append(@named.filter_map(release => place_below(release, path)))
  if @place_by_parent(path) is some(place) { places.push(place) }
  copy (try places.max_by(place => place.release.size))
}

// Returns none for a file that isn't in a release, or is ignored.
pub fn Releases.locate(self, path: Str) -> Place? {
  place = try @place_of(path)
  if @ignores(place.path) { none } else { place }
}

// Whether a worker that opened the entry would get a file.
fn leads_to_file(release: Str, entry: io.WalkEntry) -> Bool {
  if entry.stat.kind is not :link { return entry.stat.kind is :file }
  target = io.stat(system.any_path("{release}/{entry.name}")) catch _ { return false }
  target?.kind == :file
}

// Ignored folders may be huge, so they're seldom worth entering.
pub type Depth = usual | into_ignored

// What's below a folder, which is at `prefix` in its release. That may be being removed, so
// whatever can't be listed is left out.
fn Releases.entries_in(
  self,
  folder: Str,
  prefix: Str,
  depth: Depth = :usual,
) -> List<io.WalkEntry> {
  io.walk(
    system.any_path(folder),
    below => {
      _ = tasks.yield_now()
      depth is :into_ignored or not @ignores_folder("{prefix}{below}")
    },
    (_, _) => {},
  ) catch _ {
    []
  }
}

fn real_path_if_any(path: Str) -> Text? {
  _ = tasks.yield_now()
  io.real_path(system.any_path(path)) catch _ { none }
}

fn symlinks_among(folder: Str, entries: [io.WalkEntry]) -> List<Text> {
  entries.filter(entry => entry.stat.kind is :link).map(entry => "{folder}/{entry.name}")
}

// The places in other releases that these symlinks of a release lead to, and the files below them.
// A link to a whole release, such as the previous one, doesn't count, or nobody would ever be
// mixed.
fn Releases.borrowed_by(self, release: Str, take symlinks: List<Text>) -> Set<Place> {
  var borrowed = Set<Place>()
  while symlinks.pop() is some(symlink) {
    target = real_path_if_any(symlink) else continue
    place = @place_of(target) else continue
    if place.release == release or borrowed.has(place) { continue }
    borrowed.add(place)

    entries = @entries_in(target, "{place.path}/")
    symlinks.append(symlinks_among(target, entries))
    for entry in entries {
      if entry.stat.kind is :file and @locate("{target}/{entry.name}") is some(file) {
        borrowed.add(file)
      }
    }
  }

  borrowed
}

// Where the link at this path leads in its own release, if it does.
fn Releases.inner_target(self, release: Str, path: Str) -> Text? {
  target = try real_path_if_any("{release}/{path}")
  if target != release {
    place = try @place_of(target)
    return if place.release == release { place.path } else { none }
  }

  // If another release's link leads here too, as by the current one, that would explain every file.
  is_shared =
    @present.any(other => other != release and real_path_if_any("{other}/{path}") == target)
  if is_shared { none } else { "" }
}

fn Releases.inner_links_among(self, release: Str, entries: [io.WalkEntry]) -> List<InnerLink> {
  entries.filter_map(entry => {
    if entry.stat.kind is not :link { return none }
    InnerLink { path: entry.name, target: try @inner_target(release, entry.name) }
  })
}

pub fn Releases.inner_links(self, release: Str, depth: Depth) -> List<InnerLink> {
  @inner_links_among(release, @entries_in(release, "", depth))
}

pub data Listing {
  files: List<Text>,     // apart from ignored ones, and those below a link to a folder
  borrowed: Set<Place>,  // what its symlinks lead to in other releases
  inner_links: List<InnerLink>,
}

pub fn Releases.list(self, release: Str) -> Listing {
  entries = @entries_in(release, "")
  files = entries.filter_map(entry => {
    _ = tasks.yield_now()
    if leads_to_file(release, entry) and not @ignores(entry.name) { copy entry.name } else { none }
  })

  Listing {
    files,
    borrowed: @borrowed_by(release, symlinks_among(release, entries)),
    inner_links: @inner_links_among(release, entries),
  }
}

// Whether writing at this path would change a release, or put something among them. Links are
// followed, and the path needn't exist.
pub fn Releases.holds(self, path: Path) -> Bool {
  var folders = @present + @named
  if @parent is some(parent) { folders.push(parent) }
  folders.any(folder => {
    io.is_within(path, system.any_path(folder)) catch e {
      // A path that can be reached isn't below a folder that can't be.
      if e.path == folder and e.reason is :denied { false } else { fail e }
    }
  })
}
