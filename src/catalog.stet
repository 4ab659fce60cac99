// What is known about the files in each release, and whether a release could have supplied a file.
import ./inner_links { InnerLinks }

// A SHA-256 digest. Two files with the same digest are taken to have the same bytes.
pub type Digest = [u8; 32]

// `release` is the real path of a release's folder, and `path` is relative to that.
pub data Place { release: Text, path: Text }

// `unreadable` is a file that's known to have been there, but hasn't been read.
pub type Contents = bytes(Digest) | missing | unreadable

// A file that a worker was seen using, what it held then, and the other paths that lead to it.
pub data File { place: Place, contents: Contents, aliases: List<Text> = [] }

pub spec fn File.goes_by(self, path: Text) -> Bool { path == @place.path or @aliases.has(path) }

pub type Fit = same | different | unknown

pub data Catalog {
  // The contents are listed by release, and then by path.
  releases: Map<Text, Map<Text, Contents>> = Map(),

  // The kernel names a file by where its symlinks led. So a worker of one release is seen using the
  // files that its symlinks lead to in others, which are listed here.
  borrowed: Map<Text, Set<Place>> = Map(),
  links: InnerLinks = InnerLinks {},
}

// Whether a worker could have got the file at this place by opening a path in `release`.
pub fn Catalog.supplies(self, release: Str, place: Place) -> Bool {
  claim result
    == (place.release == release or (@borrowed.has(release) and @borrowed[release].has(place)))

  place.release == release or (@borrowed.get(release) is some(places) and places.has(place))
}

// Returns none if nobody has looked there.
pub fn Catalog.contents(self, release: Str, path: Str) -> Contents? {
  claim (result is not none) == (@releases.has(release) and @releases[release].has(path))
  claim if result is some(found) { found == @releases[release][path] }

  files = try @releases.get(release)
  copy (try files.get(path))
}

// A place where nobody has looked tells us as little as one that couldn't be read.
pub fn Catalog.belief(self, release: Str, path: Str) -> Contents {
  @contents(release, path) else Contents.unreadable
}

pub fn Catalog.has_had(self, release: Str, path: Str) -> Bool {
  claim result == (@contents(release, path) is some(contents) and contents is not :missing)

  @contents(release, path) is some(:bytes(_) | :unreadable)
}

// A file that disappears keeps its last known bytes, so that removing an old release doesn't turn
// its files into differences.
pub fn Catalog.record(edit self, release: Str, path: Str, contents: Contents) {
  claim if contents is :missing and (old self).contents(release, path) is some(known) {
    @contents(release, path) == known
  } else {
    @contents(release, path) == contents
  }

  claim every other_release: Text, other_path: Text {
    if other_release != release or other_path != path {
      @contents(other_release, other_path) == (old self).contents(other_release, other_path)
    }
  }

  if contents is :missing and @has_had(release, path) { return }
  edit files = @releases.get_or_insert(release, Map())
  files[path] = contents
}

// Says whether the release has these contents at this path.
fn Catalog.fit_at(self, contents: Contents, release: Str, path: Str) -> Fit {
  match (contents, @contents(release, path)) {
    (:bytes(used), some(:bytes(offered))) => if used == offered { :same } else { :different }
    (_, some(:missing)) => :different
    else => :unknown
  }
}

pub spec fn Catalog.has_copy(self, file: File, release: Str, path: Str) -> Bool {
  file.contents is :bytes(_) and @contents(release, path) == file.contents
}

spec fn Catalog.lacks_copy(self, file: File, release: Str, path: Str) -> Bool {
  held = @contents(release, path)
  held is some(:missing)
    or (file.contents is :bytes(_) and held is some(:bytes(_)) and held != file.contents)
}

// Says whether the worker could have got the same bytes if it had been running `release`.
pub fn Catalog.fit(self, file: File, release: Str) -> Fit {
  claim (result is :same)
    == (@supplies(release, file.place)
      or @has_copy(file, release, file.place.path)
      or any alias in file.aliases { @has_copy(file, release, alias) })
  claim (result is :different)
    == (not @supplies(release, file.place)
      and @lacks_copy(file, release, file.place.path)
      and every alias in file.aliases { @lacks_copy(file, release, alias) })

  if @supplies(release, file.place) { return :same }
  own = @fit_at(file.contents, release, file.place.path)
  if own is :same or file.aliases.any(alias => @fit_at(file.contents, release, alias) is :same) {
    :same
  } else if file.aliases.all(alias => @fit_at(file.contents, release, alias) is :different) {
    own
  } else {
    :unknown
  }
}
