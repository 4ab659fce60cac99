// What is known about the files in each release, and whether a release could have supplied a file.
import bytes { Bytes }
import ./inner_links { InnerLink, InnerLinks }

// A SHA-256 digest. Two files with the same digest are taken to have the same bytes.
pub type Digest = [u8; 32]

// `release` is the real path of a release's folder, and `path` is relative to that.
pub data Place { release: Text, path: Text }

// `unreadable` is a file that's known to have been there, but hasn't been read.
pub type Contents = bytes(Digest) | missing | unreadable

// A file that a worker was seen using, what it held then, and the other paths that lead to it.
// Only `Catalog.file` makes one, so that none is judged without its aliases.
pub type File {
  pub readonly place: Place,
  pub readonly contents: Contents,
  pub readonly aliases: List<Text> = [],  // An older watch's answer has none.
}

pub File is Bytes

pub spec fn File.goes_by(self, path: Text) -> Bool { path == @place.path or @aliases.has(path) }

pub type Fit = same | different | unknown

// All that's known about one release.
pub data Known {
  contents: Map<Text, Contents> = Map(),  // by path

  // The kernel names a file by where its symlinks led. So a worker of this release is seen using
  // these files, which its symlinks lead to in others.
  borrowed: Set<Place> = Set(),
  inner_links: InnerLinks = InnerLinks {},
}

pub type Catalog { pub readonly releases: Map<Text, Known> = Map() }

pub Catalog is Bytes {
  version = 2

  fn upgrade(take old: CatalogV1) -> Catalog {
    CatalogV1 { releases: all_contents, borrowed, links } = take old
    var releases = Map<Text, Known>()
    for release, contents in take all_contents { releases[release] = Known { contents } }
    for release, places in take borrowed {
      releases.get_or_insert(release, Known {}).borrowed = places
    }

    for release, by_target in links.releases {
      releases.get_or_insert(release, Known {}).inner_links = InnerLinks { by_target }
    }

    Catalog { releases }
  }
}

data CatalogV1 {
  releases: Map<Text, Map<Text, Contents>> = Map(),
  borrowed: Map<Text, Set<Place>> = Map(),
  links: InnerLinksV1 = InnerLinksV1 {},
}

data InnerLinksV1 { releases: Map<Text, Map<Text, Set<Text>>> = Map() }
pub CatalogV1 is Bytes

pub fn Catalog.new() -> Catalog { Catalog {} }

// Whether a worker could have got the file at this place by opening a path in `release`.
pub fn Catalog.supplies(self, release: Str, place: Place) -> Bool {
  claim result
    == (place.release == release
      or (@releases.has(release) and @releases[release].borrowed.has(place)))

  place.release == release or (@releases.get(release) is some(known) and known.borrows(place))
}

// Most releases borrow nothing, which saves hashing the place.
fn Known.borrows(self, place: Place) -> Bool { not @borrowed.is_empty() and @borrowed.has(place) }

const no_inner_links = InnerLinks {}

fn Catalog.inner_links_in(self, release: Str) -> read InnerLinks {
  @releases.get(release)?.inner_links else no_inner_links
}

// The other paths that lead to the place, through its release's inner links.
pub fn Catalog.aliases(self, place: Place) -> List<Text> {
  @inner_links_in(place.release).aliases(place.path)
}

// A proof can only compare calls that are sure to return, which an optional one counts as.
fn aliases_if_any(links: InnerLinks, path: Str) -> List<Text>? { links.aliases(path) }

pub spec fn Catalog.file_in_claims(self, place: Place, contents: Contents) -> File {
  File {
    place,
    contents,
    aliases: aliases_if_any(@inner_links_in(place.release), place.path) else [],
  }
}

pub fn Catalog.file(self, place: Place, contents: Contents) -> File {
  claim result.place == place and result.contents == contents and result.aliases == @aliases(place)
  claim result == @file_in_claims(place, contents)

  File { place, contents, aliases: @aliases(place) }
}

// Whether the two agree on what each release borrows, and on its inner links.
pub spec fn Catalog.has_same_symlinks(self, other: Catalog) -> Bool {
  (every release: Text, place: Place {
    @supplies(release, place) == other.supplies(release, place)
  })
    and every release: Text {
      identical(@inner_links_in(release), other.inner_links_in(release))
    }
}

pub spec fn Catalog.has_same_contents(self, other: Catalog) -> Bool {
  every release: Text, path: Text { @contents(release, path) == other.contents(release, path) }
}

// Returns none if nobody has looked there.
pub fn Catalog.contents(self, release: Str, path: Str) -> Contents? {
  claim (result is not none) == (@releases.has(release) and @releases[release].contents.has(path))
  claim if result is some(found) { found == @releases[release].contents[path] }

  known = try @releases.get(release)
  copy (try known.contents.get(path))
}

// A place where nobody has looked tells us as little as one that couldn't be read.
pub fn Catalog.belief(self, release: Str, path: Str) -> Contents {
  @contents(release, path) else Contents.unreadable
}

pub fn Catalog.has_had(self, release: Str, path: Str) -> Bool {
  claim result == (@contents(release, path) is some(contents) and contents is not :missing)

  @contents(release, path) is some(:bytes(_) | :unreadable)
}

// A file that disappears keeps its last known bytes, so that removing an old release doesn't turn
// its files into differences.
pub fn Catalog.record(edit self, release: Str, path: Str, contents: Contents) {
  claim if contents is :missing and (old self).contents(release, path) is some(known) {
    @contents(release, path) == known
  } else {
    @contents(release, path) == contents
  }

  claim every other_release: Text, other_path: Text {
    if other_release != release or other_path != path {
      @contents(other_release, other_path) == (old self).contents(other_release, other_path)
    }
  }

  claim @has_same_symlinks(old self)

  if contents is :missing and @has_had(release, path) { return }
  @releases.get_or_insert(release, Known {}).contents[path] = contents
}

pub fn Catalog.add_borrowed(edit self, release: Str, places: Set<Place>) {
  @releases.get_or_insert(release, Known {}).borrowed.add_all(places)
}

pub fn Catalog.has_inner_link(self, release: Str, link: InnerLink) -> Bool {
  @inner_links_in(release).has(link)
}

pub fn Catalog.add_inner_link(edit self, release: Str, link: InnerLink) {
  claim @has_same_contents(old self)

  @releases.get_or_insert(release, Known {}).inner_links.add(link)
}

pub fn Catalog.forget(edit self, releases: [Text]) {
  claim every release: Text {
    identical(
      @releases.get(release),
      if releases.has(release) { none } else { (old @releases).get(release) },
    )
  }

  @releases.retain((release, _) => not releases.has(release))
}

// Says whether the release has these contents at this path.
fn Known.fit_at(self, contents: Contents, path: Str) -> Fit {
  match (contents, @contents.get(path)) {
    (:bytes(used), some(:bytes(offered))) => if used == offered { :same } else { :different }
    (_, some(:missing)) => :different
    else => :unknown
  }
}

pub spec fn Catalog.has_copy(self, file: File, release: Str, path: Str) -> Bool {
  file.contents is :bytes(_) and @contents(release, path) == file.contents
}

spec fn Catalog.lacks_copy(self, file: File, release: Str, path: Str) -> Bool {
  held = @contents(release, path)
  held is some(:missing)
    or (file.contents is :bytes(_) and held is some(:bytes(_)) and held != file.contents)
}

// Says whether the worker could have got the same bytes if it had been running `release`.
pub fn Catalog.fit(self, file: File, release: Str) -> Fit {
  claim (result is :same)
    == (@supplies(release, file.place)
      or @has_copy(file, release, file.place.path)
      or any alias in file.aliases { @has_copy(file, release, alias) })
  claim (result is :different)
    == (not @supplies(release, file.place)
      and @lacks_copy(file, release, file.place.path)
      and every alias in file.aliases { @lacks_copy(file, release, alias) })

  if file.place.release == release { return :same }
  known = @releases.get(release) else return :unknown
  if known.borrows(file.place) { return :same }
  own = known.fit_at(file.contents, file.place.path)
  if own is :same or file.aliases.any(alias => known.fit_at(file.contents, alias) is :same) {
    :same
  } else if file.aliases.all(alias => known.fit_at(file.contents, alias) is :different) {
    own
  } else {
    :unknown
  }
}
