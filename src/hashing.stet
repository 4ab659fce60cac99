// Reads the files in releases, to learn what they hold.
import file_details
import io
import sha256 { Sha256 }
import system
import tasks
import unix { Metadata }
import ./catalog { Contents, Digest, Place }
import ./kernel { FileId }

// Tells one version of a file from the next. It uses the time of the last change and not the
// modification time, which reproducible builds set to the same value for every file.
data Stamp { size: Int, changed: system.FileTime }

fn stamp_of(file: Metadata) -> Stamp { Stamp { size: file.size, changed: file.changed } }

fn id_of(file: Metadata) -> FileId { FileId { device: file.device, inode: file.inode } }

// Returns none if nothing is there, or if the path can't be looked at.
pub fn file_at(path: Str) -> FileId? {
  id_of(try (file_details.metadata(system.any_path(path), false) catch _ { none }))
}

// Reads each version of a file once, however many workers or hard links lead to it. Only the
// latest is remembered.
pub type Hasher { digests: Map<FileId, (Stamp, Digest)> }

pub fn Hasher.new() -> Hasher { Hasher { digests: Map() } }

fn Hasher.read(edit self, path: Path, found: Metadata) -> Contents {
  if found.kind is not :file { return :missing }
  if @digests.get(id_of(found)) is some((stamp, digest)) and stamp == stamp_of(found) {
    return :bytes(digest)
  }

  file = file_details.open_regular_file(path) catch io.Error { reason: :missing, .. } {
    return :missing
  }

  opened = file_details.metadata_of(file)
  var hash = Sha256.new()
  file.fail_if_changed(() => file.read_with(chunk => {
    hash.add(chunk)
    _ = tasks.yield_now()
  }))

  digest = hash.digest()
  @digests[id_of(opened)] = (stamp_of(opened), digest)
  :bytes(digest)
}

// Returns none if there's no telling whether the release has such a file, because the path can't be
// looked at or the whole release is gone. Links are followed, as they would be for a worker.
pub fn Hasher.contents(edit self, release: Str, path: Str) -> Contents? {
  _ = tasks.yield_now()
  file = system.any_path("{release}/{path}")
  {
    contents = match file_details.metadata(file, true) {
      some(found) => @read(file, found) catch _ { Contents.unreadable }
      none => Contents.missing
    }

    if contents is :missing and not io.exists(system.any_path(release)) { none } else { contents }
  } catch _ {
    none
  }
}

// What each of the releases holds at each of the paths.
pub fn Hasher.look_up(edit self, releases: Set<Text>, paths: Set<Text>) -> Map<Place, Contents> {
  claim every release in releases, path in paths {
    Hasher.contents(_, release, path) returned none or result.has(Place { release, path })
  }

  claim every place, contents in result {
    any Hasher.contents(_, release, path) returned answer {
      place == Place { release, path } and answer == contents
    }
  }

  var found = Map<Place, Contents>()
  for release in releases {
    for path in paths {
      if @contents(release, path) is some(contents) { found[Place { release, path }] = contents }
    }
  }

  found
}
