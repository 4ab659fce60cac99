// Reads the files in releases, to learn what they hold.
import file_details
import io
import sha256 { Sha256 }
import system
import tasks
import unix { Metadata }
import ./catalog { Contents, Digest, Place }
import ./kernel { FileId }

// Tells one version of a file from the next. It uses the time of the last change and not the
// modification time, which reproducible builds set to the same value for every file.
data Stamp { size: Int, changed: system.FileTime }

fn stamp_of(file: Metadata) -> Stamp { Stamp { size: file.size, changed: file.changed } }

fn id_of(file: Metadata) -> FileId { FileId { device: file.device, inode: file.inode } }

// Returns none if nothing is there, or if the path can't be looked at.
pub fn file_at(path: Str) -> FileId? {
  id_of(try (file_details.metadata(system.any_path(path), false) catch _ { none }))
}

// Each version of a file is read once, however many workers, hard links or tasks lead to it. Only
// the latest is remembered.
pub shared port Digests = Remembered { get, put, forget_idle }

default Digests = Remembered {}

pub type Remembered {
  by_file: Map<FileId, (Stamp, Digest)> = Map(),
  idle: Map<FileId, (Stamp, Digest)> = Map(),
}

fn Remembered.get(edit self, file: Metadata) -> Digest? {
  if @idle.swap_remove(id_of(file)) is some(known) { @by_file[id_of(file)] = known }
  (stamp, digest) = try @by_file.get(id_of(file))
  if stamp == stamp_of(file) { digest } else { none }
}

fn Remembered.put(edit self, file: Metadata, digest: Digest) {
  @by_file[id_of(file)] = (stamp_of(file), digest)
}

// Forgets the files that haven't been asked for since this was last called.
pub fn Remembered.forget_idle(edit self) { @idle = replace(edit @by_file, Map()) }

fn read_file(path: Path, found: Metadata, max_size: Int) -> Contents {
  if found.kind is not :file { return :missing }
  if Digests.get(found) is some(digest) { return :bytes(digest) }
  if found.size > max_size { return :unreadable }

  file = file_details.open_regular_file(path) catch io.Error { reason: :missing, .. } {
    return :missing
  }

  opened = file_details.metadata_of(file)
  var hash = Sha256.new()
  file.fail_if_changed(() => file.read_with(chunk => {
    hash.add(chunk)
    _ = tasks.yield_now()
  }))

  digest = hash.digest()
  Digests.put(opened, digest)
  :bytes(digest)
}

// Returns none if there's no telling whether the release has such a file, because the path can't be
// looked at or the whole release is gone. Links are followed, as they would be for a worker. A
// file that's over `max_size` isn't read.
pub fn contents_at(release: Str, path: Str, max_size: Int = Int.max_value()) -> Contents? {
  _ = tasks.yield_now()
  file = system.any_path("{release}/{path}")
  {
    contents = match file_details.metadata(file, true) {
      some(found) => read_file(file, found, max_size) catch _ { Contents.unreadable }
      none => Contents.missing
    }

    if contents is :missing and not io.exists(system.any_path(release)) { none } else { contents }
  } catch _ {
    none
  }
}

// What each of the releases holds at each of the paths.
pub fn look_up(releases: Set<Text>, paths: Set<Text>) -> Map<Place, Contents> {
  claim every release in releases, path in paths {
    contents_at(release, path, _) returned none or result.has(Place { release, path })
  }

  claim every place, contents in result {
    any contents_at(release, path, _) returned answer {
      place == Place { release, path } and answer == contents
    }
  }

  var found = Map<Place, Contents>()
  for release in releases {
    for path in paths {
      if contents_at(release, path) is some(contents) { found[Place { release, path }] = contents }
    }
  }

  found
}
