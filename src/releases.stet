// Which folders are releases, and which of them a path belongs to.
import io
import system
import ./catalog { Place }

pub type Releases {
  known: List<Text>,                 // the real path of each release, even if it has been removed
  pub readonly present: List<Text>,  // those that were there at the last refresh, sorted
}

// The kernel names files by their real paths, so releases have to be named that way too.
fn real_folder(path: Path) -> Text {
  real = io.real_path(path)
  if io.stat(path)?.kind != :folder { fail io.error(path, :not_folder) }
  real
}

pub fn Releases.open(folders: [Path]) -> Releases {
  var releases = Releases { known: [], present: [] }
  for folder in folders { _ = releases.known.push_unique(real_folder(folder)) }
  releases.refresh()
  releases
}

pub fn Releases.refresh(edit self) {
  @present = @known.filter(release => io.exists(system.any_path(release))).sorted()
}

fn path_below(folder: Str, path: Str) -> Str? { (try path.strip_prefix(folder)).strip_prefix("/") }

// If one release is inside another, its files belong to the inner one.
pub fn Releases.locate(self, path: Str) -> Place? {
  places = @known.filter_map(release => Place { release, path: try path_below(release, path) })
  copy (try places.max_by(place => place.release.size))
}
