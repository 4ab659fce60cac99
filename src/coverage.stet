// Tells fanotify of each folder in the releases, since it can't watch a whole tree. A release may
// still be being unpacked, so inotify watches each folder for new ones.
//
// A read in a folder that hasn't been added is lost for good. So this is a task of its own, and all
// the watch's long work has to yield to it, or be done on another thread.
import file_details
import io
import system
import tasks
import unix { Change, Watch, Watcher }
import ./hashing
import ./kernel { FileId, Kernel }
import ./releases { Releases }
import ./workers { Ticks }

pub shared port Covered = Progress { until, note }

// Each folder that was there by this time has been tried.
pub data Progress { last_caught_up: Ticks? = none }

pub fn Progress.until(self) -> Ticks? { @last_caught_up }

fn Progress.note(edit self, caught_up: Ticks) { @last_caught_up = caught_up }

// The time between rounds, and the longest that a large release may put off the next.
const tick = 100ms

// A Watcher can't be asked without waiting, and this leaves it time to answer on a busy machine.
const wait_for_changes = 10ms

// Each release has a Watcher of its own, so that a flood of changes in one loses none in another.
// Folders go by their full paths.
type Tree {
  release: Text,
  top: FileId?,
  waiting: Deque<Text> = Deque(),
  watcher: Watcher? = none,
  watched: Map<Int, Text> = Map(),
  has_failed: Bool = false,
}

fn Tree.new(release: Text) -> Tree {
  var tree = Tree { release, top: hashing.file_at(release) }
  tree.waiting.push_back(release)
  tree
}

fn Tree.take_changes(self) -> List<Change> {
  watcher = @watcher else return []
  tasks.limit_waits(wait_for_changes, () => {
    var changes = List<Change>()
    while Watch.read(watcher) is :ok(more) { changes.extend(more) }
    changes
  })
}

fn Tree.unwatch(edit self, id: Int) {
  _ = @watched.swap_remove(id)
  if @watcher is some(watcher) { _ = Watch.remove(watcher, id) }
}

// A name that has lost its folder is tried again too, as another may have taken its place.
fn Tree.note(edit self, change: Change) {
  if change.kind is :events_lost { @waiting.push_back(@release) }
  if not change.is_folder and change.kind is not :watch_ended { return }
  folder = copy (@watched.get(change.id) else return)
  entry = "{folder}/{system.decode_file_name(change.name)}"
  match change.kind {
    :created | :moved_here => @waiting.push_back(entry)
    :moved_away => {
      below = "{entry}/"
      moved = @watched.filter_map((id, path) => if path.starts_with(below) { id } else { none })
      for id in moved { @unwatch(id) }
      @waiting.push_back(entry)
    }
    :watch_ended => {
      @unwatch(change.id)
      @waiting.push_back(folder)
    }
    else => {}
  }
}

fn Tree.watch(edit self, folder: Str) {
  path = system.any_path(folder)
  if @watcher is none {
    @watcher = match Watch.open() {
      :ok(watcher) => watcher
      :failed(reason) => fail io.error(path, reason)
    }
  }

  match Watch.add(@watcher else panic("it has just been opened"), path) {
    :ok(id) => @watched[id] = folder
    :failed(reason) => fail io.error(path, reason)
  }
}

// It's watched before it's listed, so that no folder in it can come unnoticed.
fn Tree.add(edit self, folder: Str) {
  path = system.any_path(folder)
  if file_details.metadata(path, false)?.kind != :folder { return }
  @watch(folder)
  Kernel.add_folder(system.raw_name_bytes(folder))
  for entry in io.list(path) {
    if entry.stat.kind is :folder { @waiting.push_back("{folder}/{entry.name}") }
  }
}

fn Tree.advance(edit self, deadline: MonotonicTime) {
  for change in @take_changes() { @note(change) }
  while @waiting.pop_front() is some(folder) {
    @add(folder) catch e {
      if e is not io.Error(io.Error { reason: :missing | :not_folder, .. }) and not @has_failed {
        Log.line("halfold: brief reads in {@release} may be missed: {e}")
        @has_failed = true
      }
    }

    _ = tasks.yield_now()
    if Clock.monotonic() >= deadline { return }
  }
}

type Coverage { releases: Releases, trees: List<Tree> = [] }

// Returns true if it has caught up with the folders that were there when it began.
fn Coverage.advance(edit self) -> Bool {
  @releases.refresh()
  present = @releases.present
  @trees.retain(tree => present.has(tree.release) and hashing.file_at(tree.release) == tree.top)
  for release in present {
    if not @trees.any(tree => tree.release == release) { @trees.push(Tree.new(release)) }
  }

  // They all go at once, or each old release would put off a new one.
  deadline = Clock.monotonic() + tick
  tasks.each(edit @trees, (_, edit tree) => tree.advance(deadline))
  @trees.all(tree => tree.waiting.is_empty())
}

// Runs until the task is canceled.
pub fn keep_covering(releases: Releases) {
  var coverage = Coverage { releases }
  while not tasks.is_canceled() {
    began = Kernel.ticks()
    if tasks.uncanceled(forever, () => coverage.advance()) {
      Covered.note(began)
      _ = tasks.sleep(tick)
    }
  }
}
