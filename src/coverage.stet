// Tells fanotify of each folder in the releases, since it can't watch a whole tree. A release may
// still be being unpacked, so inotify watches each folder for new ones.
//
// A read in a folder that hasn't been added is lost for good. So this is a task of its own, and all
// the watch's long work has to yield to it, or be done on another thread.
import file_details
import io
import system
import tasks
import unix { Change, Watch, Watcher }
import ./hashing
import ./kernel { FileId, Kernel }
import ./releases { Releases }
import ./workers { Ticks }

pub shared port Covered = Progress { until, gaps, note }

pub type Progress { last_caught_up: Ticks? = none, last_gaps: List<Gap> = [] }

pub fn Progress.new() -> Progress { Progress {} }

// Each folder that was there by this time has been covered, or is in a release that has a gap.
pub fn Progress.until(self) -> Ticks? { @last_caught_up }

pub fn Progress.gaps(self) -> List<Gap> { @last_gaps }

fn Progress.note(edit self, caught_up: Ticks, take gaps: List<Gap>) {
  @last_caught_up = caught_up
  @last_gaps = gaps
}

// A release that has a folder that isn't covered.
pub data Gap { release: Text, cause: Cause }

pub type Cause = too_many_watches | too_many_watchers | other(Text)

pub fn Gap.warn(self) {
  why = match @cause {
    :too_many_watches =>
      "the limit on watched folders, fs.inotify.max_user_watches, has been reached"
    :too_many_watchers =>
      "the limit on open files or fs.inotify.max_user_instances has been reached"
    :other(message) => message
  }

  Log.line("halfold: brief reads in {@release} may be missed: {system.unquoted_line(why)}")
}

const retry_interval = 2s

// The time between rounds, and the longest that a large release may put off the next.
const tick = 100ms

// A Watcher can't be asked without waiting, and this leaves it time to answer on a busy machine.
const wait_for_changes = 10ms

// Each release has a Watcher of its own, so that a flood of changes in one loses none in another.
// Folders go by their full paths.
type Tree {
  release: Text,
  top: FileId?,
  waiting: Deque<Text> = Deque(),
  watcher: Watcher? = none,
  watched: Map<Int, Text> = Map(),
  refused: Map<Text, Cause> = Map(),
  retries: List<Text> = [],
  next_retry: MonotonicTime,
}

fn Tree.new(release: Text) -> Tree {
  var tree = Tree { release, top: hashing.file_at(release), next_retry: Clock.monotonic() }
  tree.waiting.push_back(release)
  tree
}

fn Tree.take_changes(self) -> List<Change> {
  watcher = @watcher else return []
  tasks.limit_waits(wait_for_changes, () => {
    var changes = List<Change>()
    while Watch.read(watcher) is :ok(more) { changes.extend(more) }
    changes
  })
}

fn Tree.unwatch(edit self, id: Int) {
  _ = @watched.swap_remove(id)
  if @watcher is some(watcher) { _ = Watch.remove(watcher, id) }
}

// A name that has lost its folder is tried again too, as another may have taken its place.
fn Tree.note(edit self, change: Change) {
  if change.kind is :events_lost { @waiting.push_back(@release) }
  if not change.is_folder and change.kind is not :watch_ended { return }
  folder = copy (@watched.get(change.id) else return)
  entry = "{folder}/{system.decode_file_name(change.name)}"
  match change.kind {
    :created | :moved_here | :removed => @waiting.push_back(entry)
    :moved_away => {
      below = "{entry}/"
      moved = @watched.filter_map((id, path) => if path.starts_with(below) { id } else { none })
      for id in moved { @unwatch(id) }
      @waiting.push_back(entry)
    }
    :watch_ended => {
      @unwatch(change.id)
      @waiting.push_back(folder)
    }
    else => {}
  }
}

// Returns the reason if it couldn't.
fn Tree.watch(edit self, folder: Str) -> Cause? {
  path = system.any_path(folder)
  if @watcher is none {
    @watcher = match Watch.open() {
      :ok(watcher) => watcher
      :failed(:too_many) => return :too_many_watchers
      :failed(reason) => fail io.error(path, reason)
    }
  }

  match Watch.add(@watcher else panic("it has just been opened"), path) {
    :ok(id) => @watched[id] = folder
    :failed(:full) => return :too_many_watches
    :failed(reason) => fail io.error(path, reason)
  }

  none
}

fn Tree.mark_and_list(edit self, folder: Str) {
  Kernel.add_folder(system.raw_name_bytes(folder))
  for entry in io.list(system.any_path(folder)) {
    if entry.stat.kind is :folder { @waiting.push_back("{folder}/{entry.name}") }
  }
}

// It's watched before it's listed, so that no folder in it can come unnoticed. If it can't be,
// what's in it now is still worth adding, once.
fn Tree.add(edit self, folder: Str) -> Cause? {
  if file_details.metadata(system.any_path(folder), false)?.kind != :folder { return none }
  refusal = @watch(folder)
  if refusal is none {
    @mark_and_list(folder)
  } else if not @refused.has(folder) {
    @mark_and_list(folder) catch _ {}
  }

  refusal
}

fn Tree.try_folder(edit self, folder: Str, releases: Releases) {
  if folder.strip_prefix("{@release}/") is some(path) and releases.ignores_folder(path) { return }
  refusal = @add(folder) catch e {
    is_gone = e is io.Error(io.Error { reason: :missing | :not_folder, .. })
    if is_gone { none } else { Cause.other("{e}") }
  }

  cause = refusal else {
    _ = @refused.swap_remove(folder)
    return
  }

  if @refused.is_empty() { Gap { release: @release, cause }.warn() }
  @refused[folder] = cause

  // At a limit, the rest would only be refused too.
  if cause is not :other(_) { @retries.clear() }
}

fn Tree.next_folder(edit self) -> Text? {
  if @waiting.pop_front() is some(folder) { return folder }
  while @retries.pop() is some(folder) {
    if @refused.has(folder) { return folder }
  }

  none
}

fn Tree.advance(edit self, releases: Releases, deadline: MonotonicTime) {
  for change in @take_changes() { @note(change) }
  if @retries.is_empty() and Clock.monotonic() >= @next_retry {
    @retries = @refused.keys().reversed()
    @next_retry = Clock.monotonic() + retry_interval
  }

  while @next_folder() is some(folder) {
    @try_folder(folder, releases)
    _ = tasks.yield_now()
    if Clock.monotonic() >= deadline { return }
  }
}

fn Tree.gap(self) -> Gap? {
  if @refused.any((_, cause) => cause is :too_many_watches) {
    return Gap { release: @release, cause: :too_many_watches }
  }

  Gap { release: @release, cause: try @refused.values().first() }
}

type Coverage { releases: Releases, trees: List<Tree> = [] }

// Returns true if it has caught up with the folders that were there when it began.
fn Coverage.advance(edit self) -> Bool {
  @releases.refresh()
  present = @releases.present
  @trees.retain(tree => present.has(tree.release) and hashing.file_at(tree.release) == tree.top)
  for release in present {
    if not @trees.any(tree => tree.release == release) { @trees.push(Tree.new(release)) }
  }

  // They all go at once, or each old release would put off a new one.
  deadline = Clock.monotonic() + tick
  tasks.each(edit @trees, (_, edit tree) => tree.advance(@releases, deadline))
  @trees.all(tree => tree.waiting.is_empty() and tree.retries.is_empty())
}

// Returns when the round that caught up began.
fn Coverage.cover_all(edit self) -> Ticks {
  loop {
    began = Kernel.ticks()
    if @advance() { return began }
  }
}

fn Coverage.gaps(self) -> List<Gap> { @trees.filter_map(tree => tree.gap()) }

// Runs until the task is canceled, and catches up once more then.
pub fn keep_covering(releases: Releases) {
  var coverage = Coverage { releases }
  loop {
    is_last = tasks.is_canceled()
    caught_up = tasks.uncanceled(forever, () => coverage.cover_all())
    Covered.note(caught_up, coverage.gaps())
    if is_last { return }
    _ = tasks.sleep(tick)
  }
}
