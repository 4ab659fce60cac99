// Hears about the files that processes read in the releases. A worker may have a template open for
// only a few microseconds, so looking at /proc would miss it.
import file_watch { TreeWatch }
import io
import system
import tasks
import ./kernel { Kernel }
import ./opens { Opens }
import ./procfs
import ./survey { Read }
import ./workers { Process, Ticks }

// fanotify has to be told of each folder. So each release is watched for new ones, as it may still
// be being unpacked. A release that couldn't be watched has none, and isn't tried again.
type Coverage = pending | watched(TreeWatch) | failed

type Followed { release: Text, coverage: Coverage }

pub type Listener {
  pub opens: Opens = Opens.new(),
  releases: List<Followed>,
  has_warned_of_gap: Bool = false,

  // An event has no time, but it would have been taken by now if it came before the last round.
  pub readonly last_round_began: Ticks,
  round_began: Ticks? = none,
}

// A TreeWatch can't be asked without waiting, and this leaves it time to answer on a busy machine.
const wait_for_changes = 10ms

pub fn Listener.start() -> Listener {
  Kernel.open_queue()
  Listener { releases: [], last_round_began: Kernel.ticks() }
}

fn add_folder(path: Str) { Kernel.add_folder(system.raw_name_bytes(path)) }

fn add_tree(release: Str) {
  add_folder(release)
  _ = io.walk(system.any_path(release), below => {
    add_folder("{release}/{below}")
    true
  })
}

fn start_watching(release: Str) -> TreeWatch {
  tree = file_watch.watch_tree(system.any_path(release), [])
  add_tree(release)
  tree
}

// Returns false if the release's folder has been removed or replaced.
fn add_new_folders(release: Str, edit tree: TreeWatch) -> Bool {
  changes = tasks.limit_waits(wait_for_changes, () => tree.next()) else return true
  for change in changes {
    match change.kind {
      :created | :moved_here if change.is_folder => {
        add_folder("{release}/{system.decode_file_name(change.name)}")
      }
      :events_lost => add_tree(release)
      :watch_ended => return false
      else => {}
    }
  }

  true
}

// Starts listening to whatever is new in these releases, and stops following any others.
pub fn Listener.cover(edit self, releases: [Text]) {
  @releases.retain(followed => releases.has(followed.release))
  for release in releases {
    if not @releases.any(followed => followed.release == release) {
      @releases.push(Followed { release, coverage: :pending })
    }
  }

  // They all wait at once, or each old release would put off hearing of a new one.
  tasks.each(edit @releases, (_, edit followed) => {
    followed.cover() catch e {
      if e is io.Error(io.Error { reason: :missing | :closed, .. }) {
        followed.coverage = :pending
      } else {
        Log.line("halfold: brief reads in {followed.release} may be missed: {e}")
        followed.coverage = :failed
      }
    }
  })
}

fn Followed.cover(edit self) {
  is_covered = match edit @coverage {
    :watched(tree) => add_new_folders(@release, edit tree)
    :failed => true
    :pending => false
  }

  if not is_covered { @coverage = :watched(start_watching(@release)) }
}

// Passes on one batch of reads. Returns false at the end of a round, when it has caught up with
// those that were waiting as the round began.
pub fn Listener.take_some<E>(edit self, handle: fn(Process, [Read]) fails E) -> Bool {
  began = @round_began else Kernel.ticks()
  batch = Kernel.take_events()
  for activity in batch.activities {
    process = procfs.parse_status(activity.status) else continue
    reads = @opens.note(process, activity.opened, activity.closed, @last_round_began)
    if not reads.is_empty() { handle(process, reads) }
  }

  @opens.note_written(batch.written)
  if batch.has_gap { @note_gap() }
  @round_began = if batch.is_last { none } else { began }
  if batch.is_last {
    @opens.end_round()
    @last_round_began = began
  }

  not batch.is_last
}

fn Listener.note_gap(edit self) {
  @opens.note_gap()
  if @has_warned_of_gap { return }
  Log.line("halfold: the system couldn't report some reads, so a mixed worker may be missed")
  @has_warned_of_gap = true
}

// Passes on every read that's waiting now. A round that's under way may end short of them.
pub fn Listener.catch_up<E>(edit self, handle: fn(Process, [Read]) fails E) {
  for _ in 0..2 {
    while @take_some(handle) {}
  }
}
