// Hears about the files that processes read in the releases. A worker may have a template open for
// only a few microseconds, so looking at /proc would miss it.
import ./kernel { Kernel }
import ./opens { Opens }
import ./procfs
import ./scout { Read }
import ./workers { Process, Ticks }

pub type Listener {
  pub opens: Opens = Opens.new(),
  has_warned_of_gap: Bool = false,

  // An event has no time, but it would have been taken by now if it came before the last round.
  pub readonly last_round_began: Ticks,
  round_began: Ticks? = none,
}

pub fn Listener.start() -> Listener {
  Kernel.open_queue()
  Listener { last_round_began: Kernel.ticks() }
}

// Passes on one batch of reads. Returns false at the end of a round, when it has caught up with
// those that were waiting as the round began.
pub fn Listener.take_some<E>(edit self, handle: fn(Process, [Read]) fails E) -> Bool {
  began = @round_began else Kernel.ticks()
  batch = Kernel.take_events()
  for activity in batch.activities {
    process = procfs.parse_status(activity.status) else continue
    reads = @opens.note(process, activity.opened, activity.closed, @last_round_began)
    if not reads.is_empty() { handle(process, reads) }
  }

  @opens.note_written(batch.written)
  if batch.has_gap { @note_gap() }
  @round_began = if batch.is_last { none } else { began }
  if batch.is_last {
    @opens.end_round()
    @last_round_began = began
  }

  not batch.is_last
}

fn Listener.note_gap(edit self) {
  @opens.note_gap()
  if @has_warned_of_gap { return }
  Log.line("halfold: the system couldn't report some reads, so a mixed worker may be missed")
  @has_warned_of_gap = true
}

// Passes on every read that's waiting now. A round that's under way may end short of them.
pub fn Listener.take_all<E>(edit self, handle: fn(Process, [Read]) fails E) {
  for _ in 0..2 {
    while @take_some(handle) {}
  }
}
