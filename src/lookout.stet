// Keeps a watch's scout at work: it passes on the reads that are heard, and has it look in turn.
import tasks
import ./coverage { Covered }
import ./listener { Listener }
import ./opens { Open }
import ./procfs
import ./scout { Scout }
import ./workers { Ticks }

// How often the listener is asked for reads, and the longest that they may put off other work.
const tick = 100ms

// How long an open that hasn't been closed spends at each stage. Stopping takes a tick for each.
const stage_interval = 1s

pub type Lookout {
  listener: Listener? = none,
  interval: Duration,
  next_listen: MonotonicTime,
  next_stage: MonotonicTime,
  next_look: MonotonicTime,
  pub readonly has_looked: Bool = false,
}

pub fn Lookout.new(interval: Duration) -> Lookout {
  now = Clock.monotonic()
  Lookout { interval, next_listen: now, next_stage: now, next_look: now }
}

pub fn Lookout.start_listening(edit self) {
  @listener = Listener.start() catch e {
    Log.line("halfold: brief reads will be missed, as fanotify needs root and Linux 5.15: {e}")
    none
  }
}

pub fn Lookout.is_listening(self) -> Bool { @listener is not none }

// The news of the first look tells a script that it can start its workers.
pub fn Lookout.wait_for_coverage(self) {
  while @is_listening() and Covered.until() is none and tasks.sleep(10ms) is :woke {}
}

pub fn Lookout.take_has_looked(edit self) -> Bool { replace(edit @has_looked, false) }

fn advance_opens(edit scout: Scout, edit listener: Listener) {
  for open in listener.opens.advance((process, path) => scout.would_note(process, path)) {
    scout.hear(open.process, open.heard, open.reads())
  }
}

// Returns true if the round isn't over.
fn hear_some(edit scout: Scout, edit listener: Listener) -> Bool {
  scout.refresh_releases()
  deadline = Clock.monotonic() + tick
  while listener.take_some((process, reads) => scout.hear(process, procfs.ticks(), reads)) {
    _ = tasks.yield_now()
    if Clock.monotonic() >= deadline { return true }
  }

  false
}

fn hear_all(edit scout: Scout, edit listener: Listener) {
  listener.take_all((process, reads) => scout.hear(process, procfs.ticks(), reads))
}

// Takes the reads that are waiting, and looks if it's time to.
fn Lookout.round(edit self, edit scout: Scout) {
  var is_behind = false
  if edit @listener is some(listener) {
    is_behind = hear_some(edit scout, edit listener)
    if not is_behind and Clock.monotonic() >= @next_stage {
      advance_opens(edit scout, edit listener)
      @next_stage = Clock.monotonic() + stage_interval
    }
  }

  if Clock.monotonic() >= @next_look {
    scout.look()
    if not is_behind and edit @listener is some(listener) { listener.opens.note_look() }
    @next_look = Clock.monotonic() + @interval
    @has_looked = true
  }

  @next_listen = Clock.monotonic() + if is_behind { 1ms } else { tick }
}

// Takes a round if one is due.
pub fn Lookout.tend(edit self, edit scout: Scout) {
  if Clock.monotonic() >= @next_round() { @round(edit scout) }
}

pub fn Lookout.next_round(self) -> MonotonicTime {
  if @is_listening() { min(@next_listen, @next_look) } else { @next_look }
}

// Takes the last reads, and no more rounds.
pub fn Lookout.finish(edit self, edit scout: Scout) {
  @next_look = Clock.monotonic() + forever
  var listener = @listener.take() else return
  for stage in opens.Stage.all {
    hear_all(edit scout, edit listener)
    advance_opens(edit scout, edit listener)
    if stage is :unwritten or listener.opens.are_settled() { break }
    _ = tasks.sleep(tick)
  }
}

fn unconfirmed_opens(scout: Scout, listener: Listener) -> List<Open> {
  listener.opens.unconfirmed((process, path) => scout.would_note(process, path))
}

// An open needn't go through its stages if /proc shows the file open only for reading.
fn confirm_held_opens(edit scout: Scout, listener: Listener) {
  for process, its_opens in unconfirmed_opens(scout, listener).group_by(open => open.process) {
    held = Set.of(procfs.files_in_use(process) catch procfs.Hidden(_) { continue })
    for open in its_opens {
      reads = open.reads().filter(read => held.has(read.path))
      if not reads.is_empty() { scout.hear(process, open.heard, reads) }
    }
  }
}

// Each read from before this time is in the evidence, unless only a look can show it. The stages
// aren't hurried for a question, as that could take a slow writer for a reader.
pub fn Lookout.known_until(self, edit scout: Scout) -> Ticks {
  listener = @listener else return Int.max_value()
  confirm_held_opens(edit scout, listener)
  earliest = unconfirmed_opens(scout, listener).map(open => open.since_doubt).min()
  min(min(listener.last_round_began, Covered.until() else 0), earliest else Int.max_value())
}

// The last look may be long past, so this one is helped by the events that came while it ran. A
// file that was closed just before it isn't missed, and one that was just opened doesn't go to
// every child that was forked since the last.
pub fn Lookout.look_out_of_turn(edit self, edit scout: Scout) {
  var look = scout.begin_look()
  if edit @listener is some(listener) {
    hear_all(edit scout, edit listener)
    listener.opens.date(edit look)
  }

  scout.finish_look(look)
  @has_looked = true
}
