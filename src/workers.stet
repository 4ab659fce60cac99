// The evidence about each worker, which lasts until its process ends or runs exec.
import bytes { Bytes }
import ./catalog { Contents, File, Place }
import ./image { Image }

pub type Pid = Int where it >= 1

// Hundredths of a second since boot.
pub type Ticks = Int

// The number and the start time together identify a process.
pub data Process {
  pid: Pid,
  started: Ticks,
  name: Text,
  parent: Pid? = none,
  image: Image = Image {},
}

fn Process.is_same(self, other: Process) -> Bool { @pid == other.pid and @started == other.started }

// `since` is the earliest that the worker may have got the file. An older halfold didn't save that.
pub data Loaded { contents: Contents, since: Ticks? }

fn Loaded.may_precede(self, time: Ticks) -> Bool { @since is some(since) and since <= time }

// The worker with this number and start time forked a child, at that time.
pub data Fork { pid: Pid, started: Ticks, time: Ticks }

// One program of one process. An exec begins a new Worker.
pub data Worker {
  process: Process,
  files: Map<Place, Loaded> = Map(),
  forks: List<Fork> = [],  // those that it came down by, the latest first
  first_seen: Ticks = 0,
}

pub Worker is Bytes {
  version = 2

  fn upgrade(take old: WorkerV1) -> Worker {
    files = old.files.map((place, contents) => (place, Loaded { contents, since: none }))
    Worker { process: old.process, files: Map.of_pairs(files) }
  }
}

data WorkerV1 { process: Process, files: Map<Place, Contents> = Map() }
pub WorkerV1 is Bytes

pub fn Worker.used_files(self) -> List<File> {
  @files.map((place, loaded) => File { place, contents: loaded.contents })
}

// A file keeps the first contents that could be read, since those are what was loaded.
fn Worker.add(edit self, place: Place, loaded: Loaded) {
  edit known = @files.get_or_insert(place, loaded)
  if known.contents is :unreadable { known.contents = loaded.contents }
  if loaded.since is some(since) and known.since is some(before) {
    known.since = min(before, since)
  }
}

fn Worker.inherit(edit self, files: Map<Place, Loaded>, forked: Ticks) {
  for place, loaded in files {
    if loaded.may_precede(forked) { @add(place, loaded) }
  }
}

// When the worker's line was forked from the reader. A read by a program that has since been
// replaced only concerns the copies of that program.
fn Worker.forked_from(self, reader: Process, is_current: Bool) -> Ticks? {
  fork = try @forks.first_where(fork => fork.pid == reader.pid and fork.started == reader.started)
  if is_current or not @process.image.is_elsewhere(reader.image) { fork.time } else { none }
}

// Whether the process may have been running another program at that time, which we never saw.
fn Worker.may_have_begun_after(self, time: Ticks) -> Bool {
  not @process.image.is_copy and @first_seen >= time
}

// What a worker had before an exec. A child that it forked earlier may have yet to be seen.
data Replaced { worker: Worker, noticed: Ticks }

pub type Workers { pub readonly by_pid: Map<Pid, Worker>, replaced: List<Replaced> = [] }
  claim every pid, worker in @by_pid { worker.process.pid == pid }

pub Workers is Bytes { is_saved = true }

pub fn Workers.new() -> Workers { Workers { by_pid: Map() } }

// Whether this very process is a worker, and not just an earlier one that had its number.
pub fn Workers.has(self, process: Process) -> Bool {
  claim result
    == (@by_pid.has(process.pid) and @by_pid[process.pid].process.started == process.started)

  @by_pid.get(process.pid) is some(worker) and worker.process.started == process.started
}

// Whether the process is a worker, and has run exec since it was last seen.
pub fn Workers.has_run_exec(self, process: Process) -> Bool {
  @has(process) and @by_pid[process.pid].process.image.is_replaced_by(process.image)
}

// Whether the process has taken over a worker's number, or is a worker that has run exec.
pub fn Workers.is_cleared_by(self, process: Process) -> Bool {
  @by_pid.has(process.pid) and (not @has(process) or @has_run_exec(process))
}

// Whether the process is a worker, and no exec lies between this sight of it and the last.
pub fn Workers.is_current(self, process: Process) -> Bool {
  @has(process) and @by_pid[process.pid].process.image.is_same_program(process.image)
}

pub fn Workers.has_used(self, process: Process, place: Place) -> Bool {
  @has(process) and @by_pid[process.pid].files.has(place)
}

pub fn Workers.loaded(self, process: Process, place: Place) -> Loaded? {
  if not @is_current(process) { return none }
  copy (try @by_pid[process.pid].files.get(place))
}

// Whether there's nothing more to learn about this file of the worker's.
pub fn Workers.has_settled(self, process: Process, place: Place) -> Bool {
  claim result
    == (@is_current(process)
      and @has_used(process, place)
      and @by_pid[process.pid].files[place].contents is not :unreadable)

  @is_current(process)
    and @by_pid[process.pid].files.get(place)?.contents is some(:bytes(_) | :missing)
}

pub fn Workers.any_used(self, release: Str) -> Bool {
  claim result == any _, worker in @by_pid {
    any place, _ in worker.files { place.release == release }
  }

  @by_pid.any((_, worker) => worker.files.any((place, _) => place.release == release))
}

// Each program that this very process is known to have run as a worker, the earliest first.
fn Workers.programs_of(self, process: Process) -> List<read Worker> {
  var programs = List<read Worker>()
  for earlier in @replaced {
    if earlier.worker.process.is_same(process) { programs.push(earlier.worker) }
  }

  if @has(process) { programs.push(@by_pid[process.pid]) }
  programs
}

// A new worker, with the files that came down to it. A parent in /proc may only have adopted it, so
// it has to have the addresses of one of the parent's programs, or of one that we may have missed.
// That one was a copy of the parent's parent, unless there was another exec in between.
fn Workers.newcomer(self, process: Process, elders: [Process], now: Ticks) -> Worker {
  var child = Worker { process, first_seen: now }, forked = process.started
  if not process.image.is_copy { return child }
  for elder in elders {
    var programs = @programs_of(elder)
    programs.retain(program => {
      not program.process.image.is_elsewhere(process.image) or program.may_have_begun_after(forked)
    })

    if programs.is_empty() { break }
    child.forks.push(Fork { pid: elder.pid, started: elder.started, time: forked })
    for program in programs { child.inherit(program.files, forked) }
    for program in programs {
      if not program.process.image.is_elsewhere(process.image) {
        child.forks.extend(program.forks)
        return child
      }
    }

    forked = elder.started
  }

  child
}

// Makes the process a worker, or brings it up to date if it's one already. An older sight of it
// than the last would pass for another exec. `elders` are its parent, that one's parent and so on.
pub fn Workers.admit(edit self, process: Process, elders: [Process], now: Ticks) {
  claim @is_current(process)
  claim if (old self).has(process) and not (old self).has_run_exec(process) {
    identical(@by_pid[process.pid].files, (old @by_pid)[process.pid].files)
  } else {
    @by_pid[process.pid].files.is_empty()
  }

  claim every other: Pid {
    if other != process.pid { identical(@by_pid.get(other), (old @by_pid).get(other)) }
  }

  if not @has(process) {
    @by_pid[process.pid] = @newcomer(process, elders, now)
  } else if @has_run_exec(process) {
    worker = replace(edit @by_pid[process.pid], Worker { process, first_seen: now })
    if worker.process.image.is_elsewhere(process.image) {
      @replaced.push(Replaced { worker, noticed: now })
    }
  } else {
    edit worker = @by_pid[process.pid]
    worker.process = Process { ..process, image: worker.process.image.seen_again(process.image) }
  }
}

// A read that's heard of late is dropped if its process has since run exec or been forgotten.
pub fn Workers.record(edit self, process: Process, file: File, since: Ticks) {
  claim every place: Place {
    @has_used(process, place)
      == ((place == file.place and (old self).is_current(process))
        or (old self).has_used(process, place))
  }

  claim every place: Place {
    if (old self).has_settled(process, place)
        or ((old self).has_used(process, place) and place != file.place) {
      @by_pid[process.pid].files[place].contents == (old @by_pid)[process.pid].files[place].contents
    }
  }

  claim if (old self).is_current(process) and not (old self).has_settled(process, file.place) {
    @by_pid[process.pid].files[file.place].contents == file.contents
  }

  // A file is never put down to any other process, including one that has the same number.
  claim every other: Process, place: Place {
    if (other.pid, other.started) != (process.pid, process.started) and @has_used(other, place) {
      (old self).has_used(other, place)
    }
  }

  claim every other: Pid {
    if other != process.pid { identical(@by_pid.get(other), (old @by_pid).get(other)) }
  }

  if @is_current(process) {
    @by_pid[process.pid].add(file.place, Loaded { contents: file.contents, since })
  }
}

// The process, with the nearest worker that it came down from as its parent. /proc forgets that
// when a process between them ends.
pub fn Workers.under_forebear(self, process: Process) -> Process {
  if not @has(process) { return process }
  fork = @by_pid[process.pid].forks.first_where(
    fork => @by_pid.get(fork.pid)?.process.started == fork.started
  )
  Process { ..process, parent: fork?.pid else process.parent }
}

pub fn Workers.has_heirs(self, process: Process) -> Bool {
  @by_pid.any((_, worker) => worker.forked_from(process, true) is not none)
}

// Gives a reader's files to those who were forked from it before we heard of them. Returns the
// workers that got any.
pub fn Workers.pass_on(edit self, reader: Process, files: Map<Place, Loaded>) -> Set<Pid> {
  is_current = @is_current(reader)
  for edit earlier in @replaced {
    process = earlier.worker.process
    if process.is_same(reader) and process.image.is_same_program(reader.image) {
      earlier.worker.inherit(files, earlier.noticed)
    } else if earlier.worker.forked_from(reader, is_current) is some(forked) {
      earlier.worker.inherit(files, forked)
    }
  }

  var heirs = Set<Pid>()
  for pid, edit worker in @by_pid {
    forked = worker.forked_from(reader, is_current) else continue
    if not files.any((_, loaded) => loaded.may_precede(forked)) { continue }
    worker.inherit(files, forked)
    heirs.add(pid)
  }

  heirs
}

// Gives this time to the files that were saved without one.
pub fn Workers.date_files(edit self, saved: Ticks) {
  for _, edit worker in @by_pid {
    for _, edit loaded in worker.files { loaded.since = loaded.since else saved }
  }
}

// Forgets each worker that has ended, or whose number now belongs to another process.
pub fn Workers.keep_running(edit self, running: Map<Pid, Process>) {
  claim every pid, worker in old @by_pid {
    if running.has(pid) and running[pid].started == worker.process.started {
      identical(@by_pid.get(pid), worker)
    } else {
      not @by_pid.has(pid)
    }
  }

  claim every pid, _ in @by_pid { (old @by_pid).has(pid) }

  @by_pid.retain((pid, worker) => running.get(pid)?.started == worker.process.started)
}

// Forgets what workers had before an exec, once each copy of that program is a worker or has ended.
// `running` was listed at `listed`, and may lack the children of a program that ran until then.
pub fn Workers.forget_replaced(edit self, running: Map<Pid, Process>, listed: Ticks) {
  if @replaced.is_empty() { return }
  copies = running.values().filter(process => process.image.is_copy and not @has(process))
  @replaced.retain(earlier => {
    process = earlier.worker.process
    if @by_pid.get(process.pid)?.process.started != process.started { return false }
    earlier.noticed >= listed
      or copies.any(other => other.image.addresses == process.image.addresses)
  })
}
