// The evidence about each worker, which lasts until its process ends or runs exec.
import bytes { Bytes }
import ./catalog { Contents, Place }
import ./image { Image }

pub type Pid = Int where it >= 1

// Hundredths of a second since boot.
pub type Ticks = Int

// Numbers are reused, so a process is known by its number and its start time together.
pub data Identity { pid: Pid, started: Ticks }

pub data Process {
  pid: Pid,
  started: Ticks,
  name: Text,
  parent: Pid? = none,
  image: Image = Image {},
}

pub fn Process.identity(self) -> Identity { Identity { pid: @pid, started: @started } }

pub fn Identity.is_among(self, running: Map<Pid, Process>) -> Bool {
  running.get(@pid)?.started == @started
}

// `since` is the earliest that the worker may have got the file. An older halfold didn't save that.
pub data Loaded { contents: Contents, since: Ticks? }

fn Loaded.may_precede(self, time: Ticks) -> Bool { @since is some(since) and since <= time }

// The worker with this number and start time forked a child, at that time.
pub data Fork { pid: Pid, started: Ticks, time: Ticks }

fn Fork.forker(self) -> Identity { Identity { pid: @pid, started: @started } }

// One program of one process. An exec begins a new Worker.
pub data Worker {
  process: Process,
  files: Frozen<Map<Place, Loaded>> = Frozen.of(Map()),  // The casebook's copy shares these.
  forks: List<Fork> = [],  // those that it came down by, the latest first
  first_seen: Ticks = 0,
}

pub Worker is Bytes {
  version = 2

  fn upgrade(take old: WorkerV1) -> Worker {
    files = old.files.map((place, contents) => (place, Loaded { contents, since: none }))
    Worker { process: old.process, files: Frozen.of(Map.of_pairs(files)) }
  }
}

data WorkerV1 { process: Process, files: Map<Place, Contents> = Map() }
pub WorkerV1 is Bytes

// Whether the worker has these contents at this place, and may have had them by that time.
spec fn had(files: Map<Place, Loaded>, place: Place, contents: Contents, time: Ticks) -> Bool {
  files.get(place) is some(Loaded { contents: held, since: some(since) })
    and held == contents
    and since <= time
}

// Whether `after` has every file of `before`, with the same bytes if they were known.
spec fn keeps(before: Map<Place, Loaded>, after: Map<Place, Loaded>) -> Bool {
  every place, loaded in before {
    after.has(place)
      and (loaded.contents is :unreadable or after[place].contents == loaded.contents)
  }
}

// A file keeps the first contents that could be read, since those are what was loaded.
fn Worker.add(edit self, place: Place, loaded: Loaded) {
  @files.edit_value(files => {
    edit known = files.get_or_insert(place, loaded)
    if known.contents is :unreadable { known.contents = loaded.contents }
    if loaded.since is some(since) and known.since is some(before) {
      known.since = min(before, since)
    }
  })
}

fn Worker.inherit(edit self, files: Map<Place, Loaded>, forked: Ticks) {
  claim identical(self, Worker { ..old self, files: @files }) and keeps(old @files, @files)
  claim every place, loaded in files {
    if had(files, place, loaded.contents, forked) { @files.has(place) }
  }

  claim every place, loaded in @files {
    (old @files).get(place)?.contents == loaded.contents
      or had(files, place, loaded.contents, forked)
  }

  for place, loaded in files {
    if loaded.may_precede(forked) { @add(place, loaded) }
  }
}

// When the worker's line was forked from the reader, which had this image at the time `seen`. What
// it read by then doesn't concern the copies of a later program.
fn Worker.forked_from(self, reader: Process, seen: Ticks) -> Ticks? {
  fork = try @forks.first_where(fork => fork.forker() == reader.identity())
  if fork.time <= seen or not @process.image.is_elsewhere(reader.image) { fork.time } else { none }
}

// A parent in /proc may only have adopted its child. So their addresses have to match, unless the
// parent may have run exec between the fork and our first sight of this program.
fn Worker.may_have_forked(self, child: Image, forked: Ticks) -> Bool {
  not @process.image.is_elsewhere(child) or (not @process.image.is_copy and @first_seen >= forked)
}

// What a worker had before an exec. A child that it forked earlier may have yet to be seen.
data Replaced { worker: Worker, noticed: Ticks }

pub type Workers { pub readonly by_pid: Map<Pid, Worker>, replaced: List<Replaced> = [] }
  claim every pid, worker in @by_pid { worker.process.pid == pid }

pub Workers is Bytes { is_saved = true }

pub fn Workers.new() -> Workers { Workers { by_pid: Map() } }

fn Workers.has_identity(self, identity: Identity) -> Bool {
  @by_pid.get(identity.pid)?.process.identity() == identity
}

// Whether this very process is a worker, and not just an earlier one that had its number.
pub fn Workers.has(self, process: Process) -> Bool {
  claim result
    == (@by_pid.has(process.pid) and @by_pid[process.pid].process.started == process.started)

  @has_identity(process.identity())
}

// Whether the process is a worker, and has run exec since it was last seen.
pub fn Workers.has_run_exec(self, process: Process) -> Bool {
  @has(process) and @by_pid[process.pid].process.image.is_replaced_by(process.image)
}

// Whether the process is a worker, and no exec lies between this sight of it and the last.
pub fn Workers.is_current(self, process: Process) -> Bool {
  @has(process) and @by_pid[process.pid].process.image.is_same_program(process.image)
}

pub fn Workers.has_used(self, process: Process, place: Place) -> Bool {
  @has(process) and @by_pid[process.pid].files.has(place)
}

pub fn Workers.loaded(self, process: Process, place: Place) -> Loaded? {
  if not @is_current(process) { return none }
  copy (try @by_pid[process.pid].files.get(place))
}

// Whether there's nothing more to learn about this file of the worker's.
pub fn Workers.has_settled(self, process: Process, place: Place) -> Bool {
  claim result
    == (@is_current(process)
      and @has_used(process, place)
      and @by_pid[process.pid].files[place].contents is not :unreadable)

  @is_current(process)
    and @by_pid[process.pid].files.get(place)?.contents is some(:bytes(_) | :missing)
}

pub fn Workers.any_used(self, release: Str) -> Bool {
  claim result == any _, worker in @by_pid {
    any place, _ in worker.files { place.release == release }
  }

  @by_pid.any((_, worker) => worker.files.any((place, _) => place.release == release))
}

// Whether this very process had the file as a worker, in this program or an earlier one.
pub spec fn Workers.had(
  self,
  process: Process,
  place: Place,
  contents: Contents,
  time: Ticks,
) -> Bool {
  (@has(process) and had(@by_pid[process.pid].files, place, contents, time))
    or any earlier in @replaced {
      (earlier.worker.process.pid, earlier.worker.process.started) == (process.pid, process.started)
        and had(earlier.worker.files, place, contents, time)
    }
}

// Whether each of the files is one that an elder may have had by the child's start.
spec fn Workers.are_from(
  self,
  elders: [Process],
  files: Map<Place, Loaded>,
  child: Process,
) -> Bool {
  (any elder in elders { elder.started > child.started }) or every place, loaded in files {
    any elder in elders { @had(elder, place, loaded.contents, child.started) }
  }
}

// Whether the files have all that the parent may have had by then, if the child is a copy of it.
spec fn Workers.are_all_of(
  self,
  parent: Process,
  files: Map<Place, Loaded>,
  child: Process,
) -> Bool {
  if @has(parent) and @by_pid[parent.pid].process.image.addresses == child.image.addresses {
    every place, loaded in @by_pid[parent.pid].files {
      if had(@by_pid[parent.pid].files, place, loaded.contents, child.started) { files.has(place) }
    }
  }
}

// Whether these are the files that a new worker should start with.
spec fn Workers.come_down(
  self,
  files: Map<Place, Loaded>,
  child: Process,
  elders: [Process],
) -> Bool {
  if child.image.is_copy and elders.size > 0 {
    @are_from(elders, files, child) and @are_all_of(elders[0], files, child)
  } else {
    files.is_empty()
  }
}

// Each program of this very worker's that may have forked at that time, and so left this image.
fn Workers.forkers(self, elder: Process, image: Image, forked: Ticks) -> List<read Worker> {
  claim every program in result, place: Place, contents: Contents, time: Ticks {
    if had(program.files, place, contents, time) { @had(elder, place, contents, time) }
  }

  claim if @has(elder) and @by_pid[elder.pid].process.image.addresses == image.addresses {
    result.size > 0 and identical(result[result.size - 1], @by_pid[elder.pid])
  }

  var programs = List<read Worker>()
  for earlier in @replaced {
    if earlier.worker.process.identity() == elder.identity()
        and earlier.worker.may_have_forked(image, forked) {
      programs.push(earlier.worker)
    }
  }

  if @has(elder) and @by_pid[elder.pid].may_have_forked(image, forked) {
    programs.push(@by_pid[elder.pid])
  }

  programs
}

// A new worker, with the files that came down to it. If it's a copy of a program that its parent
// was never seen running, then the parent may have been a copy too, and so the search goes on
// upward.
fn Workers.newcomer(self, process: Process, elders: [Process], now: Ticks) -> Worker {
  claim result.process == process and @come_down(result.files, process, elders)

  var child = Worker { process, first_seen: now }, forked = process.started
  if not process.image.is_copy { return child }
  for at, elder in elders {
    invariant child.process == process
      and forked == if at == 0 { process.started } else { elders[at - 1].started }
    invariant @are_from(elders, child.files, process)
      and (at == 0 or @are_all_of(elders[0], child.files, process))

    programs = @forkers(elder, process.image, forked)
    if programs.is_empty() { break }
    child.forks.push(Fork { pid: elder.pid, started: elder.started, time: forked })
    for done, program in programs {
      invariant (at == 0 and done < programs.size) or @are_all_of(elders[0], child.files, process)

      child.inherit(program.files, forked)
    }

    if programs.first_where(program => not program.process.image.is_elsewhere(process.image))
        is some(original) {
      child.forks.extend(original.forks)
      break
    }

    forked = elder.started
  }

  child
}

// Makes the process a worker, or brings it up to date if it's one already. An older sight of it
// than the last would pass for another exec. `elders` are its parent, that one's parent and so on.
pub fn Workers.admit(edit self, process: Process, elders: [Process], now: Ticks) {
  claim @is_current(process)
  claim if not (old self).has(process) {
    (old self).come_down(@by_pid[process.pid].files, process, elders)
  } else if (old self).has_run_exec(process) {
    @by_pid[process.pid].files.is_empty()
  } else {
    identical(@by_pid[process.pid].files, (old @by_pid)[process.pid].files)
  }

  claim every other: Pid {
    if other != process.pid { identical(@by_pid.get(other), (old @by_pid).get(other)) }
  }

  if not @has(process) {
    @by_pid[process.pid] = @newcomer(process, elders, now)
  } else if @has_run_exec(process) {
    worker = replace(edit @by_pid[process.pid], Worker { process, first_seen: now })
    if worker.process.image.is_elsewhere(process.image) {
      @replaced.push(Replaced { worker, noticed: now })
    }
  } else {
    edit worker = @by_pid[process.pid]
    worker.process = Process { ..process, image: worker.process.image.seen_again(process.image) }
  }
}

// A read that's heard of late is dropped if its process has since run exec or been forgotten.
pub fn Workers.record(edit self, process: Process, used: Place, loaded: Loaded) {
  claim every place: Place {
    @has_used(process, place)
      == ((place == used and (old self).is_current(process)) or (old self).has_used(process, place))
  }

  claim every place: Place {
    if (old self).has_settled(process, place)
        or ((old self).has_used(process, place) and place != used) {
      @by_pid[process.pid].files[place].contents == (old @by_pid)[process.pid].files[place].contents
    }
  }

  claim if (old self).is_current(process) and not (old self).has_settled(process, used) {
    @by_pid[process.pid].files[used].contents == loaded.contents
  }

  // A file is never put down to any other process, including one that has the same number.
  claim every other: Process, place: Place {
    if (other.pid, other.started) != (process.pid, process.started) and @has_used(other, place) {
      (old self).has_used(other, place)
    }
  }

  claim every other: Pid {
    if other != process.pid { identical(@by_pid.get(other), (old @by_pid).get(other)) }
  }

  if @is_current(process) { @by_pid[process.pid].add(used, loaded) }
}

// The process, with the nearest worker that it came down from as its parent. /proc forgets that
// when a process between them ends.
pub fn Workers.under_forebear(self, process: Process) -> Process {
  if not @has(process) { return process }
  fork = @by_pid[process.pid].forks.first_where(fork => @has_identity(fork.forker()))
  Process { ..process, parent: fork?.pid else process.parent }
}

pub fn Workers.has_heirs(self, process: Process) -> Bool {
  @by_pid.any((_, worker) => worker.forks.any(fork => fork.forker() == process.identity()))
}

// Gives a reader's files to those who were forked from it before we heard of them. Returns the
// workers that got any.
pub fn Workers.pass_on(
  edit self,
  reader: Process,
  seen: Ticks,
  files: Map<Place, Loaded>,
) -> Set<Pid> {
  claim every pid: Pid {
    result.has(pid) or identical(@by_pid.get(pid), (old @by_pid).get(pid))
  }

  claim every pid, before in old @by_pid {
    @by_pid.get(pid) is some(after)
      and after.process == before.process
      and keeps(before.files, after.files)
  }

  // A file only goes down a fork from this very process, and only if it may have come first.
  claim every pid, worker in @by_pid {
    (old @by_pid).has(pid) and every place, loaded in worker.files {
      (old @by_pid)[pid].files.get(place)?.contents == loaded.contents or any fork in worker.forks {
        (fork.pid, fork.started) == (reader.pid, reader.started)
          and had(files, place, loaded.contents, fork.time)
      }
    }
  }

  for edit earlier in @replaced {
    process = earlier.worker.process
    if process.identity() == reader.identity() and process.image.is_same_program(reader.image) {
      earlier.worker.inherit(files, earlier.noticed)
    } else if earlier.worker.forked_from(reader, seen) is some(forked) {
      earlier.worker.inherit(files, forked)
    }
  }

  var heirs = Set<Pid>()
  for pid, edit worker in @by_pid {
    forked = worker.forked_from(reader, seen) else continue
    if not files.any((_, loaded) => loaded.may_precede(forked)) { continue }
    worker.inherit(files, forked)
    heirs.add(pid)
  }

  heirs
}

// Gives the bytes that have been found to those of its files that had yet to be read. Returns true
// if there were any.
pub fn Worker.fill_in(edit self, found: Map<Place, Contents>) -> Bool {
  claim identical(self, Worker { ..old self, files: @files }) and keeps(old @files, @files)
  claim every place, _ in @files { (old @files).has(place) }
  claim result or identical(@files, old @files)

  var has_changed = false
  for place, contents in found {
    if @files.get(place)?.contents != :unreadable { continue }
    @add(place, Loaded { contents, since: none })
    has_changed = true
  }

  has_changed
}

// Returns the workers that learned anything.
pub fn Workers.fill_in(edit self, found: Map<Place, Contents>) -> Set<Pid> {
  claim every pid: Pid {
    result.has(pid) or identical(@by_pid.get(pid), (old @by_pid).get(pid))
  }

  // No worker gains or loses a file, or bytes that it was known to have.
  claim every pid, after in @by_pid {
    (old @by_pid).get(pid) is some(before)
      and after.process == before.process
      and keeps(before.files, after.files)
      and every place, _ in after.files { before.files.has(place) }
  }

  for edit earlier in @replaced { _ = earlier.worker.fill_in(found) }
  var learners = Set<Pid>()
  for pid, edit worker in @by_pid {
    if worker.fill_in(found) { learners.add(pid) }
  }

  learners
}

// Gives this time to the files that were saved without one.
pub fn Workers.date_files(edit self, saved: Ticks) {
  for _, edit worker in @by_pid {
    worker.files.edit_value(files => {
      for _, edit loaded in files { loaded.since = loaded.since else saved }
    })
  }
}

// Forgets each worker that has ended, or whose number now belongs to another process.
pub fn Workers.keep_running(edit self, running: Map<Pid, Process>) {
  claim every pid, worker in old @by_pid {
    if running.has(pid) and running[pid].started == worker.process.started {
      identical(@by_pid.get(pid), worker)
    } else {
      not @by_pid.has(pid)
    }
  }

  claim every pid, _ in @by_pid { (old @by_pid).has(pid) }

  @by_pid.retain((_, worker) => worker.process.identity().is_among(running))
}

// Forgets what workers had before an exec, once each copy of that program is a worker or has ended.
// `running` was listed at `listed`, and may lack the children of a program that ran until then.
pub fn Workers.forget_replaced(edit self, running: Map<Pid, Process>, listed: Ticks) {
  if @replaced.is_empty() { return }
  copies = running.values().filter(process => process.image.is_copy and not @has(process))
  @replaced = @replaced.filter(earlier => {
    process = earlier.worker.process
    if not @has(process) { return false }
    earlier.noticed >= listed
      or copies.any(other => other.image.addresses == process.image.addresses)
  })
}

pub fn Workers.put(edit self, worker: Worker) { @by_pid[worker.process.pid] = worker }
