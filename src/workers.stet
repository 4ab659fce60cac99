// The evidence about each worker, which lasts until its process ends or runs exec.
import bytes { Bytes }
import ./catalog { Contents, File, Place }
import ./image { Image }

pub type Pid = Int where it >= 1

// Hundredths of a second since boot.
pub type Ticks = Int

// The number and the start time together identify a process.
pub data Process {
  pid: Pid,
  started: Ticks,
  name: Text,
  parent: Pid? = none,
  image: Image = Image {},
}

// `since` is the earliest that the worker may have got the file. An older halfold didn't save that.
pub data Loaded { contents: Contents, since: Ticks? }

pub data Worker { process: Process, files: Map<Place, Loaded> = Map() }

pub Worker is Bytes {
  version = 2

  fn upgrade(take old: WorkerV1) -> Worker {
    files = old.files.map((place, contents) => (place, Loaded { contents, since: none }))
    Worker { process: old.process, files: Map.of_pairs(files) }
  }
}

data WorkerV1 { process: Process, files: Map<Place, Contents> = Map() }
pub WorkerV1 is Bytes

pub fn Worker.used_files(self) -> List<File> {
  @files.map((place, loaded) => File { place, contents: loaded.contents })
}

// A file keeps the first contents that could be read, since those are what was loaded.
fn Worker.add(edit self, place: Place, loaded: Loaded) {
  edit known = @files.get_or_insert(place, loaded)
  if known.contents is :unreadable { known.contents = loaded.contents }
  if loaded.since is some(since) and known.since is some(before) {
    known.since = min(before, since)
  }
}

pub type Workers { pub readonly by_pid: Map<Pid, Worker> }
  claim every pid, worker in @by_pid { worker.process.pid == pid }

pub Workers is Bytes { is_saved = true }

pub fn Workers.new() -> Workers { Workers { by_pid: Map() } }

// Whether this very process is a worker, and not just an earlier one that had its number.
pub fn Workers.has(self, process: Process) -> Bool {
  claim result
    == (@by_pid.has(process.pid) and @by_pid[process.pid].process.started == process.started)

  @by_pid.get(process.pid) is some(worker) and worker.process.started == process.started
}

// Whether the process is a worker, and has run exec since it was last seen.
pub fn Workers.has_run_exec(self, process: Process) -> Bool {
  @has(process) and @by_pid[process.pid].process.image.is_replaced_by(process.image)
}

// Whether the process has taken over a worker's number, or is a worker that has run exec.
pub fn Workers.is_cleared_by(self, process: Process) -> Bool {
  @by_pid.has(process.pid) and (not @has(process) or @has_run_exec(process))
}

// Whether the process is a worker, and no exec lies between this sight of it and the last.
pub fn Workers.is_current(self, process: Process) -> Bool {
  @has(process) and @by_pid[process.pid].process.image.is_same_program(process.image)
}

pub fn Workers.has_used(self, process: Process, place: Place) -> Bool {
  @has(process) and @by_pid[process.pid].files.has(place)
}

// Whether there's nothing more to learn about this file of the worker's.
pub fn Workers.has_settled(self, process: Process, place: Place) -> Bool {
  claim result
    == (@is_current(process)
      and @has_used(process, place)
      and @by_pid[process.pid].files[place].contents is not :unreadable)

  @is_current(process)
    and @by_pid[process.pid].files.get(place)?.contents is some(:bytes(_) | :missing)
}

pub fn Workers.any_used(self, release: Str) -> Bool {
  claim result == any _, worker in @by_pid {
    any place, _ in worker.files { place.release == release }
  }

  @by_pid.any((_, worker) => worker.files.any((place, _) => place.release == release))
}

// Makes the process a worker, or brings it up to date if it's one already. An older sight of it
// than the last would pass for another exec.
pub fn Workers.admit(edit self, process: Process) {
  claim @is_current(process)
  claim if (old self).has(process) and not (old self).has_run_exec(process) {
    identical(@by_pid[process.pid].files, (old @by_pid)[process.pid].files)
  } else {
    @by_pid[process.pid].files.is_empty()
  }

  claim every other: Pid {
    if other != process.pid { identical(@by_pid.get(other), (old @by_pid).get(other)) }
  }

  if @has(process) and not @has_run_exec(process) {
    edit worker = @by_pid[process.pid]
    worker.process = Process { ..process, image: worker.process.image.seen_again(process.image) }
  } else {
    @by_pid[process.pid] = Worker { process }
  }
}

// A read that's heard of late is dropped if its process has since run exec or been forgotten.
pub fn Workers.record(edit self, process: Process, file: File, since: Ticks) {
  claim every place: Place {
    @has_used(process, place)
      == ((place == file.place and (old self).is_current(process))
        or (old self).has_used(process, place))
  }

  claim every place: Place {
    if (old self).has_settled(process, place)
        or ((old self).has_used(process, place) and place != file.place) {
      @by_pid[process.pid].files[place].contents == (old @by_pid)[process.pid].files[place].contents
    }
  }

  claim if (old self).is_current(process) and not (old self).has_settled(process, file.place) {
    @by_pid[process.pid].files[file.place].contents == file.contents
  }

  // A file is never put down to any other process, including one that has the same number.
  claim every other: Process, place: Place {
    if (other.pid, other.started) != (process.pid, process.started) and @has_used(other, place) {
      (old self).has_used(other, place)
    }
  }

  claim every other: Pid {
    if other != process.pid { identical(@by_pid.get(other), (old @by_pid).get(other)) }
  }

  if @is_current(process) {
    @by_pid[process.pid].add(file.place, Loaded { contents: file.contents, since })
  }
}

// Gives this time to the files that were saved without one.
pub fn Workers.date_files(edit self, saved: Ticks) {
  for _, edit worker in @by_pid {
    for _, edit loaded in worker.files { loaded.since = loaded.since else saved }
  }
}

// Forgets each worker that has ended, or whose number now belongs to another process.
pub fn Workers.keep_running(edit self, running: Map<Pid, Process>) {
  claim every pid, worker in old @by_pid {
    if running.has(pid) and running[pid].started == worker.process.started {
      identical(@by_pid.get(pid), worker)
    } else {
      not @by_pid.has(pid)
    }
  }

  claim every pid, _ in @by_pid { (old @by_pid).has(pid) }

  @by_pid.retain((pid, worker) => running.get(pid)?.started == worker.process.started)
}
