// The workers as they are now, and what has become of them since the survey last caught up.
import ./catalog { Contents, Place }
import ./workers { Loaded, Pid, Process, Ticks, Worker, Workers }

// Workers as they were just before they ended or ran exec.
pub type Departed = Map<Pid, Worker>

pub type Roster {
  pub readonly workers: Workers,
  pub readonly changed: Set<Pid> = Set(),  // Their files may have.

  // It takes another of these for each time that the same number was cleared.
  pub readonly departed: List<Departed> = [],

  // The workers as they were when the changes were last taken.
  pub readonly handed_over: ProofOnly<Map<Pid, Worker>>,
}
  claim every pid, worker in @workers.by_pid {
    @changed.has(pid) or identical(@handed_over.get(pid)?.files, worker.files)
  }

  // As long as a process stays a worker and doesn't run exec, none of its files is lost.
  claim every method {
    every process: Process, place: Place {
      if (old @workers).has_used(process, place)
          and @workers.has(process)
          and not (old @workers).has_run_exec(@workers.by_pid[process.pid].process) {
        @workers.has_used(process, place)
      }
    }
  }

  // No worker's files change unnoticed.
  claim every method {
    every pid, worker in @workers.by_pid {
      @changed.has(pid) or identical((old @workers).by_pid.get(pid)?.files, worker.files)
    }
  }

pub fn Roster.new(take workers: Workers) -> Roster {
  Roster { handed_over: proof_only(workers.by_pid), workers }
}

pub fn Roster.take_changed(edit self) -> Set<Pid> {
  @handed_over = proof_only(@workers.by_pid)
  replace(edit @changed, Set())
}

pub fn Roster.take_departed(edit self) -> List<Departed> { replace(edit @departed, []) }

// Being mixed may be just what ends a worker, so it's kept if it has yet to be judged as it is.
fn Roster.keep_for_judging(edit self, pid: Pid) {
  if not @changed.has(pid) { return }
  worker = @workers.by_pid.get(pid) else return
  if edit @departed.first_where(others => not others.has(pid)) is some(others) {
    others[pid] = worker
  } else {
    @departed.push(Map.of_pairs([(pid, worker)]))
  }
}

pub fn Roster.admit(edit self, process: Process, elders: [Process], now: Ticks) {
  claim @workers.is_current(process)
  claim if (old @workers).has_run_exec(process)
      or not ((old @workers).has(process) or process.image.is_copy) {
    @workers.by_pid[process.pid].files.is_empty()
  }

  claim every other: Pid {
    if other != process.pid {
      identical(@workers.by_pid.get(other), (old @workers).by_pid.get(other))
    }
  }

  if not @workers.has(process) or @workers.has_run_exec(process) {
    @keep_for_judging(process.pid)
    @changed.add(process.pid)
  }

  @workers.admit(process, elders, now)
}

pub fn Roster.record(edit self, process: Process, used: Place, loaded: Loaded) {
  claim every place: Place {
    @workers.has_used(process, place)
      == ((place == used and (old @workers).is_current(process))
        or (old @workers).has_used(process, place))
  }

  claim every other: Pid {
    if other != process.pid {
      identical(@workers.by_pid.get(other), (old @workers).by_pid.get(other))
    }
  }

  @changed.add(process.pid)
  @workers.record(process, used, loaded)
}

pub fn Roster.pass_on(edit self, reader: Process, seen: Ticks, files: Map<Place, Loaded>) {
  @changed.add_all(@workers.pass_on(reader, seen, files))
}

pub fn Roster.fill_in(edit self, found: Map<Place, Contents>) {
  @changed.add_all(@workers.fill_in(found))
  for edit others in @departed {
    for _, edit worker in others { _ = worker.fill_in(found) }
  }
}

pub fn Roster.keep_running(edit self, running: Map<Pid, Process>) {
  claim every pid, worker in (old @workers).by_pid {
    @workers.by_pid.has(pid)
      == (running.has(pid) and running[pid].started == worker.process.started)
  }

  for pid in @workers.by_pid.keys() {
    if not @workers.by_pid[pid].process.identity().is_among(running) { @keep_for_judging(pid) }
  }

  @workers.keep_running(running)
}

pub fn Roster.forget_replaced(edit self, running: Map<Pid, Process>, listed: Ticks) {
  @workers.forget_replaced(running, listed)
}
