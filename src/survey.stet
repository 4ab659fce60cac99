// Gathers evidence from the machine, and turns it into a finding for each worker.
import io
import system
import ./catalog { Catalog, Contents, File }
import ./hashing { Hasher }
import ./procfs
import ./releases { Releases }
import ./selection { Selection }
import ./state { Evidence }
import ./verdict { Verdict }
import ./workers { Pid, Process, Worker, Workers }

pub data Finding {
  process: Process,
  ancestors: List<Pid>,
  verdict: Verdict,
  file_count: Size,
  is_outdated: Bool,  // Its files rule out the current release.
  hidden: Text?,      // why its files couldn't be listed at the last look
}

// What a judgment was made from. A worker's files are only ever added to, so their count will do.
data Basis { started: Int, file_count: Size, releases: List<Text>, current: Text? }
data Judgment { basis: Basis, verdict: Verdict, file_count: Size, is_outdated: Bool }

pub type Survey {
  pub readonly releases: Releases,
  pub readonly workers: Workers = Workers.new(),
  pub readonly catalog: Catalog = Catalog {},
  selection: Selection,
  hasher: Hasher = Hasher.new(),
  running: Map<Pid, Process> = Map(),  // every process at the last look
  hidden: Map<Pid, Text> = Map(),
  judgments: Map<Pid, Judgment> = Map(),
}

pub fn Survey.new(take releases: Releases, take selection: Selection) -> Survey {
  Survey { releases, selection }
}

// Carries on from an earlier run's evidence, about the workers that are still running.
pub fn Survey.resume(edit self, take evidence: Evidence) {
  Evidence { workers, catalog } = take evidence
  @workers = workers
  @catalog = catalog
  @workers.keep_running(procfs.running())
}

pub fn Survey.evidence(self) -> Evidence { Evidence { workers: @workers, catalog: @catalog } }

// Undoes the kernel's mark on a file that has been removed. A file may really have such a name.
fn removed_path(reported: Str) -> Str? {
  path = try reported.strip_suffix(" (deleted)")
  is_real_name = io.exists(system.any_path(reported)) catch _ { false }
  if is_real_name { none } else { path }
}

// Notes that a worker used a file, if it's in a release. `reported` is the kernel's path for it.
fn Survey.note_use(edit self, process: Process, reported: Str) {
  if @releases.locate(reported) is none { return }
  removed = removed_path(reported)
  place = @releases.locate(removed else reported) else return
  if @workers.has_used(process, place) { return }

  // Whatever is at a removed file's path now isn't what the worker has.
  found = if removed is none { @hasher.contents(place.release, place.path) } else { none }
  @workers.record(process, File { place, contents: found else Contents.missing })
}

// A worker stays one until it ends, even if it changes its name or outlives its parent.
fn Survey.is_worker<E>(self, process: Process, find: fn(Pid) -> Process? fails E) -> Bool {
  @workers.has(process) or @selection.includes(process, selection.ancestors(process, find))
}

// Adds files that a process has read, if it's a worker. It may have started since the last look.
pub fn Survey.note_reads(edit self, process: Process, paths: [Text]) {
  if not @is_worker(process, pid => procfs.find(pid)) { return }
  for path in paths { @note_use(process, path) }
}

pub fn Survey.refresh_releases(edit self) { @releases.refresh() }

// Adds the files that each worker has open or mapped right now.
pub fn Survey.look(edit self) {
  @releases.refresh()
  running = procfs.running()
  @workers.keep_running(running)
  @hidden.clear()

  for pid, process in running {
    if not @is_worker(process, parent => copy (try running.get(parent))) { continue }
    @workers.admit(process)
    paths = procfs.files_in_use(process) catch procfs.Hidden(hidden) {
      @hidden[pid] = hidden.reason
      continue
    }

    for path in paths { @note_use(process, path) }
  }

  @running = running
  @forget_what_is_gone()
}

// Keeps a long watch from growing with each worker and release that there has ever been.
fn Survey.forget_what_is_gone(edit self) {
  @judgments.retain((pid, _) => @workers.by_pid.has(pid))
  for release in @catalog.releases.keys() {
    if @releases.present.has(release) or @workers.any_used(release) { continue }
    _ = @catalog.releases.swap_remove(release)
    @hasher = Hasher.new()
  }
}

// Looks up what each release holds at the paths that these workers used.
fn Survey.compare(edit self, pids: [Pid]) {
  var paths = Set<Text>(), releases = Set.of(@releases.present)
  for pid in pids {
    for place, _ in @workers.by_pid[pid].files {
      if not paths.has(place.path) { paths.add(place.path) }
      if not releases.has(place.release) { releases.add(place.release) }
    }
  }

  for release in releases {
    for path in paths {
      if @hasher.contents(release, path) is some(contents) {
        @catalog.record(release, path, contents)
      }
    }
  }
}

fn Survey.basis(self, worker: Worker) -> Basis {
  Basis {
    started: worker.process.started,
    file_count: worker.files.size,
    releases: @releases.present,
    current: @releases.current,
  }
}

fn Survey.judge(self, worker: Worker) -> Judgment {
  // An earlier run may have recorded files that this one is told to ignore.
  files = worker.used_files().filter(file => not @releases.ignores(file.place.path))
  Judgment {
    basis: @basis(worker),
    verdict: verdict.judge(files, @releases.present, @catalog),
    file_count: files.size,
    is_outdated: verdict.is_outdated(files, @releases.current, @catalog),
  }
}

fn Survey.finding(self, worker: Worker) -> Finding {
  judgment = @judgments[worker.process.pid]
  Finding {
    process: worker.process,
    ancestors: selection.ancestors(worker.process, pid => copy (try @running.get(pid))),
    verdict: judgment.verdict,
    file_count: judgment.file_count,
    is_outdated: judgment.is_outdated,
    hidden: @hidden.get(worker.process.pid),
  }
}

// The findings in the order of the workers' numbers. To keep a watch cheap, a worker is only judged
// again if it has used a new file, or if a release has come, gone or become current.
pub fn Survey.latest_findings(edit self) -> List<Finding> {
  pids = @workers.by_pid.keys().sorted()
  changed = pids.filter(pid => @judgments.get(pid)?.basis != @basis(@workers.by_pid[pid]))
  @compare(changed)
  for pid in changed { @judgments[pid] = @judge(@workers.by_pid[pid]) }
  pids.map(pid => @finding(@workers.by_pid[pid]))
}

// Judges every worker against what the releases hold now.
pub fn Survey.findings(edit self) -> List<Finding> {
  @judgments.clear()
  @latest_findings()
}
