// Gathers evidence from the machine, and turns it into a finding for each worker.
import io
import system
import tasks
import ./aside
import ./casebook { Casebook, Judgment }
import ./catalog { Catalog, Contents, File, Place }
import ./hashing { Hasher }
import ./procfs
import ./releases { Depth, Listing, Releases }
import ./selection { Selection }
import ./state { Evidence }
import ./verdict { Verdict }
import ./workers { Loaded, Pid, Process, Ticks, Workers }

pub data Finding {
  process: Process,
  ancestors: List<Pid>,
  verdict: Verdict,
  file_count: Size,
  is_outdated: Bool,  // Its files rule out the current release.
  hidden: Text?,      // why its files couldn't be listed at the last look
}

pub fn Finding.is_fine(self) -> Bool { @verdict is :unseen | :consistent(_) and not @is_outdated }

// `path` is the kernel's for the file, and `since` is the earliest that it may have been opened.
pub data Read { path: Text, since: Ticks }

pub type Survey {
  pub readonly releases: Releases,
  pub readonly casebook: Casebook,
  pub readonly needs_listing: Bool = true,  // A release has come, gone or become current.
  selection: Selection,
  hasher: Hasher = Hasher.new(),
  running: Map<Pid, Process> = Map(),  // every process at the last look
  hidden: Map<Pid, Text> = Map(),
  last_look: Ticks? = none,  // when it began
}

pub fn Survey.new(take releases: Releases, take selection: Selection) -> Survey {
  Survey {
    casebook: Casebook.new(releases.ignored, Workers.new(), Catalog {}, none),
    releases,
    selection,
  }
}

// Carries on from an earlier run's evidence, about the programs that are still running.
pub fn Survey.resume(edit self, take evidence: Evidence) {
  Evidence { workers, catalog, current } = take evidence
  @casebook = Casebook.new(@releases.ignored, workers, catalog, current)
  running = procfs.running()
  @casebook.keep_running(running)
  for _, process in running {
    if @casebook.workers.has_run_exec(process) { @admit([process]) }
  }
}

pub fn Survey.evidence(self) -> Evidence {
  Evidence { workers: @casebook.workers, catalog: @casebook.catalog, current: @casebook.current }
}

// Undoes the kernel's mark on a file that has been removed. A file may really have such a name.
fn removed_path(reported: Str) -> Str? {
  path = try reported.strip_suffix(" (deleted)")
  is_real_name = io.exists(system.any_path(reported)) catch _ { false }
  if is_real_name { none } else { path }
}

// Notes that a worker used a file, if it's in a release. Returns the file if that's news.
fn Survey.note_use(edit self, process: Process, read: Read) -> (Place, Loaded)? {
  if @releases.place_of(read.path) is none { return none }
  removed = removed_path(read.path)
  place = try @releases.locate(removed else read.path)
  if @casebook.workers.has_settled(process, place) { return none }

  // Whatever is at a removed file's path now isn't what the worker has.
  contents = match removed {
    some(_) => Contents.missing
    none => @hasher.contents(place.release, place.path) else Contents.unreadable
  }

  @casebook.record(process, File { place, contents }, read.since)
  @casebook.note_files(place.release, [place.path])

  // A file that couldn't be read at first keeps its date, so its heirs learn its bytes too.
  loaded = @casebook.workers.loaded(process, place) else Loaded { contents, since: read.since }
  (place, loaded)
}

// `seen` is when the process was as it's given here.
pub fn Survey.note_uses(edit self, process: Process, seen: Ticks, reads: [Read]) {
  // A deploy has to be noted before the reads that followed it, or it would pass for a rollback.
  if @releases.has_link_moved() { @refresh_releases() }
  news = Map.of_pairs(reads.filter_map(read => @note_use(process, read)))
  if not news.is_empty() { @casebook.pass_on(process, seen, news) }
}

// A worker stays one until it ends, even if it changes its name or outlives its parent.
fn Survey.is_worker<E>(self, process: Process, find: fn(Pid) -> Process? fails E) -> Bool {
  @casebook.workers.has(process) or @selection.includes(process, selection.ancestors(process, find))
}

// A worker, followed by its elders if it's new and so has yet to inherit from them.
fn Survey.line_of<E>(self, worker: Process, find: fn(Pid) -> Process? fails E) -> List<Process> {
  if @casebook.workers.has(worker) { [worker] } else { [worker] + selection.elders(worker, find) }
}

// The reader's line as it is now, which is empty unless it's a worker. It may have started or run
// exec since the last look, or since the read.
pub fn Survey.line_of_reader(self, reader: Process) -> List<Process> {
  if @casebook.workers.is_current(reader) { return [reader] }
  if not @is_worker(reader, pid => procfs.find(pid)) { return [] }
  @line_of(procfs.find_again(reader) else return [], pid => procfs.find(pid))
}

// Admits a worker, after any of its elders that are workers too.
pub fn Survey.admit(edit self, line: [Process]) {
  now = procfs.ticks()
  for at, process in reverse line {
    elders = line[at + 1..]
    if at == 0
        or @casebook.workers.has(process)
        or @selection.includes(process, elders.map(elder => elder.pid)) {
      @casebook.admit(process, elders, now)
    }
  }
}

// Whether it would add to the evidence if the process had read this file.
pub fn Survey.would_note(self, process: Process, path: Str) -> Bool {
  place = @releases.locate(path) else return false
  not @casebook.workers.has_settled(process, place)
    and (@is_worker(process, pid => procfs.find(pid)) or @casebook.workers.has_heirs(process))
}

pub fn Survey.refresh_releases(edit self) {
  @releases.refresh()
  if @casebook.releases == @releases.present and @casebook.current == @releases.current { return }
  @casebook.set_releases(@releases.present, @releases.current)
  @needs_listing = true
}

// Notes which files a release has, so that one that's removed before it's ever compared isn't taken
// for one that the release never had, and where its links lead.
pub fn Survey.note_listing(edit self, release: Text, listing: Listing) {
  @casebook.note_files(release, listing.files)
  @casebook.note_borrowed(release, listing.borrowed)
  @casebook.note_links(release, listing.links)

  // Once the release is removed, these bytes are all that there is to go by.
  known = listing.files.filter(path => @casebook.catalog.belief(release, path) is :bytes(_))
  @casebook.learn(@hasher.look_up(Set.of([release]), Set.of(known)))
}

// Returns the number of files.
pub fn Survey.list_releases(edit self) -> Int {
  var count = 0
  for release in copy @releases.present {
    listing = @releases.list(release)
    @note_listing(release, listing)
    count += listing.files.size + listing.borrowed.size
  }

  @needs_listing = false
  count
}

// Looks for links that these workers may have opened their files by.
pub fn Survey.find_links(edit self, findings: [Finding], depth: Depth) {
  var origins = Set<Text>()
  for finding in findings {
    for place, _ in @casebook.workers.by_pid[finding.process.pid].files {
      if not origins.has(place.release) { origins.add(place.release) }
    }
  }

  for release in origins {
    @casebook.note_links(release, @releases.inner_links(release, depth))
  }
}

// The files that a worker had open or mapped at the time `seen`.
pub data Holding { process: Process, seen: Ticks, reads: List<Read> }

// What a look has found, before it goes into the evidence.
pub data Look { began: Ticks, running: Map<Pid, Process>, holdings: List<Holding> }

// Adds the files that each worker has open or mapped right now.
pub fn Survey.look(edit self) { @finish_look(@begin_look()) }

pub fn Survey.begin_look(edit self) -> Look {
  @refresh_releases()
  began = procfs.ticks()
  running = procfs.running()
  last_fork =
    running.filter_map((_, other) => if other.image.is_copy { other.started } else { none }).max()
  @casebook.keep_running(running)
  @hidden.clear()

  var holdings = List<Holding>()
  for pid, process in running {
    _ = tasks.yield_now()
    if not @is_worker(process, parent => copy (try running.get(parent))) { continue }
    @admit(@line_of(process, parent => copy (try running.get(parent))))
    paths = procfs.files_in_use(process) catch procfs.Hidden(hidden) {
      @hidden[pid] = hidden.reason
      continue
    }

    // A first look can't tell how long a file has been held, so it dates it after every fork.
    now = procfs.ticks()
    since = @last_look else (if last_fork == now { now + 1 } else { now })
    holdings.push(Holding { process, seen: now, reads: paths.map(path => Read { path, since }) })
  }

  Look { began, running, holdings }
}

pub fn Survey.finish_look(edit self, take look: Look) {
  Look { began, running, holdings } = take look
  for holding in holdings {
    _ = tasks.yield_now()
    @note_uses(holding.process, holding.seen, holding.reads)
  }

  @casebook.forget_replaced(running, began)
  @running = running
  @last_look = began

  // This keeps a long watch from growing with each release that there has ever been.
  if @casebook.forget_unused_releases() { @hasher = Hasher.new() }
}

// Looks up what each release holds at the paths that these workers used, and returns the number of
// lookups.
fn Survey.compare(edit self, pids: [Pid]) -> Int {
  claim identical(@casebook.workers, old @casebook.workers)
  claim @casebook.releases == old @casebook.releases and @casebook.current == old @casebook.current

  // No file is left out, in any release that its worker may be running.
  claim before Hasher.look_up(_, releases, paths) { old @casebook.covers(pids, releases, paths) }
  claim any Hasher.look_up(_, _, _) returned found {
    every release: Text, path: Text {
      @casebook.catalog.contents(release, path)
        == casebook.after_learning(old @casebook.catalog, found, release, path)
    }
  }

  (releases, paths) = aside.compute(() => @casebook.places_to_compare(pids))
  @casebook.learn(@hasher.look_up(releases, paths))
  releases.size * paths.size
}

// Reads the releases again for every worker, since a file may have arrived late or been edited.
// Returns the number of files that it looked at.
pub fn Survey.compare_all(edit self) -> Int { @compare(@casebook.workers.by_pid.keys()) }

spec fn judgment_in(finding: Finding) -> Judgment {
  Judgment {
    verdict: finding.verdict,
    file_count: finding.file_count,
    is_outdated: finding.is_outdated,
  }
}

fn Survey.ancestors(self, process: Process) -> List<Pid> {
  workers = @casebook.workers
  selection.ancestors(
    workers.under_forebear(process),
    pid => workers.under_forebear(try @running.get(pid)),
  )
}

fn Survey.finding(self, pid: Pid) -> Finding {
  claim @casebook.workers.by_pid.get(pid)?.process == result.process and result.process.pid == pid
  claim @casebook.judgments.get(pid) == judgment_in(result) and @hidden.get(pid) == result.hidden

  process = @casebook.workers.by_pid[pid].process
  judgment = @casebook.judgments[pid]
  Finding {
    process,
    ancestors: @ancestors(process),
    verdict: judgment.verdict,
    file_count: judgment.file_count,
    is_outdated: judgment.is_outdated,
    hidden: @hidden.get(pid),
  }
}

// Whether each worker has one finding, which says what its files and the catalog show right now.
spec fn Survey.are_right(self, findings: [Finding]) -> Bool {
  workers = @casebook.workers.by_pid
  is_permutation(findings.map(finding => finding.process.pid), workers.keys())
    and every finding in findings {
      workers.get(finding.process.pid) is some(worker)
        and finding.process == worker.process
        and casebook.is_right(
          judgment_in(finding),
          casebook.counted(worker.files, @casebook.ignored, @casebook.catalog.links),
          @releases.present,
          @releases.current,
          @casebook.catalog,
        )
    }
}

// Reads the releases for these workers, and returns every finding, in the order of their numbers.
fn Survey.findings_after_comparing(edit self, compared: [Pid]) -> List<Finding> {
  proved require @casebook.releases == @releases.present and @casebook.current == @releases.current
  claim Survey.compare(_, compared) called
  claim identical(@casebook.workers, old @casebook.workers) and @are_right(result)

  _ = @compare(compared)
  @casebook.judge_all()
  pids = @casebook.workers.by_pid.keys().sorted()
  findings = pids.map(pid => @finding(pid))
  prove findings.map(finding => finding.process.pid) == pids
  findings
}

// To keep a watch cheap, this only reads the releases for the workers that need a new judgment.
pub fn Survey.latest_findings(edit self) -> List<Finding> {
  claim identical(@casebook.workers, old @casebook.workers) and @are_right(result)
  claim any Survey.compare(_, pids) returned _ {
    every pid, _ in @casebook.workers.by_pid { pids.has(pid) or (old @casebook.judgments).has(pid) }
  }

  @casebook.set_releases(@releases.present, @releases.current)
  @findings_after_comparing(@casebook.unjudged())
}

// Judges every worker against what the releases hold now.
pub fn Survey.findings(edit self) -> List<Finding> {
  claim identical(@casebook.workers, old @casebook.workers) and @are_right(result)
  claim any Survey.compare(_, pids) returned _ {
    every pid, _ in @casebook.workers.by_pid { pids.has(pid) }
  }

  @casebook.set_releases(@releases.present, @releases.current)
  @findings_after_comparing(@casebook.workers.by_pid.keys())
}
