// Gathers from the machine what can't be found out later: who the workers are, and which files they
// use. It never judges anything, and so is never busy for long.
import glue
import io
import system
import tasks
import ./aside
import ./catalog { Contents, Place }
import ./hashing
import ./procfs
import ./releases { Releases }
import ./roster { Roster }
import ./selection { Selection }
import ./workers { Loaded, Pid, Process, Ticks, Workers }

// `path` is the kernel's for the file, and `since` is the earliest that it may have been opened.
pub data Read { path: Text, since: Ticks }

// The releases just after one came, went or became current, and the workers as they were then.
pub data Deploy { present: List<Text>, current: Text?, workers: Workers }

pub data News { deploys: List<Deploy>, changed: Set<Pid>, used: Set<Place> }

pub type Scout {
  pub readonly releases: Releases,
  pub readonly roster: Roster = Roster.new(Workers.new()),
  pub readonly running: Map<Pid, Process> = Map(),  // every process at the last look
  pub readonly hidden: Map<Pid, Text> = Map(),
  pub readonly deploys: List<Deploy> = [],
  used: Set<Place> = Set(),
  unread: Set<Place> = Set(),
  last_noted: (List<Text>, Text?)? = none,  // the releases, and which was current
  selection: Selection,
  last_look: Ticks? = none,  // when it began
}

pub fn Scout.new(take releases: Releases, take selection: Selection) -> Scout {
  Scout { releases, selection }
}

// What has to go on while long work is done aside.
pub trait Meanwhile: Any {
  tend_all(edit self, edit scout: Scout) fails io.Error | glue.LibraryError
}

// Without a watch, nothing does.
pub data Idle {}

pub Idle is Meanwhile {
  fn tend_all(edit self, edit _scout: Scout) {}
}

// These are `aside.run` and `aside.compute`, for work that mustn't keep the scout from gathering.
pub fn Scout.run_aside<R: Owned>(
  edit self,
  edit meanwhile: any Meanwhile,
  job: concurrent fn() -> R,
) -> R {
  aside.run(job, () => meanwhile.tend_all(edit self))
}

pub fn Scout.compute_aside<R: Copy + Owned>(
  edit self,
  edit meanwhile: any Meanwhile,
  job: pure fn() -> R,
) -> R {
  claim if succeeds { identical(result, job()) }

  aside.compute(job, () => meanwhile.tend_all(edit self))
}

// Carries on with those of an earlier run's workers whose programs are still running.
pub fn Scout.resume(edit self, take workers: Workers) {
  @roster = Roster.new(workers)
  running = procfs.running()
  @roster.keep_running(running)
  for _, process in running {
    if @roster.workers.has_run_exec(process) { @admit([process]) }
  }
}

// What has happened since this was last called.
pub fn Scout.take_news(edit self) -> News {
  News {
    deploys: replace(edit @deploys, []),
    changed: @roster.take_changed(),
    used: replace(edit @used, Set()),
  }
}

pub fn Scout.take_departed(edit self) -> List<roster.Departed> { @roster.take_departed() }

// Undoes the kernel's mark on a file that has been removed. A file may really have such a name.
fn removed_path(reported: Str) -> Str? {
  path = try reported.strip_suffix(" (deleted)")
  is_real_name = io.exists(system.any_path(reported)) catch _ { false }
  if is_real_name { none } else { path }
}

// A file may soon change, so it's best read at once. But a large one, or all that a look has found,
// could keep us from hearing of others. Those are left for `read_the_rest`.
type Reading = now_if_small | later

const small_file_size = 1 << 20

fn Scout.contents_of(edit self, place: Place, reading: Reading) -> Contents {
  if reading is :now_if_small
      and hashing.contents_at(place.release, place.path, small_file_size) is some(contents)
      and contents is not :unreadable {
    return contents
  }

  @unread.add(place)
  :unreadable
}

fn bytes_at(places: Set<Place>) -> Map<Place, Contents> {
  var found = Map<Place, Contents>()
  for place in places {
    if hashing.contents_at(place.release, place.path) is some(:bytes(digest)) {
      found[place] = :bytes(digest)
    }
  }

  found
}

// Tries once to read each file that was left for later, including those that come meanwhile.
pub fn Scout.read_the_rest<E>(edit self, meanwhile: fn(edit Scout) fails E) {
  var tried = Set<Place>()
  loop {
    places = @unread.difference(tried)
    if places.is_empty() { return }
    @unread.retain(place => tried.has(place))
    found = aside.run(() => bytes_at(places), () => meanwhile(edit self))
    @roster.fill_in(found)
    tried.add_all(places)
  }
}

// Notes that a worker used a file, if it's in a release. Returns the file if that's news.
fn Scout.note_use(edit self, process: Process, read: Read, reading: Reading) -> (Place, Loaded)? {
  if @releases.place_of(read.path) is none { return none }
  removed = removed_path(read.path)
  place = try @releases.locate(removed else read.path)
  if @roster.workers.has_settled(process, place) { return none }

  // Whatever is at a removed file's path now isn't what the worker has.
  contents = match removed {
    some(_) => Contents.missing
    none => @contents_of(place, reading)
  }

  loaded = Loaded { contents, since: read.since }
  @roster.record(process, place, loaded)
  @used.add(place)

  // A file that couldn't be read at first keeps its date, so its heirs learn its bytes too.
  (place, @roster.workers.loaded(process, place) else loaded)
}

fn Scout.note_uses(edit self, process: Process, seen: Ticks, reads: [Read], reading: Reading) {
  // A deploy has to be noted before the reads that followed it, or it would pass for a rollback.
  if @releases.has_current_link_moved() { @refresh_releases() }
  news = Map.of_pairs(reads.filter_map(read => @note_use(process, read, reading)))
  if not news.is_empty() { @roster.pass_on(process, seen, news) }
}

// A worker stays one until it ends, even if it changes its name or outlives its parent.
fn Scout.is_worker<E>(self, process: Process, find: fn(Pid) -> Process? fails E) -> Bool {
  @roster.workers.has(process) or @selection.includes(process, selection.ancestors(process, find))
}

// A worker, followed by its elders if it's new and so has yet to inherit from them.
fn Scout.line_of<E>(self, worker: Process, find: fn(Pid) -> Process? fails E) -> List<Process> {
  if @roster.workers.has(worker) { [worker] } else { [worker] + selection.elders(worker, find) }
}

// The reader's line as it is now, which is empty unless it's a worker. It may have started or run
// exec since the last look, or since the read.
fn Scout.line_of_reader(self, reader: Process) -> List<Process> {
  if @roster.workers.is_current(reader) { return [reader] }
  if not @is_worker(reader, pid => procfs.find(pid)) { return [] }
  @line_of(procfs.find_again(reader.identity()) else return [], pid => procfs.find(pid))
}

// Admits a worker, after any of its elders that are workers too.
fn Scout.admit(edit self, line: [Process]) {
  now = procfs.ticks()
  for at, process in reverse line {
    elders = line[at + 1..]
    if at == 0
        or @roster.workers.has(process)
        or @selection.includes(process, elders.map(elder => elder.pid)) {
      @roster.admit(process, elders, now)
    }
  }
}

// Notes reads that were heard of. `seen` is when the process was as it's given here.
pub fn Scout.hear(edit self, process: Process, seen: Ticks, reads: [Read]) {
  line = @line_of_reader(process)
  if line.is_empty() and not @roster.workers.has_heirs(process) { return }
  @admit(line)
  @note_uses(process, seen, reads, :now_if_small)
}

// Whether it would add to the evidence if the process had read this file.
pub fn Scout.would_note(self, process: Process, path: Str) -> Bool {
  place = @releases.locate(path) else return false
  not @roster.workers.has_settled(process, place)
    and (@is_worker(process, pid => procfs.find(pid)) or @roster.workers.has_heirs(process))
}

pub fn Scout.refresh_releases(edit self) {
  @releases.refresh()
  if @last_noted == (@releases.present, @releases.current) { return }
  @last_noted = (@releases.present, @releases.current)
  @deploys.push(Deploy {
    present: @releases.present,
    current: @releases.current,
    workers: @roster.workers,
  })
}

// The files that a worker had open or mapped at the time `seen`.
pub data Holding { process: Process, seen: Ticks, reads: List<Read> }

// What a look has found, before it goes into the evidence.
pub data Look { began: Ticks, running: Map<Pid, Process>, holdings: List<Holding> }

// Adds the files that each worker has open or mapped right now.
pub fn Scout.look(edit self) { @finish_look(@begin_look()) }

pub fn Scout.begin_look(edit self) -> Look {
  @refresh_releases()
  began = procfs.ticks()
  running = procfs.running()
  last_fork =
    running.filter_map((_, other) => if other.image.is_copy { other.started } else { none }).max()
  @roster.keep_running(running)
  @hidden.clear()

  var holdings = List<Holding>()
  for pid, process in running {
    _ = tasks.yield_now()
    if not @is_worker(process, parent => copy (try running.get(parent))) { continue }
    @admit(@line_of(process, parent => copy (try running.get(parent))))
    paths = procfs.files_in_use(process) catch procfs.Hidden(hidden) {
      @hidden[pid] = hidden.reason
      continue
    }

    // A first look can't tell how long a file has been held, so it dates it after every fork.
    now = procfs.ticks()
    since = @last_look else (if last_fork == now { now + 1 } else { now })
    holdings.push(Holding { process, seen: now, reads: paths.map(path => Read { path, since }) })
  }

  Look { began, running, holdings }
}

pub fn Scout.finish_look(edit self, take look: Look) {
  Look { began, running, holdings } = take look
  for holding in holdings {
    _ = tasks.yield_now()
    @note_uses(holding.process, holding.seen, holding.reads, :later)
  }

  @roster.forget_replaced(running, began)
  @running = running
  @last_look = began
}
