import bytes
import fake_net
import sim
import system { Disks, FakeDisk, FakeLog, FakeStdout }
import unix { FakeProcess, FakeWatch }
import ./image { Addresses, Image }
import ./kernel { Kernel }
import ./machine { FakeKernel, run_process, write }
import ./releases { Layout, Releases }
import ./selection { Selection }
import ./workers { Pid, Process, Workers }

with Fs, Disk, Disks, FileInfo, FileControl = FakeDisk.new(),
  unix.Watch = FakeWatch.new(),
  Kernel = FakeKernel {},
  Stdout = FakeStdout.new(),
  Log = FakeLog.new(),
  unix.Process, unix.ProcessControl = FakeProcess.new(),
  fake_net

// How often a job of this many files is run in a minute, if it's offered a turn each second.
fn runs_in_a_minute(files: Int) -> Int {
  var pace = Chores.new().comparing, runs = 0
  for _ in 0..60 {
    pace.run_if_due(() => {
      runs += 1
      files
    })

    _ = tasks.sleep(1s)
  }

  runs
}

test "a small job runs at every turn, and a large one rests for a second for each 1,000 files" {
  expect runs_in_a_minute(each(0, 900)) == 60
  expect runs_in_a_minute(15_000) == 4
}

// The rest of this file plays generated lives, and compares each worker's files with a plain model.
type Act =
  | reads
  | reads_and_another_closes
  | holds  // It keeps the file open for long enough to be seen by a look.
  | execs
  | forks  // The child may get the number of a member that has ended.
  | ends   // A look comes first, as nothing shows who forked an orphan.

table Pause | length: Duration {
  no_pause  | 0s
  in_a_tick | 40ms
  short     | 400ms
  long      | 1500ms
}

data Step { pause: Pause, who: u8, act: Act }

type Steps = List<Step> where it.size <= 10

data Member {
  process: Process,
  files: Set<Text> = Set(),  // It has to have these.
  allowed: Map<Text, MonotonicTime> = Map(),  // With close calls it may have these, read then.
  forebears: List<(Pid, Int, MonotonicTime)> = [],  // whom it came down from, and at which fork
}

data Family { members: List<Member> = [], count: Int = 0 }

fn Family.next_number(edit self) -> Int {
  @count += 1
  @count
}

fn Family.new_image(edit self) -> Image {
  Image { addresses: Addresses { code: 4096, stack: @next_number() } }
}

fn Family.new() -> Family {
  write("/r1/unused", "")
  var family = Family {}
  process = Process { pid: 7, started: 0, name: "web", image: family.new_image() }
  run_process(process)
  family.members.push(Member { process })
  family
}

// Returns the path of a new file, which the member is about to read.
fn Family.give_file(edit self, at: Int) -> Text {
  name = "{@next_number()}.py"
  write("/r1/{name}", "")
  now = Clock.monotonic()
  reader = copy @members[at].process
  @members[at].files.add(name)
  for edit member in @members {
    is_close_call = member.forebears.any(((pid, started, forked)) => {
      (pid, started) == (reader.pid, reader.started) and now - forked <= 1s
    })

    if member.process == reader or is_close_call { member.allowed[name] = now }
  }

  "/r1/{name}"
}

fn Family.exec(edit self, at: Int) {
  image = @new_image()
  edit member = @members[at]
  before = replace(edit member.process, Process { ..member.process, image })
  run_process(member.process)
  Kernel.change_status(before, member.process)
  member.files.clear()
  member.allowed.retain((_, read) => Clock.monotonic() - read <= 1s)
}

fn Family.fork(edit self, at: Int) {
  var child = copy @members[at], pid: Pid = 7
  while @members.any(member => member.process.pid == pid) { pid += 1 }
  parent = copy child.process
  image = Image { ..parent.image, is_copy: true }
  child.process = Process { pid, started: Kernel.ticks(), name: "web", parent: parent.pid, image }
  child.forebears.push((parent.pid, parent.started, Clock.monotonic()))
  run_process(child.process)
  @members.push(child)
}

fn Family.end(edit self, at: Int) {
  if @members.size == 1 { return }
  ended = @members.remove(at).process
  machine.end_process(ended)
  for edit member in @members {
    if member.process.parent == ended.pid {
      member.process.parent = none
      run_process(member.process)
    }
  }
}

// Takes the step both on the machine and in the model.
fn Family.play(edit self, step: Step) {
  _ = tasks.sleep(step.pause.length)
  at = Int(step.who) % @members.size
  process = copy @members[at].process
  act = if step.act is :reads | :reads_and_another_closes and not Kernel.is_privileged {
    Act.holds
  } else {
    step.act
  }

  match act {
    :reads => Kernel.read_briefly(process, @give_file(at))
    :reads_and_another_closes => {
      Kernel.queue.push_back(machine.open_without_closing(process, @give_file(at)))
    }
    :holds => {
      path = @give_file(at)
      Kernel.queue.push_back(machine.open_without_closing(process, path))
      Kernel.open[process.pid] = [path]
      _ = tasks.sleep(700ms)
      Kernel.open.clear()
      Kernel.queue.push_back(machine.close_last(process, path))
    }
    :execs => @exec(at)
    :forks => @fork(at)
    :ends => {
      _ = tasks.sleep(700ms)
      @end(at)
    }
  }
}

fn played_out(take start: Family, steps: [Step]) -> Family {
  var family = start
  _ = tasks.sleep(1s)
  for step in steps { family.play(step) }
  family
}

fn only_r1() -> Layout { Layout { folders: ["/r1"] } }

fn new_survey(layout: Layout) -> Survey {
  Survey.new(Releases.open(layout), Selection { names: ["web"], own_pid: 2 })
}

fn files_of(member: Member, workers: Workers) -> Set<Text> {
  Set.of(workers.by_pid[member.process.pid].files.keys().map(place => copy place.path))
}

fn Family.expect_files(self, workers: Workers) {
  for member in @members {
    files = files_of(member, workers)
    expect member.files.difference(files).is_empty()
    expect files.difference(Set.of(member.allowed.keys())).is_empty()
  }
}

fn keep_asking(until: MonotonicTime) {
  while Clock.monotonic() < until {
    _ = desk.fetch("/state")
    _ = tasks.sleep(130ms)
  }
}

// Runs a watch of these releases beside `others`, and returns its workers. If it has a desk, that's
// open before the others begin.
fn workers_after_watch(
  layout: Layout,
  has_desk: Bool,
  total: Duration,
  others: concurrent fn(),
) -> Workers {
  var survey = new_survey(layout), state: State? = none
  front_desk: Desk? = if has_desk { Desk.open("/state", survey.scout.releases) } else { none }
  var watch = Watch.new(front_desk, Schedule { interval: 500ms, total }, :short)
  _ = tasks.all(() => watch.run(edit survey, edit state), others) catch e { panic("{e}") }
  if take watch.duties.desk is not none { panic("a watch closes its desk") }
  survey.look()
  survey.evidence().workers
}

fn check_watch(steps: [Step], is_privileged: Bool, is_asked: Bool = false) {
  sim.set_max_delay(0ms)  // Or a close call would be longer than it's taken for.
  Kernel.is_privileged = is_privileged
  start = Family.new()
  if is_asked { io.make_folders("/state") }
  questions_end = Clock.monotonic() + 3s * steps.size - 2s
  (workers, family) = tasks.all(
    () => workers_after_watch(only_r1(), is_asked, 3s * steps.size + 2s, () => {
      if is_asked {
        keep_asking(questions_end) catch e { panic("{e}") }
      }
    }),
    () => played_out(start, steps),
  )

  family.expect_files(workers)
}

test "a watch gives each worker what it read or inherited, and more only in a close call" (
  steps: Steps,
  is_privileged: Bool,
) {
  set_time_limit(120s)
  check_watch(steps, is_privileged)
}

test "constant asking loses none of a worker's files, and gives it no others" (
  steps: Steps,
  is_privileged: Bool,
) {
  set_time_limit(120s)
  check_watch(steps, is_privileged, is_asked: true)
}

// Watches six releases on a slow disk, and leaves the workers' files in /workers.
fn watch_slowly(total: Duration) {
  with FileInfo = machine.SlowDisk {} {
    layout = Layout { folders: ["/r1", "/r2"], parent: "/old" }
    io.save("/workers", bytes.encode(workers_after_watch(layout, true, total, () => {})))
  }
}

test "answers and chores that take seconds lose none of a worker's files, and give it no others" (
  steps: Steps,
  is_privileged: Bool,
  is_asked: Bool,
) {
  set_time_limit(120s)
  sim.set_max_delay(0ms)
  Kernel.is_privileged = is_privileged
  start = Family.new()
  io.make_folders("/state")
  paths = List.filled_by(100, number => "/r2/{number}.so")
  for path in paths { write(path, "") }
  for number in 0..4 { io.make_folders("/old/{number}") }
  run_process(Process { pid: 6, started: 0, name: "web" }, paths.map(path => path[..]))
  questions_end = Clock.monotonic() + 3s * steps.size - 4s

  // The last question may have to wait for a review, and then for its own.
  total = 3s * steps.size + if is_asked { 30s } else { 5s }
  (_, family, _) = tasks.all(
    () => sim.process(() => {
      watch_slowly(total) catch e { panic("{e}") }
      0
    }),
    () => {
      _ = tasks.sleep(2s)
      played_out(start, steps)
    },
    () => {
      _ = tasks.sleep(2s)
      if is_asked { keep_asking(questions_end) }
    },
  )

  family.expect_files(bytes.try_decode<Workers>(io.read("/workers")) else panic("it was saved"))
}

test "a read before a fork is passed on, though it's confirmed after two execs" {
  at_once = [Act.reads_and_another_closes, Act.forks, Act.execs].map(act => Step {
    pause: :no_pause,
    who: 0,
    act,
  })

  check_watch(at_once + [Step { pause: :long, who: 0, act: :execs }], true)
}

// Looks once, as a run with --state does.
fn after_another_run(last: Survey) -> Survey {
  var survey = new_survey(only_r1())
  survey.resume(last.evidence())
  survey.look()
  _ = tasks.sleep(10ms)
  survey
}

test "runs with --state give each worker just what it held or inherited" (steps: Steps) {
  var family = Family.new(), survey = new_survey(only_r1())
  for step in steps {
    _ = tasks.sleep(step.pause.length)
    at = Int(step.who) % family.members.size
    match step.act {
      :reads | :reads_and_another_closes | :holds => {
        Kernel.open[family.members[at].process.pid] = [family.give_file(at)]
        survey = after_another_run(survey)
        Kernel.open.clear()
      }
      :execs => family.exec(at)
      :forks => family.fork(at)
      :ends => {
        survey = after_another_run(survey)
        family.end(at)
      }
    }
  }

  survey = after_another_run(survey)
  for member in family.members {
    expect files_of(member, survey.evidence().workers) == member.files
  }
}
