// These tests run the real main on a fake machine. The scripts in test/ use real processes.
import fake_net
import file_details
import sim
import sockets { FakeSignals }
import system { Disks, FakeDisk, FakeEnv, FakeLog, FakeStdout }
import tasks
import ./kernel { Kernel }
import ./machine {
  FakeKernel, boot, deploy_two_releases, point_current_at, r1, r2, run_process, web, write,
}
import ./workers { Process }

with Fs, Disk, Disks, FileInfo, FileControl = FakeDisk.new(),
  Kernel = FakeKernel {},
  Env = FakeEnv { vars: Map(), arguments: [] },
  Stdout = FakeStdout.new(),
  unix.Process, unix.ProcessControl = unix.FakeProcess.new(),
  Signals = FakeSignals.new(),
  unix.Watch = unix.FakeWatch.new(),
  Log = FakeLog.new(),
  fake_net

pub data Run { exit_code: u8, output: Text }

pub fn halfold(arguments: Str) -> Run {
  Env.arguments = arguments.words().map(word => Text(word))
  Stdout.out.clear()
  exit_code = main()
  Run { exit_code, output: Stdout.out.utf8_lossy().trim_end() }
}

pub const with_state = "-r /srv/releases -n web --state /state"

// Starts a worker that has these files open.
pub fn hold(pid: Pid, paths: [Text]) {
  run_process(web(pid))
  Kernel.open[pid] = copy paths
}

// Runs a watch of the workers named web, while `scene` plays out on the machine.
pub fn watch_while(arguments: Str, scene: concurrent fn() fails io.Error) -> Run {
  (run, _) = tasks.all(
    () => halfold("-r /srv/releases -n web {arguments}"),
    () => {
      scene() catch e { panic("the scene failed: {e}") }
    },
  )

  // The times are left out.
  lines = run.output.lines().map(line => if line.starts_with("At 20") { "At:" } else { line })
  Run { ..run, output: lines.join("\n") }
}

pub fn pause() { _ = tasks.sleep(5s) }

// How long the scene takes.
pub fn timed(scene: fn()) -> Duration {
  began = Clock.monotonic()
  scene()
  Clock.monotonic() - began
}

// Asks the watch that's using /state. An asker is a process of its own, with its own output.
pub fn ask_watch(arguments: Str = "") -> Run {
  words = "--ask --state /state {arguments}".words().map(word => Text(word))
  with Env = FakeEnv { vars: Map(), arguments: words }, Stdout = FakeStdout.new() {
    exit_code = main()
    Run { exit_code, output: Stdout.out.utf8_lossy().trim_end() }
  }
}

// Runs a watch that never looks unless it's asked, for a minute. The link starts at r1.
pub fn asked_watch(scene: concurrent fn() fails io.Error) -> Run {
  boot("first")
  deploy_two_releases()
  point_current_at(r1)
  watch_while("-c /srv/current --state /state --interval 1h --for 1m", () => {
    _ = tasks.sleep(1s)
    scene()
  })
}

// Starts a worker that has loaded r1's code, and deploys r2.
pub fn start_outdated(process: Process) {
  run_process(process)
  Kernel.read_briefly(process, "{r1}/app.so")
  _ = tasks.sleep(1s)
  point_current_at(r2)
}

// The worker has old code, and opens the new form. Some other process is the last to close it.
pub fn open_new_form() {
  Kernel.queue.push_back(machine.open_without_closing(web(7), "{r2}/form.html"))
}

test "a mixed worker is named, with the files that conflict" {
  deploy_two_releases()
  run_process(web(7), ["{r1}/app.so", "{r1}/lib.so", "{r2}/form.html"])
  run_process(web(8), ["{r1}/lib.so", "{r2}/form.html"])
  run_process(web(9))
  run_process(web(10), ["{r1}/app.so", "{r2}/app.so"])
  output = """
    Releases: r1, r2
    Worker 7 (web) is MIXED: no single release explains its 3 files.
      r1/app.so fits only r1
      r2/form.html fits only r2
    Worker 8 (web) fits r2, by 2 files.
    Worker 9 (web) hasn't been seen using a release.
    3 workers, 1 mixed.
    Restart in this order:
      1. 7 (web): mixed
    """
  expect halfold("{r1} {r2} -p 9 -p 8 -p 7") == Run { exit_code: 1, output }
  expect halfold("{r1} {r2} -p 9 -p 8").exit_code == 0
}

test "workers are chosen by name or by tree, and other processes are left out" {
  deploy_two_releases()
  run_process(Process { ..web(5), name: "master" })
  run_process(Process { ..web(7), parent: 5 }, ["{r1}/app.so"])
  run_process(Process { ..web(8), name: "backup" }, ["{r1}/app.so", "{r2}/app.so"])
  expect halfold("{r1} {r2} --name web").output.contains("1 worker, 0 mixed")
  expect halfold("{r1} {r2} --tree 5 --pid 6").output.contains("2 workers, 0 mixed")
  expect Log.lines == ["halfold: process 6 isn't running"]
}

test "releases can be found in their parent, and files can be ignored" {
  deploy_two_releases()
  run_process(web(7), ["{r1}/app.so", "{r2}/form.html"])
  expect halfold("--releases /srv/releases -p 7").exit_code == 1
  expect halfold("--releases /srv/releases -p 7 --ignore *.html").exit_code == 0
}

test "a removed file is ignored by its own name, and not with the kernel's mark on it" {
  deploy_two_releases()
  io.remove("/srv/releases/r2/app.so")
  run_process(web(7), ["{r1}/app.so (deleted)", "{r2}/form.html"])
  expect halfold("{r1} {r2} -p 7 --ignore * --ignore !*.so --ignore !*.html").exit_code == 1
}

test "a worker is outdated only if the current release can't explain its files" {
  deploy_two_releases()
  file_details.make_symlink("/srv/releases/r2", "/srv/current")
  run_process(web(7), ["{r1}/app.so"])
  run_process(web(8), ["{r1}/lib.so"])
  output = """
    Releases: r1, r2
    Current: r2
    Worker 7 (web) fits r1, by 1 file.
      It's outdated, so the next file that it loads could make it mixed.
    Worker 8 (web) fits r1, r2, by 1 file.
    2 workers, 0 mixed.
    Restart in this order:
      1. 7 (web): outdated
    """
  expect halfold("-r /srv/releases --current /srv/current -n web") == Run { exit_code: 0, output }
  expect halfold("-r /srv/releases --current /srv/typo -n web").exit_code == 2
}

test "an outdated master is restarted before its mixed worker" {
  deploy_two_releases()
  file_details.make_symlink("/srv/releases/r2", "/srv/current")
  run_process(web(9), ["{r1}/app.so"])
  run_process(Process { ..web(7), parent: 9 }, ["{r1}/app.so"])
  run_process(Process { ..web(8), parent: 9 }, ["{r1}/app.so", "{r2}/form.html"])
  order = """
    Restart in this order:
      1. 9 (web): outdated, and a mixed worker descends from it
      2. 8 (web): mixed
      3. 7 (web): outdated
    """
  expect halfold("-r /srv/releases -c /srv/current -t 9").output.ends_with(order)
}

test "seeing nothing isn't a clean result" {
  deploy_two_releases()
  run_process(web(7))
  expect halfold("{r1} {r2} -p {each(7, 8)}").exit_code == 3
}

test "a worker or a file that can't be read isn't a clean result" {
  deploy_two_releases()
  run_process(web(7), ["{r1}/app.so", "{r2}/form.html"])
  run_process(web(8), ["{r2}/app.so"])
  (denied, message) = each(
    ("/proc/7/maps", "Its files couldn't be listed: /proc/7/maps: access is denied"),
    ("{r1}/form.html", "is undecided: some of its files couldn't be compared with r1."),
  )
  Fs.denied = [denied]
  result = halfold("{r1} {r2} -p 7 -p 8")
  expect result.exit_code == 3 and result.output.contains(message)
}

test "a worker whose descriptors can't be listed isn't a clean result" {
  deploy_two_releases()
  run_process(web(7), ["{r1}/app.so"])
  run_process(web(8), ["{r1}/app.so"])
  Kernel.hidden.add(7)
  result = halfold("{r1} {r2} -p 7 -p 8")
  expect result.exit_code == 3 and result.output.contains("/proc/7/fd: Permission denied")
}

test "a release that couldn't be compared is shown as one that a conflicting file may fit" {
  deploy_two_releases()
  write("/srv/releases/r3/app.so", "code of r1")
  run_process(web(7), ["{r1}/app.so", "{r2}/form.html"])
  Fs.denied = ["/srv/releases/r3/app.so"]
  conflict = "  r1/app.so fits only r1 and perhaps r3\n  r2/form.html fits only r2\n"
  expect halfold("-r /srv/releases -p 7").output.contains(conflict)
}

test "releases with one name are shown by their paths, and control characters aren't shown" {
  write("/blue/app/a\tb", "blue")
  write("/green/app/a\tb", "green")
  run_process(Process { ..web(7), name: "w\nb" }, ["/blue/app/a\tb", "/green/app/a\tb"])
  lines = halfold("/blue/app /green/app -p 7").output.lines().map(line => Text(line))
  expect lines[1].starts_with("Worker 7 (w�b) is MIXED")
  expect lines[2] == "  /blue/app/a�b fits only /blue/app"
}

test "a wrong command line exits with 2" {
  deploy_two_releases()
  arguments = each("-p 7", "{r1}", "{r1} -p 0", "/srv/typo -p 7", "{r1}/app.so -p 7")
  expect halfold(arguments) == Run { exit_code: 2, output: "" }
}

// What a look says when its only chosen process isn't running.
fn nobody_under(heading: Str) -> Run {
  Run { exit_code: 3, output: "{heading}\n0 workers, 0 mixed.\nNo restart is suggested." }
}

test "each folder in --releases is a release, even a hidden one, and a plain file isn't" {
  for path in ["r2/app.py", "r10/app.py", ".next/app.py", "notes.txt"] {
    write("/srv/releases/{path}", path)
  }

  io.make_folders("/proc")
  expect halfold("--releases /srv/releases --pid 4194303")
    == nobody_under("Releases: .next, r10, r2")
  expect Log.lines == ["halfold: process 4194303 isn't running"]
}

test "a release that's named several times, in several ways, counts once" {
  boot("first")
  deploy_two_releases()
  expect halfold("{r2} {r1}/ {r2}/../r1 --releases /srv/releases --tree 4194303")
    == nobody_under("Releases: r1, r2")
  expect Log.lines == ["halfold: process 4194303 isn't running"]
}

test "a wrong state folder or a wrong way to ask is refused with its reason" {
  boot("first")
  deploy_two_releases()
  write("/state/evidence", "nonsense\n")
  (arguments, reason) = each(
    ("--releases /srv/releases --state /srv/releases/state", "among"),
    ("--releases /srv/releases --state /state", "damaged"),
    ("--ask --state /state --wait 1s", "--pid"),
  )
  expect halfold("{arguments} --pid 4194303") == Run { exit_code: 2, output: "" }
  expect Log.lines.any(line => line.contains(reason))
  expect not io.exists("/srv/releases/state") and io.read_text("/state/evidence") == "nonsense\n"
}

test "--ask goes with only its own options, and they only with it" {
  _ = asked_watch(() => {
    for option in [
      r1,
      "-r /srv/releases",
      "-c /srv/current",
      "-i *.so",
      "-n web",
      "-t 7",
      "--watch",
      "--for 1s",
      "--interval 1s",
    ] {
      expect ask_watch(option) == Run { exit_code: 2, output: "" }
    }

    expect ask_watch("--wait 1s --pid 7") == Run { exit_code: 2, output: "" }
    expect ask_watch().exit_code == 3
  })

  expect halfold("--ask") == Run { exit_code: 2, output: "" }
  expect halfold("-r /srv/releases -p 7 {each("--order", "--wait 1s")}")
    == Run { exit_code: 2, output: "" }
}

// r1 and r2 differ in a.py to h.py, and not in same.txt. The link is at r2.
fn deploy_letters() {
  boot("first")
  for release in [r1, r2] {
    for letter in "abcdefgh".chars { write("{release}/{letter}.py", release) }
    write("{release}/same.txt", "same")
  }

  point_current_at(r2)
}

fn letters_in(release: Str, letters: Str) -> List<Text> {
  letters.char_list().map(letter => "{release}/{letter}.py")
}

fn hold_nine_files() {
  deploy_letters()
  hold(4312, letters_in(r2, "cdefgh") + letters_in(r1, "ab") + ["{r1}/same.txt"])
}

const first_five = "  r1/a.py fits only r1\n  r1/b.py fits only r1\n"
  + "  r2/c.py fits only r2\n  r2/d.py fits only r2\n  r2/e.py fits only r2\n"

// What's said of the worker that holds those nine files, with or without --all-files.
fn nine_files_described(option: Str) -> Text {
  rest = if option.is_empty() {
    "  and 3 more (see --all-files)\n"
  } else {
    "  r2/f.py fits only r2\n  r2/g.py fits only r2\n  r2/h.py fits only r2\n"
  }

  "Worker 4312 (web) is MIXED: no single release explains its 9 files.\n{first_five}{rest}"
}

fn nine_files_report(option: Str) -> Run {
  output = "Releases: r1, r2\nCurrent: r2\n{nine_files_described(option)}"
    + "1 worker, 1 mixed.\nRestart in this order:\n  1. 4312 (web): mixed"
  Run { exit_code: 1, output }
}

test "a long list is cut to five files and a count, unless all are asked for" {
  hold_nine_files()
  option = each("", "--all-files")
  expect halfold("-r /srv/releases -c /srv/current -n web {option}") == nine_files_report(option)
}

test "a list of five has no count, and a list of six has" {
  deploy_letters()
  hold(7, letters_in(r1, "ab") + letters_in(r2, "cde"))
  hold(8, letters_in(r1, "ab") + letters_in(r2, "cdef"))
  output = halfold("-r /srv/releases -n web").output
  expect output.contains("its 5 files.\n{first_five}Worker 8 ")
  expect output.contains("its 6 files.\n{first_five}  and 1 more (see --all-files)\n2 workers")
}

test "the count of the rest has commas" {
  deploy_letters()
  paths = List.filled_by(1204, number => "t/{number.zero_pad(4)}")
  for release in [r1, r2] {
    for path in paths { write("{release}/{path}", release) }
  }

  hold(7, paths.map(path => "{r2}/{path}") + ["{r1}/h.py"])
  lines = """
    Worker 7 (web) is MIXED: no single release explains its 1,205 files.
      r1/h.py fits only r1
      r2/t/0000 fits only r2
      r2/t/0001 fits only r2
      r2/t/0002 fits only r2
      r2/t/0003 fits only r2
      and 1,200 more (see --all-files)
    1 worker, 1 mixed.
    """
  expect halfold("-r /srv/releases -n web").output.contains(lines)
}

test "a short list shows both sides of the conflict, though the first five are all from one" {
  deploy_letters()
  hold(7, letters_in(r1, "abcdef") + letters_in(r2, "gh"))
  lines = """
    its 8 files.
      r1/a.py fits only r1
      r1/b.py fits only r1
      r1/c.py fits only r1
      r1/d.py fits only r1
      r2/g.py fits only r2
      and 3 more (see --all-files)
    """
  expect halfold("-r /srv/releases -n web").output.contains(lines)
}

test "a short list rules out a third release, and a removed one only if the worker used it" {
  hold_nine_files()

  // r3 has the first five of worker 4312's files, and differs only in h.py.
  r3 = "/srv/releases/r3"
  for letter in "abcdefg".chars {
    write("{r3}/{letter}.py", if letter <= 'b' { r1 } else { r2 })
  }

  write("{r3}/same.txt", "same")
  hold(4313, Kernel.open[4312] + ["{r3}/same.txt"])
  expect halfold(with_state).output.count("r2/d.py fits only r2, r3\n  r2/h.py fits only r2\n") == 2

  io.remove_tree("/srv/releases/r3")
  output = halfold(with_state).output
  expect output.contains(nine_files_described(""))
  expect output.contains("r2/h.py fits only r2\n  and 3 more (see --all-files)\n2 workers")
}

test "a watch announces and reports the lists that it was started for" {
  hold_nine_files()
  option = each("", "--all-files")
  run = watch_while("-c /srv/current --for 3s {option}", () => {})
  expect run.output.starts_with("At:\n{nine_files_described(option)}Restart in this order:")
  expect run.exit_code == 1 and run.output.ends_with("\n\n{nine_files_report(option).output}")
}

test "each asker chooses its own lists, whichever way the watch was started" {
  hold_nine_files()
  run = watch_while("-c /srv/current --state /state --for 20s {each("", "--all-files")}", () => {
    pause()
    for others in ["", "--pid 4312", "--wait 0s"] {
      _ = tasks.all(
        () => expect ask_watch(others) == nine_files_report(""),
        () => expect ask_watch("{others} --all-files") == nine_files_report("--all-files"),
      )
    }

    expect ask_watch("--order --all-files") == Run { exit_code: 1, output: "4312" }
  })

  expect run.exit_code == 1
}

test "an ask for all files needs a watch like any other" {
  expect ask_watch("{each("", "--order")} --all-files") == Run { exit_code: 2, output: "" }
  expect Log.lines == ["halfold: no watch is using /state"]
}

test "the saved evidence is the same with --all-files and without" {
  hold_nine_files()
  sim.set_max_delay(0ms)  // The evidence is dated.
  for (folder, option) in [("/short", ""), ("/full", "--all-files")] {
    expect halfold("-r /srv/releases -n web --state {folder} {option}").exit_code == 1
  }

  expect io.read("/short/evidence") == io.read("/full/evidence")
}

test "--all-files needs the other options as usual" {
  boot("first")
  deploy_two_releases()
  output = "Releases: r1, r2\n0 workers, 0 mixed.\nNo restart is suggested."
  expect halfold("-r /srv/releases --pid 4194303 --all-files") == Run { exit_code: 3, output }
  expect Log.lines == ["halfold: process 4194303 isn't running"]
  expect halfold("--all-files --pid 4194303") == Run { exit_code: 2, output: "" }
  expect Log.lines[1].contains("releases")
}

// The next tests play generated deploys under a watch, and compare it with a plain model.
type Release = r1 | r2 | r3
type Name = app | form | lib
type Version = a | b
type Slot = first | second

type Step =
  | load(Slot, Release, Name)
  | load_both(Slot, Release, Release)  // the app from one release, and the form from another
  | put(Release, Name, Version)
  | remove(Release, Name)
  | remove_release(Release)
  | deploy(Release)
  | deploy_without(Release, Name)  // The file is dropped just before the link moves.
  | reuse(Slot)
  | lock_out(Release)  // For a moment, none of its paths can be looked at.

type Steps = List<Step> where it.size <= 10

data Load { release: Release, name: Name, version: Version }

data Model {
  present: List<Release> = Release.all.map(release => release),
  current: Release = :r1,
  on_disk: Map<(Release, Name), Version> = Map(),
  last_had: Map<(Release, Name), Version> = Map(),  // This keeps the files that were removed.
  compared: Set<(Release, Name)> = Set(),           // A watch has had reason to read these.
  loads: List<List<Load>> = [[], []],
  started: List<Int> = [100, 100],
  ever_torn: Set<Slot> = Set(),
}

fn folder_of(release: Release) -> Text { "/srv/releases/{release.name}" }

fn Model.process(self, slot: Slot) -> Process {
  Process { ..web(7 + Int(slot)), started: @started[Int(slot)] }
}

fn Model.all_loads(self) -> List<Load> { @loads[0] + @loads[1] }

fn Model.load(edit self, slot: Slot, release: Release, name: Name) {
  version = copy (@on_disk.get((release, name)) else return)
  Kernel.read_briefly(@process(slot), "{folder_of(release)}/{name.name}")
  edit loads = @loads[Int(slot)]
  if not loads.any(load => load.release == release and load.name == name) {
    loads.push(Load { release, name, version })
  }
}

// Takes the step both on the machine and in the model.
fn Model.play(edit self, step: Step) {
  match step {
    :load(slot, release, name) => @load(slot, release, name)
    :load_both(slot, one, other) => {
      @load(slot, one, :app)
      @load(slot, other, :form)
    }
    :put(release, name, version) => if @present.has(release) {
      write("{folder_of(release)}/{name.name}", version.name)

      // A file that has been read is kept track of, but a new one has yet to be read.
      if not @last_had.has((release, name)) { _ = @compared.swap_remove((release, name)) }
      @on_disk[(release, name)] = version
      @last_had[(release, name)] = version
    }
    :remove(release, name) => if @on_disk.swap_remove((release, name)) is not none {
      io.remove("/srv/releases/{release.name}/{name.name}")
    }
    :remove_release(release) => if release != @current {
      io.remove_tree("/srv/releases/{release.name}")
      @present.retain(other => other != release)
      @on_disk.retain((place, _) => place.0 != release)
    }
    :deploy(release) => if @present.has(release) and release != @current {
      point_current_at(folder_of(release))
      @current = release
      if not @all_loads().any(load => load.release == release) {
        @last_had.retain((place, _) => place.0 != release or @on_disk.has(place))
        @compared.retain(place => place.0 != release)
      }
    }
    :deploy_without(release, name) => {
      @play(:remove(release, name))
      @play(:deploy(release))
    }
    :reuse(slot) => {
      @started[Int(slot)] += 1
      @loads[Int(slot)].clear()
      run_process(@process(slot))
    }
    :lock_out(release) => {
      Fs.denied = Name.all.map(name => "{folder_of(release)}/{name.name}")
      _ = tasks.sleep(1s)
      Fs.denied = []
    }
  }

  for load in @all_loads() {
    for release in @present {
      place = (release, load.name)
      if @on_disk.has(place) or not @last_had.has(place) { @compared.add(place) }
    }
  }
}

fn Model.has_copy(self, release: Release, load: Load) -> Bool {
  load.release == release or @last_had.get((release, load.name)) == load.version
}

fn Model.candidates(self, slot: Slot) -> List<Release> {
  Release.all.filter(release => {
    @present.has(release) or @loads[Int(slot)].any(load => load.release == release)
  })
}

// Whether some release had all that the worker loaded, whatever a watch could have known of it.
fn Model.is_whole(self, slot: Slot) -> Bool {
  @candidates(slot).any(release => @loads[Int(slot)].all(load => @has_copy(release, load)))
}

fn Model.is_ruled_out(self, slot: Slot, release: Release) -> Bool {
  @loads[Int(slot)].any(
    load => @compared.has((release, load.name)) and not @has_copy(release, load)
  )
}

fn Model.is_mixed(self, slot: Slot) -> Bool {
  @candidates(slot).all(release => @is_ruled_out(slot, release))
}

fn played_out(take start: Model, steps: [Step]) -> Model {
  var model = start
  for step in steps {
    _ = tasks.sleep(1s)
    model.play(step)
    model.ever_torn.extend(Slot.all.filter(slot => not model.is_whole(slot)))
  }

  model
}

fn set_up(layout: [Version?; 9]) -> Model {
  var start = Model {}
  for release in Release.all {
    io.make_folders("/srv/releases/{release.name}")
    for name in Name.all {
      if layout[3 * Int(release) + Int(name)] is some(version) {
        start.play(:put(release, name, version))
      }
    }
  }

  point_current_at(r1)
  for slot in Slot.all { run_process(start.process(slot)) }
  start
}

test "a watch agrees with a plain model of a deploy" (layout: [Version?; 9], steps: Steps) {
  set_time_limit(120s)
  start = set_up(layout)
  (run, model) = tasks.all(
    () => halfold(
      "-r /srv/releases -c /srv/current -n web --interval 0.5s --for {2 * steps.size + 2}s"
    ),
    () => played_out(start, steps),
  )

  (news, some(report)) = run.output.cut_text("Releases: ") else panic("there's a report")
  last_word = news.split_text("At 20").last() else panic("there's news")
  for slot in Slot.all {
    worker = "{model.process(slot).pid} (web)"
    expect model.ever_torn.has(slot) or not run.output.contains("{worker} is MIXED")

    is_mixed = model.is_mixed(slot)
    expect report.contains("{worker} is MIXED") == is_mixed
    expect not is_mixed or news.contains("{worker} is MIXED")
    for order in [report, last_word] {
      expect order.contains("{worker}: mixed") == is_mixed
      expect order.contains("{worker}: outdated")
        == (not is_mixed and model.is_ruled_out(slot, model.current))
    }
  }

  expect (run.exit_code == 1) == Slot.all.any(slot => model.is_mixed(slot))
}

test "each answer agrees with the same model, though the watch never looks by itself" (
  layout: [Version?; 9],
  steps: Steps,
) {
  set_time_limit(120s)
  boot("first")
  start = set_up(layout)
  _ = watch_while(
    "-c /srv/current --state /state --interval 1h --for {3 * steps.size + 2}s",
    () => {
      var model = copy start
      _ = tasks.sleep(1s)
      for step in steps {
        model.play(step)
        answer = ask_watch()
        expect answer.exit_code != 2
        expect (answer.exit_code == 1) == Slot.all.any(slot => model.is_mixed(slot))
        model.expect_order(answer.output)
      }
    },
  )
}

fn Model.expect_order(self, report: Str) {
  for slot in Slot.all {
    worker = "{@process(slot).pid} (web)"
    expect report.contains("{worker}: mixed") == @is_mixed(slot)
    expect report.contains("{worker}: outdated")
      == (not @is_mixed(slot) and @is_ruled_out(slot, @current))
  }
}

// Takes the step, and has each worker hold the files that it loaded, for one run with --state.
fn Model.play_and_look(edit self, step: Step) {
  earlier = copy @loads
  @play(step)
  for slot in Slot.all {
    loaded = @loads[Int(slot)].filter(load => not earlier[Int(slot)].has(load))
    Kernel.open[@process(slot).pid] =
      loaded.map(load => "{folder_of(load.release)}/{load.name.name}")
  }

  @expect_order(halfold("{with_state} -c /srv/current").output)
}

test "runs with --state agree with the same model" (layout: [Version?; 9], steps: Steps) {
  set_time_limit(120s)
  boot("first")
  var model = set_up(layout)
  model.play_and_look(:load_both(:first, :r1, :r1))
  for step in steps { model.play_and_look(step) }
}
