// These tests and those in cases/ run the real main on a fake machine, by the helpers that come
// first here. The scripts in test/ use real processes.
import fake_net
import file_details
import sockets { FakeSignals }
import system { Disks, FakeDisk, FakeEnv, FakeLog, FakeStdout }
import tasks
import ./kernel { Kernel }
import ./machine {
  FakeKernel, boot, deploy_two_releases, point_current_at, r1, r2, run_process, web, write,
}
import ./workers { Process }

with Fs, Disk, Disks, FileInfo, FileControl = FakeDisk.new(),
  Kernel = FakeKernel {},
  Env = FakeEnv { vars: Map(), arguments: [] },
  Stdout = FakeStdout.new(),
  unix.Process, unix.ProcessControl = unix.FakeProcess.new(),
  Signals = FakeSignals.new(),
  unix.Watch = unix.FakeWatch.new(),
  Log = FakeLog.new(),
  fake_net

pub data Run { exit_code: u8, output: Text }

pub fn halfold(arguments: Str) -> Run {
  Env.arguments = arguments.words().map(word => Text(word))
  Stdout.out.clear()
  exit_code = main()
  Run { exit_code, output: Stdout.out.utf8_lossy().trim_end() }
}

pub const with_state = "-r /srv/releases -n web --state /state"

// Starts a worker that has these files open.
pub fn hold(pid: Pid, paths: [Text]) {
  run_process(web(pid))
  Kernel.open[pid] = copy paths
}

// Runs a watch of the workers named web, while `scene` plays out on the machine.
pub fn watch_while(arguments: Str, scene: concurrent fn() fails io.Error) -> Run {
  (run, _) = tasks.all(
    () => halfold("-r /srv/releases -n web {arguments}"),
    () => {
      scene() catch e { panic("the scene failed: {e}") }
    },
  )

  // The times are left out.
  lines = run.output.lines().map(line => if line.starts_with("At 20") { "At:" } else { line })
  Run { ..run, output: lines.join("\n") }
}

pub fn pause() { _ = tasks.sleep(5s) }

// How long the scene takes.
pub fn timed(scene: fn()) -> Duration {
  began = Clock.monotonic()
  scene()
  Clock.monotonic() - began
}

// Asks the watch that's using /state. An asker is a process of its own, with its own output.
pub fn ask_watch(arguments: Str = "") -> Run {
  words = "--ask --state /state {arguments}".words().map(word => Text(word))
  with Env = FakeEnv { vars: Map(), arguments: words }, Stdout = FakeStdout.new() {
    exit_code = main()
    Run { exit_code, output: Stdout.out.utf8_lossy().trim_end() }
  }
}

// Runs a watch that never looks unless it's asked, for a minute. The link starts at r1.
pub fn asked_watch(scene: concurrent fn() fails io.Error) -> Run {
  boot("first")
  deploy_two_releases()
  point_current_at(r1)
  watch_while("-c /srv/current --state /state --interval 1h --for 1m", () => {
    _ = tasks.sleep(1s)
    scene()
  })
}

// Starts a worker that has loaded r1's code, and deploys r2.
pub fn start_outdated(process: Process) {
  run_process(process)
  Kernel.read_briefly(process, "{r1}/app.so")
  _ = tasks.sleep(1s)
  point_current_at(r2)
}

// The worker has old code, and opens the new form. Some other process is the last to close it.
pub fn open_new_form() {
  Kernel.queue.push_back(machine.open_without_closing(web(7), "{r2}/form.html"))
}

test "a mixed worker is named, with the files that conflict" {
  deploy_two_releases()
  run_process(web(7), ["{r1}/app.so", "{r1}/lib.so", "{r2}/form.html"])
  run_process(web(8), ["{r1}/lib.so", "{r2}/form.html"])
  run_process(web(9))
  run_process(web(10), ["{r1}/app.so", "{r2}/app.so"])
  output = """
    Releases: r1, r2
    Worker 7 (web) is MIXED: no single release explains its 3 files.
      r1/app.so fits only r1
      r2/form.html fits only r2
    Worker 8 (web) fits r2, by 2 files.
    Worker 9 (web) hasn't been seen using a release.
    3 workers, 1 mixed.
    Restart in this order:
      1. 7 (web): mixed
    """
  expect halfold("{r1} {r2} -p 9 -p 8 -p 7") == Run { exit_code: 1, output }
  expect halfold("{r1} {r2} -p 9 -p 8").exit_code == 0
}

test "workers are chosen by name or by tree, and other processes are left out" {
  deploy_two_releases()
  run_process(Process { ..web(5), name: "master" })
  run_process(Process { ..web(7), parent: 5 }, ["{r1}/app.so"])
  run_process(Process { ..web(8), name: "backup" }, ["{r1}/app.so", "{r2}/app.so"])
  expect halfold("{r1} {r2} --name web").output.contains("1 worker, 0 mixed")
  expect halfold("{r1} {r2} --tree 5 --pid 6").output.contains("2 workers, 0 mixed")
  expect Log.lines == ["halfold: process 6 isn't running"]
}

test "releases can be found in their parent, and files can be ignored" {
  deploy_two_releases()
  run_process(web(7), ["{r1}/app.so", "{r2}/form.html"])
  expect halfold("--releases /srv/releases -p 7").exit_code == 1
  expect halfold("--releases /srv/releases -p 7 --ignore *.html").exit_code == 0
}

test "a removed file is ignored by its own name, and not with the kernel's mark on it" {
  deploy_two_releases()
  io.remove("/srv/releases/r2/app.so")
  run_process(web(7), ["{r1}/app.so (deleted)", "{r2}/form.html"])
  expect halfold("{r1} {r2} -p 7 --ignore * --ignore !*.so --ignore !*.html").exit_code == 1
}

test "a worker is outdated only if the current release can't explain its files" {
  deploy_two_releases()
  file_details.make_symlink("/srv/releases/r2", "/srv/current")
  run_process(web(7), ["{r1}/app.so"])
  run_process(web(8), ["{r1}/lib.so"])
  output = """
    Releases: r1, r2
    Current: r2
    Worker 7 (web) fits r1, by 1 file.
      It's outdated, so the next file that it loads could make it mixed.
    Worker 8 (web) fits r1, r2, by 1 file.
    2 workers, 0 mixed.
    Restart in this order:
      1. 7 (web): outdated
    """
  expect halfold("-r /srv/releases --current /srv/current -n web") == Run { exit_code: 0, output }
  expect halfold("-r /srv/releases --current /srv/typo -n web").exit_code == 2
}

test "an outdated master is restarted before its mixed worker" {
  deploy_two_releases()
  file_details.make_symlink("/srv/releases/r2", "/srv/current")
  run_process(web(9), ["{r1}/app.so"])
  run_process(Process { ..web(7), parent: 9 }, ["{r1}/app.so"])
  run_process(Process { ..web(8), parent: 9 }, ["{r1}/app.so", "{r2}/form.html"])
  order = """
    Restart in this order:
      1. 9 (web): outdated, and a mixed worker descends from it
      2. 8 (web): mixed
      3. 7 (web): outdated
    """
  expect halfold("-r /srv/releases -c /srv/current -t 9").output.ends_with(order)
}

test "seeing nothing isn't a clean result" {
  deploy_two_releases()
  run_process(web(7))
  expect halfold("{r1} {r2} -p {each(7, 8)}").exit_code == 3
}

test "a worker or a file that can't be read isn't a clean result" {
  deploy_two_releases()
  run_process(web(7), ["{r1}/app.so", "{r2}/form.html"])
  run_process(web(8), ["{r2}/app.so"])
  (denied, message) = each(
    ("/proc/7/maps", "Its files couldn't be listed: /proc/7/maps: access is denied"),
    ("{r1}/form.html", "is undecided: some of its files couldn't be compared with r1."),
  )
  Fs.denied = [denied]
  result = halfold("{r1} {r2} -p 7 -p 8")
  expect result.exit_code == 3 and result.output.contains(message)
}

test "a worker whose descriptors can't be listed isn't a clean result" {
  deploy_two_releases()
  run_process(web(7), ["{r1}/app.so"])
  run_process(web(8), ["{r1}/app.so"])
  Kernel.hidden.add(7)
  result = halfold("{r1} {r2} -p 7 -p 8")
  expect result.exit_code == 3 and result.output.contains("/proc/7/fd: Permission denied")
}

test "a release that couldn't be compared is shown as one that a conflicting file may fit" {
  deploy_two_releases()
  write("/srv/releases/r3/app.so", "code of r1")
  run_process(web(7), ["{r1}/app.so", "{r2}/form.html"])
  Fs.denied = ["/srv/releases/r3/app.so"]
  conflict = "  r1/app.so fits only r1 and perhaps r3\n  r2/form.html fits only r2\n"
  expect halfold("-r /srv/releases -p 7").output.contains(conflict)
}

test "releases with one name are shown by their paths, and control characters aren't shown" {
  write("/blue/app/a\tb", "blue")
  write("/green/app/a\tb", "green")
  run_process(Process { ..web(7), name: "w\nb" }, ["/blue/app/a\tb", "/green/app/a\tb"])
  lines = halfold("/blue/app /green/app -p 7").output.lines().map(line => Text(line))
  expect lines[1].starts_with("Worker 7 (w�b) is MIXED")
  expect lines[2] == "  /blue/app/a�b fits only /blue/app"
}

test "a wrong command line exits with 2" {
  deploy_two_releases()
  arguments = each("-p 7", "{r1}", "{r1} -p 0", "/srv/typo -p 7", "{r1}/app.so -p 7")
  expect halfold(arguments) == Run { exit_code: 2, output: "" }
}

// What a look says when its only chosen process isn't running.
fn nobody_under(heading: Str) -> Run {
  Run { exit_code: 3, output: "{heading}\n0 workers, 0 mixed.\nNo restart is suggested." }
}

test "each folder in --releases is a release, even a hidden one, and a plain file isn't" {
  for path in ["r2/app.py", "r10/app.py", ".next/app.py", "notes.txt"] {
    write("/srv/releases/{path}", path)
  }

  io.make_folders("/proc")
  expect halfold("--releases /srv/releases --pid 4194303")
    == nobody_under("Releases: .next, r10, r2")
  expect Log.lines == ["halfold: process 4194303 isn't running"]
}

test "a release that's named several times, in several ways, counts once" {
  boot("first")
  deploy_two_releases()
  expect halfold("{r2} {r1}/ {r2}/../r1 --releases /srv/releases --tree 4194303")
    == nobody_under("Releases: r1, r2")
  expect Log.lines == ["halfold: process 4194303 isn't running"]
}

test "a wrong state folder or a wrong way to ask is refused with its reason" {
  boot("first")
  deploy_two_releases()
  write("/state/evidence", "nonsense\n")
  (arguments, reason) = each(
    ("--releases /srv/releases --state /srv/releases/state", "among"),
    ("--releases /srv/releases --state /state", "damaged"),
    ("--ask --state /state --wait 1s", "--pid"),
  )
  expect halfold("{arguments} --pid 4194303") == Run { exit_code: 2, output: "" }
  expect Log.lines.any(line => line.contains(reason))
  expect not io.exists("/srv/releases/state") and io.read_text("/state/evidence") == "nonsense\n"
}

test "--ask goes with only its own options, and they only with it" {
  _ = asked_watch(() => {
    for option in [
      r1,
      "-r /srv/releases",
      "-c /srv/current",
      "-i *.so",
      "-n web",
      "-t 7",
      "--watch",
      "--for 1s",
      "--interval 1s",
    ] {
      expect ask_watch(option) == Run { exit_code: 2, output: "" }
    }

    expect ask_watch("--wait 1s --pid 7") == Run { exit_code: 2, output: "" }
    expect ask_watch().exit_code == 3
  })

  expect halfold("--ask") == Run { exit_code: 2, output: "" }
  expect halfold("-r /srv/releases -p 7 {each("--order", "--wait 1s")}")
    == Run { exit_code: 2, output: "" }
}
