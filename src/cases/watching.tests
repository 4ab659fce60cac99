// What a watch announces and reports, as releases and workers come and go.
import fake_net
import file_details
import io
import sim
import sockets { FakeSignals }
import system { Disks, FakeDisk, FakeEnv, FakeLog, FakeStdout }
import tasks
import unix
import ../image { Image }
import ../kernel { Kernel }
import ../machine {
  FakeKernel, deploy_two_releases, end_process, point_current_at, r1, r2, run_process, web, write,
}
import ../main { Run, pause, watch_while }
import ../workers { Process }

with Fs, Disk, Disks, FileInfo, FileControl = FakeDisk.new(),
  Kernel = FakeKernel {},
  Env = FakeEnv { vars: Map(), arguments: [] },
  Stdout = FakeStdout.new(),
  unix.Process, unix.ProcessControl = unix.FakeProcess.new(),
  Signals = FakeSignals.new(),
  unix.Watch = unix.FakeWatch.new(),
  Log = FakeLog.new(),
  fake_net

test "a watch names a worker once when it becomes mixed, and follows its restart" {
  deploy_two_releases()
  run_process(web(7), ["{r1}/app.so"])
  run = watch_while("--for 1m", () => {
    pause()
    run_process(web(7), ["{r2}/form.html"])
    pause()
    run_process(web(7), ["{r2}/lib.so"])
    pause()
    run_process(Process { ..web(7), started: 2000 }, ["{r2}/app.so", "{r2}/lib.so"])
  })

  output = """
    At:
    No restart is suggested.

    At:
    Worker 7 (web) is MIXED: no single release explains its 2 files.
      r1/app.so fits only r1
      r2/form.html fits only r2
    Restart in this order:
      1. 7 (web): mixed

    At:
    No restart is suggested.

    Releases: r1, r2
    Worker 7 (web) fits r2, by 2 files.
    1 worker, 0 mixed.
    No restart is suggested.
    """
  expect run == Run { exit_code: 0, output }
}

test "a watch follows several workers through a deploy, and reports at a signal" {
  deploy_two_releases()
  file_details.make_symlink("/srv/releases/r2", "/srv/current")
  for pid in 7..=9 { run_process(web(pid), ["{r2}/app.so"]) }
  Signals.after(1m, each(unix.SignalKind.int, unix.SignalKind.term))
  run = watch_while("--watch -c /srv/current", () => {
    pause()
    write("/srv/releases/r3/form.html", "form of r3")
    io.remove("/srv/current")
    file_details.make_symlink("/srv/releases/r3", "/srv/current")
    pause()
    end_process(web(7))
    run_process(web(9), ["/srv/releases/r3/form.html"])
    run_process(web(10), ["/srv/releases/r3/form.html"])
  })

  expect run.exit_code == 1
  expect run.output.contains("1. 7 (web): outdated\n  2. 8 (web): outdated\n  3. 9 (web): outdated")
  expect run.output.ends_with(
    "3 workers, 1 mixed.\nRestart in this order:\n  1. 9 (web): mixed\n  2. 8 (web): outdated"
  )
}

test "a watch takes back its word when the new release gets an identical file late" {
  deploy_two_releases()
  Kernel.is_privileged = each(true, false)
  write("{r1}/late.py", "late")
  point_current_at(r1)
  run_process(web(7), ["{r1}/late.py"])
  run = watch_while("--for 1m -c /srv/current", () => {
    pause()
    if each(true, false) { write("{r2}/late.py", "la") }  // It may be half written.
    point_current_at(r2)
    pause()
    write("{r2}/late.py", "late")
  })

  expect run.output.contains("1. 7 (web): outdated\n\nAt:\nNo restart is suggested.\n\nReleases")
  expect run.output.contains("Worker 7 (web) fits r1, r2, by 1 file.")
}

test "a watch names a worker that an edit to a release has left mixed" {
  deploy_two_releases()
  run_process(web(7), ["{r1}/lib.so", "{r2}/form.html"])
  run = watch_while("--for 1m", () => {
    pause()
    write("{r2}/lib.so", "patched")
  })

  expect run.exit_code == 1 and run.output.contains("At:\nWorker 7 (web) is MIXED")
}

test "removing the old release under a watch doesn't make a worker mixed" {
  deploy_two_releases()
  Kernel.is_privileged = each(true, false)
  point_current_at(r1)
  run_process(web(7), ["{r1}/app.so"])
  path = each("lib.so", "late.so")
  run = watch_while("--for 1m -c /srv/current", () => {
    pause()
    for release in [r1, r2] { write("{release}/late.so", "late") }
    pause()
    point_current_at(r2)
    io.remove("/srv/releases/r1/{path}")
    pause()
    run_process(web(7), ["{r2}/{path}"])
    pause()
    if each(true, false) { io.remove_tree("/srv/releases/r1") }
  })

  expect run.exit_code == 3 and not run.output.contains("MIXED")
  expect run.output.contains("is undecided: some of its files couldn't be compared with r1.")
}

test "a file that the old release never had leaves a worker mixed, even once that release is gone" {
  deploy_two_releases()
  write("{r2}/new.so", "new")
  run_process(web(7), ["{r1}/app.so"])
  run = watch_while("--for 1m", () => {
    pause()
    io.remove("/srv/releases/r1/lib.so")
    run_process(web(7), ["{r2}/new.so"])
    pause()
    io.remove_tree("/srv/releases/r1")
  })

  expect run.exit_code == 1
}

test "a file that's dropped from a release before it becomes current isn't one of its files" {
  deploy_two_releases()
  write("{r1}/old.so", "old")
  point_current_at(r1)
  run_process(web(7), ["{r1}/old.so"])
  run = watch_while("--for 1m -c /srv/current", () => {
    // Some deploys begin with a copy of the last release.
    write("{r2}/old.so", "old")
    pause()
    io.remove("/srv/releases/r2/old.so")
    point_current_at(r2)
    run_process(web(7), ["{r2}/form.html"])
  })

  expect run.exit_code == 1
}

test "a dropped file is forgotten even if a worker reads from the release as it becomes current" {
  deploy_two_releases()
  for release in [r1, r2] { write("{release}/old.so", "old") }
  point_current_at(r1)
  run_process(web(7), ["{r1}/old.so"])
  run = watch_while("--for 3s -c /srv/current", () => {
    // This tries each part of a round of the watch.
    _ = tasks.sleep(2s + 5ms * each(0..30))
    io.remove("/srv/releases/r2/old.so")
    point_current_at(r2)
    Kernel.read_briefly(web(7), "{r2}/form.html")
  })

  expect run.exit_code == 1
}

test "a worker that becomes mixed and ends between two looks is still named" {
  deploy_two_releases()
  run_process(web(7), ["{r1}/app.so"])
  run = watch_while("--for 30s --interval {each("20s", "1h")}", () => {
    pause()
    Kernel.read_briefly(web(7), "{r2}/form.html")
    pause()
    end_process(web(7))
  })

  expect run.output.contains("Worker 7 (web) is MIXED") and run.output.contains("0 workers")
}

type Ending = exits | is_replaced | is_replaced_by_a_reader

test "a mixed worker is announced once, however and whenever its evidence is cleared" {
  sim.set_max_delay(0ms)  // Or the last moment would be after the watch has ended.
  deploy_two_releases()
  run_process(web(7), ["{r1}/app.so"])
  successor = Process { ..web(7), started: 200 }
  ending = each(Ending.all)
  run = watch_while("--for 30s --interval {each("1s", "20s", "1h")}", () => {
    pause()
    Kernel.read_briefly(web(7), "{r2}/form.html")

    // The longest of these leaves the successor's read for the end of the watch.
    _ = tasks.sleep(each(0s, 5s, 24_990ms))
    if ending is :exits { end_process(web(7)) } else { run_process(successor) }
    if ending is :is_replaced_by_a_reader { Kernel.read_briefly(successor, "{r2}/form.html") }
  })

  expect run.output.count("Worker 7 (web) is MIXED") == 1
  expect run.exit_code == if ending is :is_replaced_by_a_reader { 0 } else { 3 }
}

test "a mixed worker is announced before an exec clears its files" {
  deploy_two_releases()
  server = Process { ..web(7), image: Image { is_copy: true } }
  run_process(server, ["{r1}/app.so"])
  run = watch_while("--for 30s --interval {each("1s", "1h")}", () => {
    pause()
    Kernel.read_briefly(server, "{r2}/form.html")
    pause()
    run_process(web(7))
    if each(true, false) { Kernel.read_briefly(web(7), "{r2}/form.html") }
  })

  expect run.output.count("Worker 7 (web) is MIXED") == 1
  expect run.output.contains("1 worker, 0 mixed")
}
