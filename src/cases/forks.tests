// What forks and execs do to the evidence between runs. watch.tests has them under a watch.
import fake_net
import sim
import sockets { FakeSignals }
import system { Disks, FakeDisk, FakeEnv, FakeLog, FakeStdout }
import unix
import ../image { Addresses }
import ../kernel { Kernel }
import ../machine {
  FakeKernel, boot, child_of, deploy_two_releases, end_process, point_current_at, r1, r2,
  run_process, started_afresh, web, write,
}
import ../main { halfold, pause, with_state }
import ../workers { Process }

with Fs, Disk, Disks, FileInfo, FileControl = FakeDisk.new(),
  Kernel = FakeKernel {},
  Env = FakeEnv { vars: Map(), arguments: [] },
  Stdout = FakeStdout.new(),
  unix.Process, unix.ProcessControl = unix.FakeProcess.new(),
  Signals = FakeSignals.new(),
  unix.Watch = unix.FakeWatch.new(),
  Log = FakeLog.new(),
  fake_net

test "a worker that ran exec between runs isn't announced, and stays a worker under any name" {
  boot("first")
  deploy_two_releases()
  run_process(started_afresh(web(7), 1), ["{r1}/app.so", "{r2}/form.html"])
  expect halfold(with_state).exit_code == 1
  run_process(Process { ..started_afresh(web(7), 2), name: "other" }, ["{r2}/app.so"])
  output = halfold("{with_state} --for 1s").output
  expect not output.contains("MIXED") and output.contains("Worker 7 (other) fits r2, by 1 file.")
}

// Saves the evidence that worker 7 used r1's code, and has it let go of the file.
fn saved_master() -> Process {
  boot("first")
  deploy_two_releases()
  master = started_afresh(web(7), 1)
  run_process(master, ["{r1}/app.so"])
  _ = halfold(with_state)
  run_process(master)
  master
}

test "a child has the bytes that its parent loaded, though the file has been edited since" {
  master = saved_master()
  write("{r1}/app.so", "code of r2")
  run_process(child_of(master, 8), ["{r2}/form.html"])
  expect halfold(with_state).output.contains("Worker 8 (web) is MIXED")
}

test "a child that's chosen late has what its parent had at the fork, even after an exec" {
  master = saved_master()
  child = child_of(master, 8)
  run_process(Process { ..child, name: "idle" })
  pause()
  run_process(master, ["{r2}/form.html"])
  _ = halfold(with_state)
  if each(true, false) { run_process(started_afresh(master, 2), ["{r2}/app.so"]) }
  for _ in 0..3 {
    pause()
    _ = halfold(with_state)
  }

  run_process(child)
  expect halfold(with_state).output.contains("Worker 8 (web) fits r1, by 1 file.")
}

type Stranger = has_run_exec | was_adopted | has_no_parent | has_a_new_parent_with_the_number

test "a process that the master didn't leave a copy of inherits nothing" {
  master = saved_master()
  pause()
  successor = Process { ..master, started: Kernel.ticks(), name: each("web", "other") }
  var child = child_of(master, 8)
  match each(Stranger.all) {
    :has_run_exec => child.image.is_copy = false
    :was_adopted => child.image.addresses = Addresses { code: 4096, stack: 2 }
    :has_no_parent => child.parent = none
    :has_a_new_parent_with_the_number => run_process(successor)
  }

  run_process(child, ["{r2}/form.html"])
  expect halfold(with_state).output.contains("Worker 8 (web) fits r2, by 1 file.")
}

test "a first look passes nothing on, even to a child that was forked in that very tick" {
  sim.set_max_delay(0ms)
  boot("first")
  deploy_two_releases()
  master = started_afresh(web(7), 1)
  run_process(master, ["{r1}/app.so"])
  run_process(child_of(master, each(6, 8)), ["{r2}/form.html"])
  expect halfold("-r /srv/releases -n web {each("", "--state /state", "--for 3s")}").exit_code == 0
}

test "a child learns the bytes of a file that couldn't be read when it inherited it" {
  boot("first")
  deploy_two_releases()
  master = started_afresh(web(7), 1)
  run_process(master, ["{r1}/lib.so"])
  Fs.denied = ["{r1}/lib.so"]
  _ = halfold(with_state)
  run_process(child_of(master, 8))
  _ = halfold(with_state)
  Fs.denied = []
  pause()
  expect halfold(with_state).output.contains("Worker 8 (web) fits r1, r2, by 1 file.")
}

test "a master goes before its mixed grandchild, even when the process between them has ended" {
  master = saved_master()
  point_current_at(r2)
  child = child_of(master, 8)
  grandchild = child_of(child, 9)
  for process in [child, grandchild] { run_process(process) }
  _ = halfold(with_state)

  end_process(child)
  run_process(Process { ..grandchild, parent: none }, ["{r2}/form.html"])
  order = "1. 7 (web): outdated, and a mixed worker descends from it\n  2. 9 (web): mixed"
  expect halfold("{with_state} -c /srv/current").output.ends_with(order)
}
