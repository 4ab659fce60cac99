// Keeping the evidence in a state folder.
import fake_net
import file_details
import io
import sha256
import sockets { FakeSignals }
import system { Disks, FakeDisk, FakeEnv, FakeLog, FakeStdout }
import tasks
import unix
import ../kernel { Kernel }
import ../machine {
  FakeKernel, boot, deploy_two_releases, end_process, point_current_at, r1, r2, run_process, web,
  write,
}
import ../main { Run, halfold, pause, watch_while, with_state }
import ../workers { Process }

with Fs, Disk, Disks, FileInfo, FileControl = FakeDisk.new(),
  Kernel = FakeKernel {},
  Env = FakeEnv { vars: Map(), arguments: [] },
  Stdout = FakeStdout.new(),
  unix.Process, unix.ProcessControl = unix.FakeProcess.new(),
  Signals = FakeSignals.new(),
  unix.Watch = unix.FakeWatch.new(),
  Log = FakeLog.new(),
  fake_net

// Saves the evidence that worker 7 used r1's code, and then has it use r2's form.
fn save_old_half() {
  boot("first")
  deploy_two_releases()
  run_process(web(7), ["{r1}/app.so"])
  expect halfold(with_state).exit_code == 0
  run_process(web(7), ["{r2}/form.html"])
}

test "evidence adds up over runs, and a later run may ignore some of it" {
  save_old_half()
  expect halfold(with_state).exit_code == 1
  expect halfold("{with_state} --ignore *.so").output.contains("fits r2, by 1 file.")
  expect halfold(with_state).exit_code == 1
}

test "saved evidence is cleared when the number is reused, or after a reboot" {
  save_old_half()
  if each(true, false) {
    run_process(Process { ..web(7), started: 101 }, ["{r2}/form.html"])
  } else {
    boot("second")
  }

  expect halfold(with_state).output.contains("fits r2, by 1 file.")
}

test "a file that's removed from the old release between runs doesn't make a worker mixed" {
  save_old_half()
  io.remove("/srv/releases/r1/lib.so")
  run_process(web(7), ["{r2}/lib.so"])
  expect halfold(with_state).exit_code == 3
}

test "a watch that ends before its first look still knows a removed file of an unused release" {
  boot("first")
  deploy_two_releases()
  run_process(web(7), ["{r1}/lib.so"])
  _ = halfold(with_state)
  io.remove("/srv/releases/r2/lib.so")
  expect halfold("{with_state} {each("", "--for 1us", "--for 1s")}").output.contains("fits r1, r2,")
}

test "a release that couldn't be entered for a while isn't taken to have had a file" {
  boot("first")
  deploy_two_releases()
  write("{r1}/old.so", "old")
  run_process(web(7), ["{r1}/old.so", "{r2}/form.html"])
  Fs.denied = ["{r2}/old.so"]
  expect halfold(with_state).exit_code == 3
  Fs.denied = []
  expect halfold(with_state).exit_code == 1
}

test "a passing error on any file leaves no trace in a later report" {
  boot("first")
  deploy_two_releases()
  write("{r1}/old.so", "old")
  names = ["app.so", "form.html", "lib.so", "old.so"]
  run_process(web(7), ["{r1}/{names[each(0..4)]}", "{r2}/{names[each(0..3)]}"])
  Fs.denied = ["{if each(true, false) { r1 } else { r2 }}/{names[each(0..4)]}"]
  _ = halfold(with_state)
  Fs.denied = []
  expect halfold(with_state) == halfold("-r /srv/releases -n web")
}

test "a file that's dropped from the next release between runs isn't one of its files" {
  boot("first")
  deploy_two_releases()
  for release in [r1, r2] { write("{release}/old.so", "old") }
  point_current_at(r1)
  run_process(web(7), ["{r1}/old.so"])
  expect halfold("{with_state} -c /srv/current").exit_code == 0
  io.remove("/srv/releases/r2/old.so")
  point_current_at(r2)
  run_process(web(7), ["{r2}/form.html"])
  expect halfold("{with_state} -c /srv/current").exit_code == 1
}

test "a file that was edited while nobody used it isn't remembered by its old bytes" {
  boot("first")
  deploy_two_releases()
  run_process(web(8), ["{r1}/form.html"])
  _ = halfold(with_state)
  end_process(web(8))
  write("{r1}/form.html", "form of r2")
  run_process(web(7), ["{r1}/app.so"])
  _ = halfold(with_state)
  io.remove_tree("/srv/releases/r1")
  run_process(web(7), ["{r2}/form.html"])
  expect halfold(with_state).output.contains("Worker 7 (web) fits r1, by 2 files.")
}

test "a worker that ended between runs isn't announced" {
  save_old_half()
  expect halfold(with_state).exit_code == 1
  end_process(web(7))
  expect not halfold("{with_state} --for 1s").output.contains("MIXED")
}

test "a state folder in a release, or among them, is refused before anything is written" {
  boot("first")
  deploy_two_releases()
  point_current_at(r2)
  run_process(web(7), ["{r1}/app.so"])
  arguments = each(
    "{r1} {r2} --state {r1}",
    "{r1} {r2} --state {r2}/var/state",
    "{r1} -c /srv/current --state {r2}/state",
    "-r /srv/releases --state /srv/current/state",
    "-r /srv/releases --state /srv/releases/state",
    "-r /srv/releases --state /srv/releases/r1/new/../../../state",
  )
  changes = Fs.changes_tried
  expect halfold("{arguments} -p 7") == Run { exit_code: 2, output: "" }
  expect Fs.changes_tried == changes
}

test "a state folder may be above the releases, or be linked to from one" {
  save_old_half()
  file_details.make_symlink("/state", "/srv/releases/r1/shared")
  expect halfold("{r1} {r2} -p 7 --state {r1}/shared").exit_code == 1
  expect halfold("-r /srv/releases -p 7 --state /srv").exit_code == 0
}

test "a watch doesn't save once the state folder has become part of a release" {
  boot("first")
  deploy_two_releases()
  point_current_at(r1)
  run = watch_while("-c /srv/current --state /next/state --for 3m", () => {
    pause()
    point_current_at("/next")
  })

  expect run.exit_code == 2 and io.list_names("/next/state").is_empty()
}

test "a run without --state changes nothing on the disk" {
  deploy_two_releases()
  point_current_at(r2)
  run_process(web(7), ["{r1}/app.so", "{r2}/form.html"])
  changes = Fs.changes_tried
  expect halfold("-r /srv/releases -c /srv/current -p 7 {each("", "--for 2m")}").exit_code == 1
  expect Fs.changes_tried == changes
}

test "evidence is saved even if the report can't be printed" {
  save_old_half()
  Stdout.write_unbuffered.answer_next(:failed(:closed))
  expect halfold("{with_state} {each("", "--for 10s")}").exit_code == 2
  run_process(web(7))
  expect halfold(with_state).exit_code == 1
}

test "a watch that stops at an error saves what it has seen" {
  save_old_half()
  run = watch_while("--state /state --for 30s", () => {
    pause()
    Fs.denied = ["/srv/releases"]
  })

  expect run.exit_code == 2
  Fs.denied = []
  run_process(web(7))
  expect halfold(with_state).exit_code == 1
}

test "damaged evidence is reported and left alone" {
  save_old_half()
  write("/state/evidence", "nonsense")
  expect halfold(with_state).exit_code == 2 and io.read_text("/state/evidence") == "nonsense"
}

test "a damaged digest in the evidence doesn't make a worker mixed" {
  boot("first")
  deploy_two_releases()
  run_process(web(7), ["{r1}/lib.so", "{r2}/form.html"])
  expect halfold(with_state).exit_code == 0
  var saved = io.read("/state/evidence")
  saved[saved.find_bytes(sha256.sha256("library")) else panic("it's saved")] ^= 1
  io.save("/state/evidence", saved)
  expect halfold(with_state).exit_code == 2
}

test "a power cut during a save leaves the earlier evidence or the new" {
  save_old_half()
  Disk.power_loss_after = each(0..10)
  _ = halfold(with_state)
  Disk.restart(each(0..5))
  expect halfold(with_state).exit_code == 1
}

test "a watch keeps other runs out, and saves as it goes, even after a full disk" {
  save_old_half()
  before = io.read("/state/evidence")
  Fs.free_bytes = 0
  run = watch_while("--state /state --for 3m", () => {
    _ = tasks.sleep(90s)
    expect halfold(with_state).exit_code == 2 and io.read("/state/evidence") == before
    Fs.free_bytes = 1_000_000
    _ = tasks.sleep(1m)
    expect io.read("/state/evidence") != before
  })

  expect run.exit_code == 1
}

test "a watch that seldom looks still saves after a minute" {
  save_old_half()
  Kernel.is_privileged = false
  before = io.read("/state/evidence")
  _ = watch_while("--state /state --for 3m --interval 1h", () => {
    _ = tasks.sleep(70s)
    expect io.read("/state/evidence") != before
  })
}
