// Short and full lists of conflicting files.
import fake_net
import io
import sim
import sockets { FakeSignals }
import system { Disks, FakeDisk, FakeEnv, FakeLog, FakeStdout }
import tasks
import unix
import ../kernel { Kernel }
import ../machine { FakeKernel, boot, deploy_two_releases, point_current_at, r1, r2, write }
import ../main { Run, ask_watch, halfold, hold, pause, watch_while, with_state }

with Fs, Disk, Disks, FileInfo, FileControl = FakeDisk.new(),
  Kernel = FakeKernel {},
  Env = FakeEnv { vars: Map(), arguments: [] },
  Stdout = FakeStdout.new(),
  unix.Process, unix.ProcessControl = unix.FakeProcess.new(),
  Signals = FakeSignals.new(),
  unix.Watch = unix.FakeWatch.new(),
  Log = FakeLog.new(),
  fake_net

// r1 and r2 differ in a.py to h.py, and not in same.txt. The link is at r2.
fn deploy_letters() {
  boot("first")
  for release in [r1, r2] {
    for letter in "abcdefgh".chars { write("{release}/{letter}.py", release) }
    write("{release}/same.txt", "same")
  }

  point_current_at(r2)
}

fn letters_in(release: Str, letters: Str) -> List<Text> {
  letters.char_list().map(letter => "{release}/{letter}.py")
}

fn hold_nine_files() {
  deploy_letters()
  hold(4312, letters_in(r2, "cdefgh") + letters_in(r1, "ab") + ["{r1}/same.txt"])
}

const first_five = "  r1/a.py fits only r1\n  r1/b.py fits only r1\n"
  + "  r2/c.py fits only r2\n  r2/d.py fits only r2\n  r2/e.py fits only r2\n"

// What's said of the worker that holds those nine files, with or without --all-files.
fn nine_files_described(option: Str) -> Text {
  rest = if option.is_empty() {
    "  and 3 more (see --all-files)\n"
  } else {
    "  r2/f.py fits only r2\n  r2/g.py fits only r2\n  r2/h.py fits only r2\n"
  }

  "Worker 4312 (web) is MIXED: no single release explains its 9 files.\n{first_five}{rest}"
}

fn nine_files_report(option: Str) -> Run {
  output = "Releases: r1, r2\nCurrent: r2\n{nine_files_described(option)}"
    + "1 worker, 1 mixed.\nRestart in this order:\n  1. 4312 (web): mixed"
  Run { exit_code: 1, output }
}

test "a long list is cut to five files and a count, unless all are asked for" {
  hold_nine_files()
  option = each("", "--all-files")
  expect halfold("-r /srv/releases -c /srv/current -n web {option}") == nine_files_report(option)
}

test "a list of five has no count, and a list of six has" {
  deploy_letters()
  hold(7, letters_in(r1, "ab") + letters_in(r2, "cde"))
  hold(8, letters_in(r1, "ab") + letters_in(r2, "cdef"))
  output = halfold("-r /srv/releases -n web").output
  expect output.contains("its 5 files.\n{first_five}Worker 8 ")
  expect output.contains("its 6 files.\n{first_five}  and 1 more (see --all-files)\n2 workers")
}

test "the count of the rest has commas" {
  deploy_letters()
  paths = List.filled_by(1204, number => "t/{number.zero_pad(4)}")
  for release in [r1, r2] {
    for path in paths { write("{release}/{path}", release) }
  }

  hold(7, paths.map(path => "{r2}/{path}") + ["{r1}/h.py"])
  lines = """
    Worker 7 (web) is MIXED: no single release explains its 1,205 files.
      r1/h.py fits only r1
      r2/t/0000 fits only r2
      r2/t/0001 fits only r2
      r2/t/0002 fits only r2
      r2/t/0003 fits only r2
      and 1,200 more (see --all-files)
    1 worker, 1 mixed.
    """
  expect halfold("-r /srv/releases -n web").output.contains(lines)
}

test "a short list shows both sides of the conflict, though the first five are all from one" {
  deploy_letters()
  hold(7, letters_in(r1, "abcdef") + letters_in(r2, "gh"))
  lines = """
    its 8 files.
      r1/a.py fits only r1
      r1/b.py fits only r1
      r1/c.py fits only r1
      r1/d.py fits only r1
      r2/g.py fits only r2
      and 3 more (see --all-files)
    """
  expect halfold("-r /srv/releases -n web").output.contains(lines)
}

test "a short list rules out a third release, and a removed one only if the worker used it" {
  hold_nine_files()

  // r3 has the first five of worker 4312's files, and differs only in h.py.
  r3 = "/srv/releases/r3"
  for letter in "abcdefg".chars {
    write("{r3}/{letter}.py", if letter <= 'b' { r1 } else { r2 })
  }

  write("{r3}/same.txt", "same")
  hold(4313, Kernel.open[4312] + ["{r3}/same.txt"])
  expect halfold(with_state).output.count("r2/d.py fits only r2, r3\n  r2/h.py fits only r2\n") == 2

  io.remove_tree("/srv/releases/r3")
  output = halfold(with_state).output
  expect output.contains(nine_files_described(""))
  expect output.contains("r2/h.py fits only r2\n  and 3 more (see --all-files)\n2 workers")
}

test "a watch announces and reports the lists that it was started for" {
  hold_nine_files()
  option = each("", "--all-files")
  run = watch_while("-c /srv/current --for 3s {option}", () => {})
  expect run.output.starts_with("At:\n{nine_files_described(option)}Restart in this order:")
  expect run.exit_code == 1 and run.output.ends_with("\n\n{nine_files_report(option).output}")
}

test "each asker chooses its own lists, whichever way the watch was started" {
  hold_nine_files()
  run = watch_while("-c /srv/current --state /state --for 20s {each("", "--all-files")}", () => {
    pause()
    for others in ["", "--pid 4312", "--wait 0s"] {
      _ = tasks.all(
        () => expect ask_watch(others) == nine_files_report(""),
        () => expect ask_watch("{others} --all-files") == nine_files_report("--all-files"),
      )
    }

    expect ask_watch("--order --all-files") == Run { exit_code: 1, output: "4312" }
  })

  expect run.exit_code == 1
}

test "an ask for all files needs a watch like any other" {
  expect ask_watch("{each("", "--order")} --all-files") == Run { exit_code: 2, output: "" }
  expect Log.lines == ["halfold: no watch is using /state"]
}

test "the saved evidence is the same with --all-files and without" {
  hold_nine_files()
  sim.set_max_delay(0ms)  // The evidence is dated.
  for (folder, option) in [("/short", ""), ("/full", "--all-files")] {
    expect halfold("-r /srv/releases -n web --state {folder} {option}").exit_code == 1
  }

  expect io.read("/short/evidence") == io.read("/full/evidence")
}

test "--all-files needs the other options as usual" {
  boot("first")
  deploy_two_releases()
  output = "Releases: r1, r2\n0 workers, 0 mixed.\nNo restart is suggested."
  expect halfold("-r /srv/releases --pid 4194303 --all-files") == Run { exit_code: 3, output }
  expect Log.lines == ["halfold: process 4194303 isn't running"]
  expect halfold("--all-files --pid 4194303") == Run { exit_code: 2, output: "" }
  expect Log.lines[1].contains("releases")
}
