// Asking with --wait.
import fake_net
import sockets { FakeSignals }
import system { Disks, FakeDisk, FakeEnv, FakeLog, FakeStdout }
import tasks
import unix
import ../kernel { Kernel }
import ../machine { FakeKernel, end_process, r1, r2, run_process, web }
import ../main { Run, ask_watch, asked_watch, halfold, pause, start_outdated, timed, with_state }

with Fs, Disk, Disks, FileInfo, FileControl = FakeDisk.new(),
  Kernel = FakeKernel {},
  Env = FakeEnv { vars: Map(), arguments: [] },
  Stdout = FakeStdout.new(),
  unix.Process, unix.ProcessControl = unix.FakeProcess.new(),
  Signals = FakeSignals.new(),
  unix.Watch = unix.FakeWatch.new(),
  Log = FakeLog.new(),
  fake_net

test "a wait that runs out gives the answer as of then" {
  _ = asked_watch(() => {
    expect ask_watch("--wait 0s").exit_code == 3
    start_outdated(web(7))
    outdated = ask_watch().output
    time = timed(() => expect ask_watch("--wait 12s") == Run { exit_code: 4, output: outdated })
    expect 12s <= time < 14s

    _ = tasks.all(
      () => expect ask_watch("--wait 2s --order") == Run { exit_code: 1, output: "7" },
      () => {
        _ = tasks.sleep(1990ms)
        Kernel.read_briefly(web(7), "{r2}/form.html")
      },
    )
  })
}

test "several can wait through a restart, and each is told soon after all is well" {
  output = """
    Releases: r1, r2
    Current: r2
    Worker 8 (web) fits r2, by 1 file.
    1 worker, 0 mixed.
    No restart is suggested.
    """
  _ = asked_watch(() => {
    start_outdated(web(7))
    _ = tasks.all(
      () => tasks.each_index(3, _ => {
        expect 15s
          <= timed(() => expect ask_watch("--wait 40s") == Run { exit_code: 0, output })
          < 17s
      }),
      () => {
        pause()
        end_process(web(7))
        pause()
        run_process(web(8))
        pause()
        Kernel.read_briefly(web(8), "{r2}/app.so")
      },
    )

    expect ask_watch("--order") == Run { exit_code: 0, output: "" }
  })
}

test "a wait fails when its watch stops, even if another takes its place" {
  is_replaced = each(true, false)
  _ = tasks.all(
    () => {
      _ = asked_watch(() => start_outdated(web(7)))
      if is_replaced { _ = halfold("{with_state} --for 5s") }
    },
    () => {
      _ = tasks.sleep(55s + 150ms * each(0..4))
      expect timed(() => expect ask_watch("--wait 1m") == Run { exit_code: 2, output: "" }) < 7s
    },
  )

  expect Log.lines is [line]
    and (line.contains("no watch is using") or line.contains("didn't answer"))
}
