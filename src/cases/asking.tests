// Asking a running watch.
import fake_net
import file_details
import sockets { FakeSignals }
import system { Disks, FakeDisk, FakeEnv, FakeLog, FakeStdout }
import tasks
import unix
import ../kernel { Batch, Kernel }
import ../machine {
  FakeKernel, child_of, end_process, point_current_at, r1, r2, run_process, started_afresh, web,
  write,
}
import ../main { Run, ask_watch, asked_watch, open_new_form, pause, start_outdated, timed }
import ../workers { Process }

with Fs, Disk, Disks, FileInfo, FileControl = FakeDisk.new(),
  Kernel = FakeKernel {},
  Env = FakeEnv { vars: Map(), arguments: [] },
  Stdout = FakeStdout.new(),
  unix.Process, unix.ProcessControl = unix.FakeProcess.new(),
  Signals = FakeSignals.new(),
  unix.Watch = unix.FakeWatch.new(),
  Log = FakeLog.new(),
  fake_net

// With fanotify, the worker closes the file at once. Without, it has to hold it.
fn load(process: Process, path: Str) {
  if Kernel.is_privileged {
    Kernel.read_briefly(process, path)
  } else {
    Kernel.open[process.pid] = [path]
  }
}

test "each answer takes in what came just before its question, and the watch carries on" {
  Kernel.is_privileged = each(true, false)
  mixed = """
    Releases: r1, r2
    Current: r2
    Worker 7 (web) is MIXED: no single release explains its 2 files.
      r1/app.so fits only r1
      r2/form.html fits only r2
    1 worker, 1 mixed.
    Restart in this order:
      1. 7 (web): mixed
    """
  run = asked_watch(() => {
    run_process(web(7))
    load(web(7), "{r1}/app.so")
    fine = ask_watch()
    expect fine.exit_code == 0 and fine.output.contains("Worker 7 (web) fits r1, by 1 file.\n1 w")

    point_current_at(r2)
    outdated = ask_watch()
    expect outdated.exit_code == 0 and outdated.output.contains("Current: r2\n")
    expect outdated.output.ends_with("1. 7 (web): outdated")

    load(web(7), "{r2}/form.html")
    expect ask_watch() == Run { exit_code: 1, output: mixed }
  })

  expect run.exit_code == 1 and run.output.ends_with("\n\n{mixed}")
  expect run.output.count("At:\nWorker 7 (web) is MIXED") == 1
}

test "an answer goes by what the releases hold and link to at the question" {
  for number in 0..200 { write("{r1}/{number}.py", "") }  // These slow the watch's own listing.
  write("{r1}/vendor/lib.py", "lib")
  _ = asked_watch(() => {
    run_process(web(7), ["{r2}/app.so", "{r1}/vendor/lib.py"])
    expect ask_watch().exit_code == 1
    if each(true, false) {
      file_details.make_symlink("../r1/vendor", "/srv/releases/r2/linked")
    } else {
      write("{r2}/vendor/lib.py", "lib")
    }

    expect ask_watch().exit_code == 0
  })
}

test "an answer waits for a read to be confirmed, which is quick if the file is still open" {
  is_held = each(true, false)
  _ = asked_watch(() => {
    start_outdated(web(7))
    _ = tasks.sleep(250ms * each(0..4))
    open_new_form()
    if is_held { Kernel.open[7] = ["{r2}/form.html"] }
    expect timed(() => expect ask_watch().exit_code == 1) < if is_held { 1s } else { 5s }
  })
}

test "opens that keep coming after a question don't put off its answer" {
  for number in 0..40 { write("{r2}/{number}.log", "") }
  is_written = each(true, false)
  _ = asked_watch(() => {
    start_outdated(web(7))
    _ = tasks.all(
      () => {
        _ = tasks.sleep(1s)
        expect timed(() => expect ask_watch().exit_code != 2) < 5s
      },
      () => {
        for number in 0..40 {
          log = "{r2}/{if is_written { number % 2 } else { number }}.log"
          Kernel.queue.push_back(machine.open_without_closing(web(7), log))
          _ = tasks.sleep(400ms)
          if is_written {
            Kernel.queue.push_back(Batch {
              written: [machine.id_of("{r2}/{(number + 1) % 2}.log")],
            })
          }
        }
      },
    )
  })
}

test "asking doesn't take a writer that's slow to close its file for a reader" {
  run = asked_watch(() => {
    start_outdated(web(7))
    open_new_form()
    _ = tasks.all(
      () => expect ask_watch().exit_code == 0,
      () => {
        while Kernel.written_files.calls.is_empty() { _ = tasks.sleep(10ms) }
        _ = tasks.sleep(700ms)
        Kernel.queue.push_back(Batch { written: [machine.id_of("{r2}/form.html")] })
      },
    )
  })

  expect not run.output.contains("MIXED")
}

test "a mixed worker that ends just before a question is announced, and isn't in the answer" {
  run = asked_watch(() => {
    run_process(web(8), ["{r1}/app.so"])
    start_outdated(web(7))
    if each(true, false) { Kernel.read_briefly(web(7), "{r2}/form.html") } else { open_new_form() }
    _ = tasks.sleep(1s)
    end_process(web(7))
    answer = ask_watch()
    expect answer.exit_code == 0 and answer.output.contains("1 worker, 0 mixed")
  })

  expect run.output.count("Worker 7 (web) is MIXED") == 1
}

test "asking doesn't give a child a file that its parent opened long after the fork" {
  master = started_afresh(web(7), 1)
  is_doubted = each(true, false)
  run = asked_watch(() => {
    start_outdated(master)
    run_process(child_of(master, 8))
    pause()

    // This tries each part of the round that answers.
    _ = tasks.all(
      () => {
        _ = tasks.sleep(10ms)
        expect ask_watch().exit_code != 2
      },
      () => {
        _ = tasks.sleep(8ms * each(0..20))
        Kernel.queue.push_back(machine.open_without_closing(master, "{r2}/form.html"))
        Kernel.open[7] = ["{r2}/form.html"]
        if is_doubted { Kernel.queue.push_back(Batch { has_gap: true }) }
      },
    )

    expect ask_watch().output.contains("Worker 7 (web) is MIXED")
  })

  expect run.output.contains("Worker 8 (web) fits r1, by 1 file.")
}

test "a doubted open counts in the answer, though it's closed just as the watch looks" {
  _ = asked_watch(() => {
    start_outdated(web(7))
    open_new_form()
    Kernel.queue.push_back(Batch { has_gap: true })
    pause()

    // The close is queued after the watch has caught up, and the file is gone by its look.
    Kernel.after_next_look = machine.close_last(web(7), "{r2}/form.html")
    expect ask_watch().exit_code == 1
  })
}

// Master 7 forks 9 and then 8, which becomes mixed. 20 isn't a worker.
fn start_family() {
  master = started_afresh(web(7), 1)
  start_outdated(master)
  run_process(child_of(master, 9))
  younger = child_of(master, 8)
  run_process(younger)
  run_process(Process { ..web(20), name: "other" }, ["{r1}/app.so"])
  Kernel.read_briefly(younger, "{r2}/form.html")
}

test "an answer can be cut down to some workers, or to the numbers of the restart order" {
  output = """
    Releases: r1, r2
    Current: r2
    Worker 9 (web) fits r1, by 1 file.
      It's outdated, so the next file that it loads could make it mixed.
    1 worker, 0 mixed.
    Restart in this order:
      1. 7 (web): outdated, and a mixed worker descends from it
      2. 9 (web): outdated
    """
  _ = asked_watch(() => {
    expect ask_watch("--order") == Run { exit_code: 3, output: "" }
    start_family()
    expect ask_watch("--order") == Run { exit_code: 1, output: "7\n8\n9" }
    expect ask_watch("--pid 9") == Run { exit_code: 0, output }
    expect ask_watch("--pid 9 --pid 9") == Run { exit_code: 0, output }
    expect ask_watch("--pid 8 --order") == Run { exit_code: 1, output: "7\n8" }
    expect ask_watch("--pid 7 --order") == Run { exit_code: 0, output: "7" }
    expect ask_watch("--pid 9 --pid 8 --order") == Run { exit_code: 1, output: "7\n8\n9" }
  })

  expect Log.lines.is_empty()
}

test "asking about a process that isn't a worker gets a warning, and doesn't make it one" {
  stranger = each(20, 21)
  _ = asked_watch(() => {
    start_family()
    answer = ask_watch("--pid 9 --pid {stranger} --pid {stranger}")
    expect answer.exit_code == 3 and answer.output.contains("1 worker, 0 mixed.")
    expect Log.lines == ["halfold: process {stranger} isn't a worker"]
    expect ask_watch("--pid 8 --pid {stranger}").exit_code == 1
    expect ask_watch("--pid {stranger} --order") == Run { exit_code: 3, output: "" }
    expect ask_watch().output.contains("3 workers, 1 mixed.")
  })
}

test "without a watch there's no answer, and nothing is created" {
  if each(true, false) {
    run = asked_watch(() => run_process(web(7), ["{r1}/app.so", "{r2}/form.html"]))
    expect run.exit_code == 1
  }

  changes = Fs.changes_tried
  expect ask_watch() == Run { exit_code: 2, output: "" }
  expect Log.lines == ["halfold: no watch is using /state"] and Fs.changes_tried == changes
}
