// Which opens and closes a watch takes for reads.
import fake_net
import io
import sim
import sockets { FakeSignals }
import system { Disks, FakeDisk, FakeEnv, FakeLog, FakeStdout }
import tasks
import unix
import ../kernel { Batch, Kernel }
import ../machine { FakeKernel, deploy_two_releases, r1, r2, run_process, web, write }
import ../main { open_new_form, pause, watch_while }
import ../workers { Process }

with Fs, Disk, Disks, FileInfo, FileControl = FakeDisk.new(),
  Kernel = FakeKernel {},
  Env = FakeEnv { vars: Map(), arguments: [] },
  Stdout = FakeStdout.new(),
  unix.Process, unix.ProcessControl = unix.FakeProcess.new(),
  Signals = FakeSignals.new(),
  unix.Watch = unix.FakeWatch.new(),
  Log = FakeLog.new(),
  fake_net

test "a watch hears of brief reads, even by a new worker or at the last moment" {
  deploy_two_releases()
  run_process(Process { pid: 1, started: 0, name: "init" })
  last_moment = Clock.monotonic() + 9990ms
  run = watch_while("--for 10s --interval 1h", () => {
    pause()
    backup = Process { ..web(8), name: "backup" }
    for process in [web(7), backup] {
      run_process(process)
      Kernel.read_briefly(process, "{r1}/app.so")
    }

    _ = tasks.sleep(last_moment - Clock.monotonic())
    for process in [web(7), backup] { Kernel.read_briefly(process, "{r2}/form.html") }
  })

  expect run.exit_code == 1 and run.output.contains("1 worker, 1 mixed")
}

test "a read counts though another process closes the file, even at the last moment" {
  sim.set_max_delay(0ms)  // Or the last moment would be after the watch has ended.
  deploy_two_releases()
  run_process(web(7), ["{r1}/app.so"])
  run = watch_while("--for 10s --interval {each("1s", "1h")}", () => {
    _ = tasks.sleep(each(1s, 8s, 9s, 9990ms))
    open_new_form()
  })

  expect run.exit_code == 1
}

test "such a read is announced in a few seconds, and not only when the watch ends" {
  deploy_two_releases()
  run_process(web(7), ["{r1}/app.so"])
  _ = watch_while("--for 30s", () => {
    pause()
    open_new_form()
    _ = tasks.sleep(6s)
    expect Stdout.out.utf8_lossy().contains("Worker 7 (web) is MIXED")
  })
}

test "such a read is confirmed though the worker keeps opening the file" {
  deploy_two_releases()
  run_process(web(7), ["{r1}/app.so"])
  _ = watch_while("--for 30s", () => {
    pause()
    for _ in 0..12 {
      open_new_form()
      _ = tasks.sleep(500ms)
    }

    expect Stdout.out.utf8_lossy().contains("Worker 7 (web) is MIXED")
  })
}

type Writer =
  | holds_it
  | holds_it_in_a_thread
  | is_hidden
  | hands_it_over
  | closes_it
  | is_heard_closing_first
  | is_slow_to_close
  | closes_it_unheard
  | moves_it_away

test "an open that may have been for writing doesn't count" {
  sim.set_max_delay(0ms)
  deploy_two_releases()
  for process in [web(7), Process { ..web(8), name: "helper" }] { run_process(process) }
  form = machine.id_of("{r2}/form.html")
  close = Batch { written: [form], is_last: true }
  writer = each(Writer.all)
  run = watch_while("--for 10s", () => {
    _ = tasks.sleep(each(1s, 1500ms, 9990ms))
    if writer is :is_heard_closing_first { Kernel.queue.push_back(close) }
    open_new_form()
    match writer {
      :holds_it => Kernel.written[7] = [form]
      :holds_it_in_a_thread => {
        machine.run_thread(web(7), 9, ["/bin/web"])
        Kernel.written[9] = [form]
      }
      :is_hidden => Kernel.hidden.add(7)
      :hands_it_over => Kernel.written[8] = [form]
      :closes_it => Kernel.queue.push_back(close)
      :is_heard_closing_first => {}
      :is_slow_to_close => {
        while Kernel.written_files.calls.is_empty() { _ = tasks.sleep(10ms) }
        _ = tasks.sleep(50ms)
        Kernel.queue.push_back(close)
      }
      :closes_it_unheard => Kernel.queue.push_back(Batch { has_gap: true })
      :moves_it_away => io.rename("/srv/releases/r2/form.html", "/srv/form.html")
    }
  })

  expect run.exit_code == 3 and not run.output.contains("1 file")
}

type Worker = first | second

// A worker opens a file, and in time some worker is the last to close it.
data Turn { opener: Worker, closer: Worker, is_for_writing: Bool, held: Hold, upset: Upset? }

type Hold = instant | moment | while_looked_at

// These leave a watch in doubt whether an open was for reading, until its own process closes it.
type Upset = another_writes | another_has_written | events_are_lost

type Turns = List<Turn> where it.size <= 6

fn Turn.play(self, path: Str) {
  // A lost event may have been a writer's close of any file, so earlier reads are confirmed first.
  if @upset == :events_are_lost { _ = tasks.sleep(4s) }
  opener = web(7 + Int(@opener))
  file = machine.id_of(path)
  Kernel.queue.push_back(machine.open_without_closing(opener, path))
  if @is_for_writing {
    Kernel.written[opener.pid] = [file]
  } else {
    Kernel.open[opener.pid] = [path]
  }

  if @closer == @opener and @upset is some(upset) {
    match upset {
      :another_writes => Kernel.written[20] = [file]
      :another_has_written => Kernel.queue.push_back(Batch { written: [file] })
      :events_are_lost => Kernel.queue.push_back(Batch { has_gap: true })
    }
  }

  match @held {
    :instant => {}
    :moment => _ = tasks.sleep(300ms)
    :while_looked_at => _ = tasks.sleep(4s)
  }

  Kernel.open.clear()
  Kernel.written.clear()
  Kernel.queue.push_back(
    if @is_for_writing {
      Batch { written: [file] }
    } else {
      machine.close_last(web(7 + Int(@closer)), path)
    }
  )
}

test "a worker has just the files that it opened for reading, whoever closes them" (
  turns: Turns,
  is_looked_at: Bool,
) {
  set_time_limit(120s)
  for number in 0..=turns.size { write("{r1}/{number}.py", "") }
  for process in [web(7), web(8), Process { ..web(20), name: "deploy" }] { run_process(process) }
  total = 3
    + turns.size
    + 4 * turns.count(turn => turn.held is :while_looked_at)
    + 4 * turns.count(turn => turn.upset == :events_are_lost)
  run = watch_while("--for {total}s --interval {if is_looked_at { "1s" } else { "1h" }}", () => {
    _ = tasks.sleep(1s)
    for number, turn in turns { turn.play("{r1}/{number}.py") }
  })

  for worker in Worker.all {
    count = turns.count(turn => turn.opener == worker and not turn.is_for_writing)
    verdict = if count == 0 { "hasn't" } else { "fits r1, by {count} file" }
    expect run.output.contains("Worker {7 + Int(worker)} (web) {verdict}")
  }
}

test "an open that's settled late doesn't touch a new worker with the same number" {
  deploy_two_releases()
  run_process(web(7), ["{r1}/app.so"])
  successor = Process { ..web(7), started: 200 }
  run = watch_while("--for 20s", () => {
    pause()
    open_new_form()
    _ = tasks.sleep(500ms * each(0..8))
    run_process(successor)
    Kernel.read_briefly(successor, "{r1}/app.so")
  })

  expect run.exit_code == 0 and run.output.contains("fits r1, by 1 file.")
}

test "a watch soon hears of reads in a new release, however many old ones are kept" {
  sim.set_max_delay(0ms)  // This is about the waiting, and not the time that listing takes.
  deploy_two_releases()
  for number in 0..each(0, 10, 50) { write("/srv/releases/old{number}/app.so", "old") }
  run_process(web(7), ["{r1}/app.so"])
  run = watch_while("--for 4s", () => {
    _ = tasks.sleep(2s + 70ms * each(0..3))
    write("/srv/releases/r3/form.html", "form of r3")
    _ = tasks.sleep(150ms)
    Kernel.read_briefly(web(7), "/srv/releases/r3/form.html")
  })

  expect run.exit_code == 1
}

test "without the privilege to listen, a watch says so and still looks" {
  deploy_two_releases()
  Kernel.is_privileged = false
  run_process(web(7), ["{r1}/app.so"])
  run = watch_while("--for 10s", () => {
    pause()
    run_process(web(7), ["{r2}/form.html"])
  })

  expect run.exit_code == 1
  expect Log.lines is [warning] and warning.contains("Operation not permitted")
}
