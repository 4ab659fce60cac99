// A watch misses nothing while long work keeps it busy.
import fake_net
import io
import sim
import sockets { FakeSignals }
import system { Disks, FakeDisk, FakeEnv, FakeLog, FakeStdout }
import tasks
import unix
import ../kernel { Batch, Kernel }
import ../machine {
  FakeKernel, boot, child_of, deploy_two_releases, end_process, point_current_at, r1, r2,
  run_process, started_afresh, web, write,
}
import ../main { ask_watch, asked_watch, halfold, hold, start_outdated, timed, watch_while }

with Fs, Disk, Disks, FileInfo, FileControl = FakeDisk.new(),
  Kernel = FakeKernel {},
  Env = FakeEnv { vars: Map(), arguments: [] },
  Stdout = FakeStdout.new(),
  unix.Process, unix.ProcessControl = unix.FakeProcess.new(),
  Signals = FakeSignals.new(),
  unix.Watch = unix.FakeWatch.new(),
  Log = FakeLog.new(),
  fake_net

test "a watch goes on listening while it lists large releases for a question" {
  for number in 0..600 { write("{r1}/{number}/lib.py", "") }
  _ = asked_watch(() => {
    _ = tasks.sleep(15s)
    start_outdated(web(7))
    _ = tasks.sleep(10s)
    _ = tasks.all(
      () => expect timed(() => expect ask_watch().exit_code != 2) > 1s,
      () => {
        _ = tasks.sleep(400ms)
        write("/srv/releases/r3/form.html", "form of r3")
        _ = tasks.sleep(400ms)
        Kernel.read_briefly(web(7), "/srv/releases/r3/form.html")
      },
    )

    expect ask_watch().exit_code == 1
  })
}

// Each of these keeps a watch of large releases busy for seconds.
type Work = deploy | clearing_out | new_worker | question

// Starts a watch in which worker 6 has used 150 files. `scene` begins this long after the work.
fn busy_watch(work: Work, delay: Duration, scene: concurrent fn() fails io.Error) -> Text {
  sim.set_max_delay(0ms)  // On a real disk, a call doesn't hand the core to another task.
  boot("first")
  deploy_two_releases()
  point_current_at(r1)
  paths = List.filled_by(150, number => "lib/{number}.py")
  for release in ["/srv/releases/r0", r1, r2] {
    for path in paths { write("{release}/{path}", "") }
  }

  hold(6, paths.map(path => "{r1}/{path}"))
  (run, _) = tasks.all(
    () => {
      _ = sim.process(() => {
        with FileInfo = machine.SlowDisk {} {
          halfold("-r /srv/releases -c /srv/current -n web --state /state --for 40s").exit_code
        }
      })

      Stdout.out.utf8_lossy()
    },
    () => {
      _ = tasks.sleep(25s)
      match work {
        :deploy => point_current_at(r2)
        :clearing_out => io.rename("/srv/releases/r0", "/srv/trash")
        :new_worker => hold(5, paths.map(path => "{r2}/{path}"))
        :question => {}
      }

      _ = tasks.all(
        () => if work is :question { expect ask_watch().exit_code != 2 },
        () => {
          _ = tasks.sleep(delay)
          scene()
        },
      )
    },
  )

  run
}

type Arrival = release | folder | moved_tree

test "a read counts from half a second after its folder appears, whatever the watch is doing" {
  set_time_limit(120s)
  run_process(web(7), ["{r1}/app.so"])
  write("/srv/staged/a/new.html", "new")
  arrival = each(Arrival.all)
  path = match arrival {
    :release => "/srv/releases/r3/new.html"
    :folder => "{r2}/a/new.html"
    :moved_tree => "{r2}/tree/a/new.html"
  }

  run = busy_watch(each(Work.all), each(300ms, 1500ms), () => {
    if arrival is :moved_tree {
      io.rename("/srv/staged", "/srv/releases/r2/tree")
    } else {
      write(path, "new")
    }

    _ = tasks.sleep(500ms)
    Kernel.read_briefly(web(7), path)
  })

  expect run.contains("Worker 7 (web) is MIXED")
}

test "a worker that's mixed for a moment is announced, whatever the watch is doing" {
  set_time_limit(120s)
  first = started_afresh(web(7), 1)
  run_process(first, ["{r1}/app.so"])
  runs_exec = each(true, false)
  run = busy_watch(each(Work.all), 300ms, () => {
    Kernel.read_briefly(first, "{r2}/form.html")
    _ = tasks.sleep(500ms)
    if runs_exec {
      run_process(started_afresh(first, 2))
      Kernel.change_status(first, started_afresh(first, 2))
    } else {
      end_process(first)
      Kernel.drop_events(first)
    }
  })

  expect run.count("Worker 7 (web) is MIXED") == 1 and run.contains("r1/app.so fits only r1")
  expect run.contains(" 0 mixed.")
}

test "a file is judged by the bytes that were read, whatever the watch is doing" {
  set_time_limit(120s)
  run_process(web(7), ["{r1}/app.so"])
  run = busy_watch(each(Work.all), 300ms, () => {
    Kernel.read_briefly(web(7), "{r2}/lib.so")
    _ = tasks.sleep(500ms)
    write("{r2}/lib.so", "patched")
  })

  expect run.contains("Worker 7 (web) fits r1, by 2 files.") and not run.contains("MIXED")
}

test "a large file is compared like any other, even for a worker that ends or forks at once" {
  deploy_two_releases()
  is_same = each(true, false)
  write("{r1}/model", "x".repeat(2 << 20))
  write("{r2}/model", (if is_same { "x" } else { "y" }).repeat(2 << 20))
  master = started_afresh(web(7), 1)
  run_process(master, ["{r1}/app.so"])
  run = watch_while("--for 5s --interval 0.2s", () => {
    child = child_of(master, 8)
    run_process(child)
    Kernel.read_briefly(master, "{r2}/model")
    _ = tasks.sleep(300ms)
    end_process(master)
  })

  expect run.output.contains("Worker 7 (web) is MIXED") == not is_same
  expect run.output.contains("Worker 8 (web) fits r1, by 2 files.") == is_same
}

test "an asker waits on for a watch that's working through a long queue" {
  sim.set_max_delay(0ms)
  _ = asked_watch(() => {
    start_outdated(web(7))
    Kernel.time_per_batch = 50ms
    for _ in 0..300 { Kernel.queue.push_back(Batch { is_last: false }) }
    Kernel.read_briefly(web(7), "{r2}/form.html")
    expect timed(() => expect ask_watch().exit_code == 1) > 10s
  })
}
