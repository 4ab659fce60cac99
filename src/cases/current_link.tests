// Where the current link points, and what is said when it leads nowhere.
import fake_net
import io
import sockets { FakeSignals }
import system { Disks, FakeDisk, FakeEnv, FakeLog, FakeStdout }
import tasks
import unix
import ../kernel { Kernel }
import ../machine {
  FakeKernel, boot, deploy_two_releases, point_current_at, r1, r2, run_process, web, write,
}
import ../main { Run, ask_watch, asked_watch, halfold, pause, timed }

with Fs, Disk, Disks, FileInfo, FileControl = FakeDisk.new(),
  Kernel = FakeKernel {},
  Env = FakeEnv { vars: Map(), arguments: [] },
  Stdout = FakeStdout.new(),
  unix.Process, unix.ProcessControl = unix.FakeProcess.new(),
  Signals = FakeSignals.new(),
  unix.Watch = unix.FakeWatch.new(),
  Log = FakeLog.new(),
  fake_net

test "a link to a folder inside a release makes that release current" {
  deploy_two_releases()
  write("{r2}/public/index.php", "index")
  point_current_at("{r2}/public")
  run_process(web(7), ["{r2}/public/index.php", "{r2}/app.so"])
  run = halfold("-r /srv/releases -c /srv/current -p 7")
  expect run.exit_code == 0 and run.output.starts_with("Releases: r1, r2\nCurrent: r2\n")
}

test "--current may be a folder inside a release, or outside them all" {
  boot("first")
  deploy_two_releases()
  (current, heading) = each(
    ("/srv/releases/r2/public", "Releases: r1, r2\nCurrent: r2"),
    ("/srv/hotfix/r3", "Releases: r3, r1, r2\nCurrent: r3"),
  )
  write("{current}/index.html", "index")
  expect halfold("--releases /srv/releases --current {current} --pid 4194303")
    == Run { exit_code: 3, output: "{heading}\n0 workers, 0 mixed.\nNo restart is suggested." }
  expect Log.lines == ["halfold: process 4194303 isn't running"]
}

test "a link that leads nowhere doesn't pass a wait, and all is as usual once it's mended" {
  rest = "Worker 7 (web) fits r1, by 1 file.\n1 worker, 0 mixed.\nNo restart is suggested."
  broken = "Releases: r1, r2\nCurrent: r1 (but the link now leads nowhere)\n{rest}"
  mended = "Releases: r1, r2\nCurrent: r1\n{rest}"
  _ = asked_watch(() => {
    run_process(web(7), ["{r1}/app.so"])
    point_current_at("/srv/releases/r22")
    expect timed(() => expect ask_watch("--wait 2s") == Run { exit_code: 3, output: broken }) >= 2s

    _ = tasks.all(
      () => expect ask_watch("--wait 40s") == Run { exit_code: 0, output: mended },
      () => {
        pause()
        point_current_at(r1)
      },
    )
  })
}

type Move = to_r1 | to_r2 | removed | to_nothing | to_a_file | to_itself

type Moves = List<Move> where it.size <= 4

fn Move.make(self) {
  match self {
    :to_r1 => point_current_at(r1)
    :to_r2 => point_current_at(r2)
    :removed => io.remove("/srv/current")
    :to_nothing => point_current_at("/srv/releases/r22")
    :to_a_file => point_current_at("{r2}/app.so")
    :to_itself => point_current_at("/srv/current")
  }
}

test "nobody is told that all is well while the link leads nowhere, however it's asked" (
  moves: Moves,
  is_mixed: Bool,
) {
  set_time_limit(120s)
  var current = "r1", is_broken = false
  for move in moves {
    is_broken = move is not :to_r1 | :to_r2
    if not is_broken {
      current = if move is :to_r1 { "r1" } else { "r2" }
    }
  }

  line = "\nCurrent: {current}{if is_broken { " (but the link now leads nowhere)" } else { "" }}\n"
  sound_code: u8 = if is_broken { 3 } else { 0 }
  code = if is_mixed { 1 } else { sound_code }
  order = (if is_mixed { "8\n" } else { "" }) + if current == "r2" { "7" } else { "" }
  run = asked_watch(() => {
    run_process(web(7), ["{r1}/app.so"])
    if is_mixed { run_process(web(8), ["{r1}/app.so", "{r2}/form.html"]) }
    for move in moves {
      move.make()
      _ = tasks.sleep(1s)
    }

    answer = ask_watch()
    expect answer.exit_code == code and answer.output.contains(line)
    expect ask_watch("--pid 7").exit_code == sound_code
    expect ask_watch("--order") == Run { exit_code: code, output: order.trim_end() }
    expect ask_watch("--wait 1s").exit_code == if code == 0 and current == "r2" { 4 } else { code }
  })

  expect run.exit_code == code and run.output.contains(line)
}

test "a look or a watch that starts with a link that leads nowhere is an error" {
  deploy_two_releases()
  if each(true, false) { point_current_at("/srv/releases/r22") }
  expect halfold("-r /srv/releases -c /srv/current -p 4194303 {each("", "--for 1s")}")
    == Run { exit_code: 2, output: "" }
  expect halfold("-r /srv/releases -c /srv/releases/r22 -p 4194303")
    == Run { exit_code: 2, output: "" }
  expect Log.lines is [first, second] and first.contains("current") and second.contains("r22")
}
