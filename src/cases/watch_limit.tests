// A watch at the limit on watched folders.
import fake_net
import io
import sim
import sockets { FakeSignals }
import system { Disks, FakeDisk, FakeEnv, FakeLog, FakeStdout }
import tasks
import unix
import ../kernel { Kernel }
import ../machine {
  FakeKernel, boot, deploy_two_releases, point_current_at, r1, r2, run_process, web, write,
}
import ../main { ask_watch, asked_watch, timed, watch_while }

with Fs, Disk, Disks, FileInfo, FileControl = FakeDisk.new(),
  Kernel = FakeKernel {},
  Env = FakeEnv { vars: Map(), arguments: [] },
  Stdout = FakeStdout.new(),
  unix.Process, unix.ProcessControl = unix.FakeProcess.new(),
  Signals = FakeSignals.new(),
  unix.Watch = unix.FakeWatch.new(),
  Log = FakeLog.new(),
  fake_net

type Newer = r2 | r3
type Folder = a | b | c

// What happens to r2 and r3, or to the room that the system has left.
type Growth =
  | folder(Newer, Folder)
  | ignored_folder(Newer, Folder)
  | folder_goes(Newer, Folder)
  | release_goes(Newer)
  | room(Room)

type Room = u8 where it <= 3
type Growths = List<Growth> where it.size <= 5

fn Newer.path(self) -> Text { "/srv/releases/{@name}" }

fn Growth.play(self) {
  match self {
    :folder(newer, folder) => write("{newer.path()}/{folder.name}/x", "new")
    :ignored_folder(newer, folder) => write("{newer.path()}/cache/{folder.name}/x", "new")
    :folder_goes(newer, folder) => io.remove_tree(system.any_path("{newer.path()}/{folder.name}"))
    :release_goes(newer) => io.remove_tree(system.any_path(newer.path()))
    :room(room) => Fs.max_watches = Fs.watch_count_() + Int(room)
  }
}

fn folders_to_cover() -> List<Text> {
  io
    .walk("/srv/releases", _ => true)
    .filter(entry => entry.stat.kind is :folder and not entry.name.contains("cache"))
    .map(entry => "/srv/releases/{entry.name}")
}

fn has_room() -> Bool {
  Fs.max_watches is some(limit) and folders_to_cover().size <= limit
}

fn has_warned_of_limit() -> Bool {
  Log.lines.any(
    line => line.contains("fs.inotify.max_user_watches") and line.contains("releases/r")
  )
}

test "all is said to be well just when each folder that isn't ignored is covered" (
  growths: Growths,
  room: Room,
) {
  set_time_limit(120s)
  boot("first")
  deploy_two_releases()
  point_current_at(r1)
  run_process(web(7), ["{r1}/app.so"])
  Fs.max_watches = 1 + Int(room)
  run = watch_while(
    "-c /srv/current --state /state -i cache --for {12 * growths.size + 9}s",
    () => {
      _ = tasks.sleep(1s)
      for growth in growths {
        growth.play()
        if not has_room() { expect ask_watch().exit_code == 3 }

        _ = tasks.sleep(10s)
        Log.lines.clear()
        expect ask_watch(sim.one_of(["", "--pid 7", "--order", "--wait 0s"])).exit_code
          == if has_room() { 0 } else { 3 }
        expect has_warned_of_limit() == not has_room()
        if has_room() {
          expect Kernel.folders.has_all(Set.of(folders_to_cover()))
          expect Fs.watch_count_() == folders_to_cover().size
        }
      }

      _ = tasks.sleep(1s)
      Log.lines.clear()
    },
  )

  expect run.exit_code == if has_room() { 0 } else { 3 }
  expect has_warned_of_limit() == not has_room()
}

test "a wait goes on at the limit, and ends once an old release has made room" {
  Fs.max_watches = 2
  _ = asked_watch(() => {
    run_process(web(7), ["{r1}/app.so"])
    write("/srv/releases/r3/app.so", "new")
    expect timed(() => expect ask_watch("--wait 3s").exit_code == 3) >= 3s
    expect Log.lines is [own, asker] and own == asker and asker.contains("/r3 ")
    io.remove_tree("/srv/releases/r2")
    expect timed(() => expect ask_watch("--wait 30s").exit_code == 0) < 10s
    expect Log.lines.size == 2
  })
}

test "a mixed worker's exit code stands at the limit, beside the warning" {
  Fs.max_watches = 1
  run = asked_watch(() => {
    run_process(web(7), ["{r1}/app.so", "{r2}/form.html"])
    Log.lines.clear()
    expect ask_watch().exit_code == 1 and has_warned_of_limit()
  })

  expect run.exit_code == 1
}
