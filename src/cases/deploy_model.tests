// Plays generated deploys, and compares what is said with a plain model.
import fake_net
import io
import sockets { FakeSignals }
import system { Disks, FakeDisk, FakeEnv, FakeLog, FakeStdout }
import tasks
import unix
import ../kernel { Kernel }
import ../machine { FakeKernel, boot, point_current_at, r1, r2, run_process, web, write }
import ../main { ask_watch, halfold, watch_while, with_state }
import ../workers { Process }

with Fs, Disk, Disks, FileInfo, FileControl = FakeDisk.new(),
  Kernel = FakeKernel {},
  Env = FakeEnv { vars: Map(), arguments: [] },
  Stdout = FakeStdout.new(),
  unix.Process, unix.ProcessControl = unix.FakeProcess.new(),
  Signals = FakeSignals.new(),
  unix.Watch = unix.FakeWatch.new(),
  Log = FakeLog.new(),
  fake_net

type Release = r1 | r2 | r3
type Name = app | form | lib
type Version = a | b
type Slot = first | second

type Step =
  | load(Slot, Release, Name)
  | load_both(Slot, Release, Release)  // the app from one release, and the form from another
  | put(Release, Name, Version)
  | remove(Release, Name)
  | remove_release(Release)
  | deploy(Release)
  | deploy_without(Release, Name)  // The file is dropped just before the link moves.
  | reuse(Slot)
  | lock_out(Release)  // For a moment, none of its paths can be looked at.

type Steps = List<Step> where it.size <= 10

data Load { release: Release, name: Name, version: Version }

data Model {
  present: List<Release> = Release.all.map(release => release),
  current: Release = :r1,
  on_disk: Map<(Release, Name), Version> = Map(),
  last_had: Map<(Release, Name), Version> = Map(),  // This keeps the files that were removed.
  compared: Set<(Release, Name)> = Set(),           // A watch has had reason to read these.
  loads: List<List<Load>> = [[], []],
  started: List<Int> = [100, 100],
  ever_torn: Set<Slot> = Set(),
}

fn folder_of(release: Release) -> Text { "/srv/releases/{release.name}" }

fn Model.process(self, slot: Slot) -> Process {
  Process { ..web(7 + Int(slot)), started: @started[Int(slot)] }
}

fn Model.all_loads(self) -> List<Load> { @loads[0] + @loads[1] }

fn Model.load(edit self, slot: Slot, release: Release, name: Name) {
  version = copy (@on_disk.get((release, name)) else return)
  Kernel.read_briefly(@process(slot), "{folder_of(release)}/{name.name}")
  edit loads = @loads[Int(slot)]
  if not loads.any(load => load.release == release and load.name == name) {
    loads.push(Load { release, name, version })
  }
}

// Takes the step both on the machine and in the model.
fn Model.play(edit self, step: Step) {
  match step {
    :load(slot, release, name) => @load(slot, release, name)
    :load_both(slot, one, other) => {
      @load(slot, one, :app)
      @load(slot, other, :form)
    }
    :put(release, name, version) => if @present.has(release) {
      write("{folder_of(release)}/{name.name}", version.name)

      // A file that has been read is kept track of, but a new one has yet to be read.
      if not @last_had.has((release, name)) { _ = @compared.swap_remove((release, name)) }
      @on_disk[(release, name)] = version
      @last_had[(release, name)] = version
    }
    :remove(release, name) => if @on_disk.swap_remove((release, name)) is not none {
      io.remove("/srv/releases/{release.name}/{name.name}")
    }
    :remove_release(release) => if release != @current {
      io.remove_tree("/srv/releases/{release.name}")
      @present.retain(other => other != release)
      @on_disk.retain((place, _) => place.0 != release)
    }
    :deploy(release) => if @present.has(release) and release != @current {
      point_current_at(folder_of(release))
      @current = release
      if not @all_loads().any(load => load.release == release) {
        @last_had.retain((place, _) => place.0 != release or @on_disk.has(place))
        @compared.retain(place => place.0 != release)
      }
    }
    :deploy_without(release, name) => {
      @play(:remove(release, name))
      @play(:deploy(release))
    }
    :reuse(slot) => {
      @started[Int(slot)] += 1
      @loads[Int(slot)].clear()
      run_process(@process(slot))
    }
    :lock_out(release) => {
      Fs.denied = Name.all.map(name => "{folder_of(release)}/{name.name}")
      _ = tasks.sleep(1s)
      Fs.denied = []
    }
  }

  for load in @all_loads() {
    for release in @present {
      place = (release, load.name)
      if @on_disk.has(place) or not @last_had.has(place) { @compared.add(place) }
    }
  }
}

fn Model.has_copy(self, release: Release, load: Load) -> Bool {
  load.release == release or @last_had.get((release, load.name)) == load.version
}

fn Model.candidates(self, slot: Slot) -> List<Release> {
  Release.all.filter(release => {
    @present.has(release) or @loads[Int(slot)].any(load => load.release == release)
  })
}

// Whether some release had all that the worker loaded, whatever a watch could have known of it.
fn Model.is_whole(self, slot: Slot) -> Bool {
  @candidates(slot).any(release => @loads[Int(slot)].all(load => @has_copy(release, load)))
}

fn Model.is_ruled_out(self, slot: Slot, release: Release) -> Bool {
  @loads[Int(slot)].any(
    load => @compared.has((release, load.name)) and not @has_copy(release, load)
  )
}

fn Model.is_mixed(self, slot: Slot) -> Bool {
  @candidates(slot).all(release => @is_ruled_out(slot, release))
}

fn played_out(take start: Model, steps: [Step]) -> Model {
  var model = start
  for step in steps {
    _ = tasks.sleep(1s)
    model.play(step)
    model.ever_torn.extend(Slot.all.filter(slot => not model.is_whole(slot)))
  }

  model
}

fn set_up(layout: [Version?; 9]) -> Model {
  var start = Model {}
  for release in Release.all {
    io.make_folders("/srv/releases/{release.name}")
    for name in Name.all {
      if layout[3 * Int(release) + Int(name)] is some(version) {
        start.play(:put(release, name, version))
      }
    }
  }

  point_current_at(r1)
  for slot in Slot.all { run_process(start.process(slot)) }
  start
}

test "a watch agrees with a plain model of a deploy" (layout: [Version?; 9], steps: Steps) {
  set_time_limit(120s)
  start = set_up(layout)
  (run, model) = tasks.all(
    () => halfold(
      "-r /srv/releases -c /srv/current -n web --interval 0.5s --for {2 * steps.size + 2}s"
    ),
    () => played_out(start, steps),
  )

  (news, some(report)) = run.output.cut_text("Releases: ") else panic("there's a report")
  last_word = news.split_text("At 20").last() else panic("there's news")
  for slot in Slot.all {
    worker = "{model.process(slot).pid} (web)"
    expect model.ever_torn.has(slot) or not run.output.contains("{worker} is MIXED")

    is_mixed = model.is_mixed(slot)
    expect report.contains("{worker} is MIXED") == is_mixed
    expect not is_mixed or news.contains("{worker} is MIXED")
    for order in [report, last_word] {
      expect order.contains("{worker}: mixed") == is_mixed
      expect order.contains("{worker}: outdated")
        == (not is_mixed and model.is_ruled_out(slot, model.current))
    }
  }

  expect (run.exit_code == 1) == Slot.all.any(slot => model.is_mixed(slot))
}

test "each answer agrees with the same model, though the watch never looks by itself" (
  layout: [Version?; 9],
  steps: Steps,
) {
  set_time_limit(120s)
  boot("first")
  start = set_up(layout)
  _ = watch_while(
    "-c /srv/current --state /state --interval 1h --for {3 * steps.size + 2}s",
    () => {
      var model = copy start
      _ = tasks.sleep(1s)
      for step in steps {
        model.play(step)
        answer = ask_watch()
        expect answer.exit_code != 2
        expect (answer.exit_code == 1) == Slot.all.any(slot => model.is_mixed(slot))
        model.expect_order(answer.output)
      }
    },
  )
}

fn Model.expect_order(self, report: Str) {
  for slot in Slot.all {
    worker = "{@process(slot).pid} (web)"
    expect report.contains("{worker}: mixed") == @is_mixed(slot)
    expect report.contains("{worker}: outdated")
      == (not @is_mixed(slot) and @is_ruled_out(slot, @current))
  }
}

// Takes the step, and has each worker hold the files that it loaded, for one run with --state.
fn Model.play_and_look(edit self, step: Step) {
  earlier = copy @loads
  @play(step)
  for slot in Slot.all {
    loaded = @loads[Int(slot)].filter(load => not earlier[Int(slot)].has(load))
    Kernel.open[@process(slot).pid] =
      loaded.map(load => "{folder_of(load.release)}/{load.name.name}")
  }

  @expect_order(halfold("{with_state} -c /srv/current").output)
}

test "runs with --state agree with the same model" (layout: [Version?; 9], steps: Steps) {
  set_time_limit(120s)
  boot("first")
  var model = set_up(layout)
  model.play_and_look(:load_both(:first, :r1, :r1))
  for step in steps { model.play_and_look(step) }
}
