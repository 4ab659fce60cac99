// halfold [OPTIONS] RELEASE...
// halfold --ask --state FOLDER [--pid PID... | --wait DURATION] [--order] [--all-files]
//
// Names the workers that have loaded files from more than one release.
import cli
import io
import net
import sockets
import unix
import ./ask
import ./coverage { Gap }
import ./desk { Desk }
import ./kernel { Kernel }
import ./releases { Layout, Releases }
import ./report { Doubts, Report }
import ./selection { Selection }
import ./state { State }
import ./survey { Survey }
import ./watch { Schedule, Watch }
import ./workers { Pid }

// The tool only looks. It writes only for --state, and only where it has just found no release.
claim never uses files except [
  files.read,
  io.make_private_folders,
  io.lock,
  io.save,
  io.remove,
  Kernel,
]

claim before io.make_private_folders(path, _) { last Releases.holds(_, path) returned false }
claim before io.save(path, _, _) { last Releases.holds(_, path) returned false }
claim before net.listen_at(path) { last Releases.holds(_, path) returned false }
claim before Kernel.reset_own_socket(_, _) { net.listen_at returned _ }
claim before io.remove(path, _) { last Releases.holds(_, path) returned false }
claim never uses io.lock except [State.open]

// A name in the state folder may lead to any file, so no mode is set by name.
claim never uses sockets.Sockets.set_permissions
claim never uses unix.ProcessControl.umask except [Desk.open]

// Nor does it send a signal or start a program. test/only_looks.py covers the C behind Kernel.
claim never uses programs except [Kernel]
claim never uses unix.ProcessControl except [Kernel, unix.ProcessControl.umask]

// Finds workers whose files no single release explains. Exits with 0 if none is mixed, 1 if any is,
// 2 after an error, 3 if it can't tell, and 4 if a wait ends with workers only outdated.
data Options {
  folders: List<cli.File>,  // a release's folder
  parent: cli.File?,        // every folder in this one is a release
  current_link: cli.File?,  // the link that points at the current release
  ignored: List<Text>,      // leave out files that match this gitignore pattern
  pids: List<Pid>,          // a worker's process number, or with --ask one to ask about
  names: List<Text>,        // every process with this name is a worker
  trees: List<Pid>,         // this process and all its descendants are workers
  watch: Bool,              // keep watching until interrupted, and then report
  total: Span?,             // watch for this long, such as 10m
  interval: Span?,          // the time between looks in a watch (default: 1s)
  state: cli.File?,         // keep the evidence in this folder, from one run to the next
  all_files: Bool,          // list all of a mixed worker's conflicting files, and not just a few
  ask: Bool,                // get the report from the watch that's using the --state folder
  order: Bool,              // with --ask, print only the process numbers of the restart order
  wait: Duration?,          // with --ask, wait up to this long for all to be well
}
  where ask or not folders.is_empty() or parent is not none,
    "name the releases, or give --releases",
    ask or not (pids.is_empty() and names.is_empty() and trees.is_empty()),
    "choose the workers with --pid, --name or --tree",
    not ask or state is not none, "--ask needs the watch's --state",
    not ask
      or (folders.is_empty() and parent is none and current_link is none and ignored.is_empty()),
    "--ask goes by the watch's own releases and patterns",
    not ask or (names.is_empty() and trees.is_empty()), "--ask goes by the watch's own workers",
    not ask or (not watch and total is none and interval is none),
    "--ask can't go with --watch, --for or --interval",
    ask or not order, "--order needs --ask",
    ask or wait is none, "--wait needs --ask",
    wait is none or pids.is_empty(), "--wait can't go with --pid"

Options is cli.Cli {
  folders as "RELEASE"
  parent as "-r --releases FOLDER"
  current_link as "-c --current LINK"
  ignored as "-i --ignore PATTERN"
  pids as "-p --pid PID"
  names as "-n --name NAME"
  trees as "-t --tree PID"
  watch as "-w --watch"
  total as "--for DURATION"
  interval as "--interval DURATION"
  wait as "--wait DURATION"
  state as "-s --state FOLDER"
}

type Span = Duration where it > 0s

fn Options.is_watch(self) -> Bool { @watch or @total is not none }

fn Options.lists(self) -> report.Lists {
  if @all_files { :full } else { :short }
}

// How long a round of the watch may go on after a signal.
const grace = 1m

fn open_survey(options: Options) -> Survey {
  releases = Releases.open(Layout {
    folders: options.folders.map(folder => folder.path()),
    parent: options.parent?.path(),
    current_link: options.current_link?.path(),
    ignored: options.ignored,
  })

  Options { pids, names, trees, .. } = options
  Survey.new(releases, Selection { pids, names, trees, own_pid: unix.Process.pid() })
}

// Returns the gaps in what it could hear, as they were at the end.
fn watch_until_stopped(edit watch: Watch, edit survey: Survey, edit state: State?) -> List<Gap> {
  sockets.until_signal([:int, :term, :hup], grace, () => watch.run(edit survey, edit state)).0
}

fn warn_of_missing_workers(options: Options, survey: Survey) {
  for pid in options.pids + options.trees {
    if not survey.casebook.workers.by_pid.has(pid) {
      Log.line("halfold: process {pid} isn't running")
    }
  }
}

fn print_report(full: Report, lists: report.Lists) -> report.Outcome {
  for gap in full.doubts.gaps { gap.warn() }
  io.write_stdout(full.text(lists))
  report.outcome(full.findings, full.doubts)
}

// A watch ends with a look, like any other run.
fn look_and_report(options: Options, edit survey: Survey, gaps: List<Gap>) -> report.Outcome {
  survey.look()
  warn_of_missing_workers(options, survey)
  findings = survey.final_findings(will_be_saved: options.state is not none)
  doubts = Doubts { is_current_link_broken: survey.is_current_link_broken(), gaps }
  print_report(Report { findings, casebook: survey.casebook, doubts }, options.lists())
}

fn save(survey: Survey, edit state: State?) {
  if edit state is some(kept) {
    kept.save(survey.evidence(), survey.scout.releases, () => {})
  }
}

// Adds to the saved evidence, and saves it again however the run ends.
fn run_survey(
  options: Options,
  edit survey: Survey,
  edit state: State?,
  edit watch: Watch?,
) -> report.Outcome {
  if state is some(kept) { survey.resume(kept.load()) }

  outcome = {
    var gaps = List<Gap>()
    if edit watch is some(open) {
      gaps = watch_until_stopped(edit open, edit survey, edit state)
    }

    look_and_report(options, edit survey, gaps)
  } catch failure {
    // A brief read can't be seen again, so it mustn't be lost to a closed pipe or a failed look.
    survey.catch_up()
    save(survey, edit state) catch e { Log.line("halfold: {e}") }
    fail failure
  }

  save(survey, edit state)
  outcome
}

fn open_desk(options: Options, releases: Releases) -> Desk? {
  Desk.open(try options.state?.path(), releases) catch e {
    Log.line("halfold: this watch can't be asked: {e}")
    none
  }
}

fn open_watch(options: Options, releases: Releases) -> Watch? {
  if not options.is_watch() { return none }
  schedule = Schedule { interval: options.interval else 1s, total: options.total else forever }
  Watch.new(open_desk(options, releases), schedule, options.lists())
}

fn run(options: Options) -> report.Outcome {
  if options.ask and options.state is some(folder) {
    return ask.ask(folder.path(), ask.Request {
      pids: options.pids,
      only_order: options.order,
      lists: options.lists(),
      wait: options.wait,
    })
  }

  var survey = open_survey(options)
  var state = options.state.map(folder => State.open(folder.path(), survey.scout.releases))

  // Questions can wait while the evidence is loaded.
  var watch = open_watch(options, survey.scout.releases)
  outcome = run_survey(options, edit survey, edit state, edit watch) catch failure {
    if take watch is some(open) { open.close(survey.scout.releases) }
    fail failure
  }

  if take watch is some(open) { open.close(survey.scout.releases) }
  outcome
}

fn main() -> u8 {
  options = cli.read<Options>("halfold") catch e { return cli.report(e) }
  outcome = run(options) catch e { return io.report(2, "halfold: {e}") }
  outcome.exit_code
}
