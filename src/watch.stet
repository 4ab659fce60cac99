// Keeps surveying, and says when a worker becomes mixed or the restart order changes.
import io
import tasks
import time
import ./aside
import ./answer { Answer }
import ./coverage { Covered, Gap }
import ./desk { Desk }
import ./listener { Listener }
import ./opens { Open }
import ./procfs
import ./report { Doubts, Lists, Report }
import ./restart
import ./state { State }
import ./survey { Finding, Read, Survey }
import ./workers { Pid, Process, Ticks }

pub data Schedule { interval: Duration, total: Duration }

// How often the listener is asked for reads, and the longest that they may put off other work.
const tick = 100ms

const save_interval = 1m

// How long an open that hasn't been closed spends at each stage. Stopping takes a tick for each.
const stage_interval = 1s

// Spaces out a job that goes through many files, so that its share of a core doesn't grow with
// them.
type Pace { rest_per_file: Duration, due: MonotonicTime }

fn Pace.new(rest_per_file: Duration) -> Pace { Pace { rest_per_file, due: Clock.monotonic() } }

// The job returns the number of files that it went through.
fn Pace.run_if_due<E>(edit self, job: fn() -> Int fails E) {
  if Clock.monotonic() < @due { return }
  files = job()
  @due = Clock.monotonic() + @rest_per_file * files
}

// A file takes a few microseconds, so together these use less than 1% of a core.
type Chores { comparing: Pace, listing: Pace }

fn Chores.new() -> Chores { Chores { comparing: Pace.new(1ms), listing: Pace.new(10ms) } }

// A deploy can't wait for its turn, since the old release may be removed next.
fn Chores.list_if_due(edit self, edit survey: Survey) {
  if survey.needs_listing { @listing.due = Clock.monotonic() }
  @listing.run_if_due(() => survey.list_releases())
}

// What has been printed, so that it isn't repeated. A worker is its number and its start time.
type Announced { lists: Lists, mixed: Set<(Pid, Int)> = Set(), order: Text = "" }

fn key_of(finding: Finding) -> (Pid, Int) { (finding.process.pid, finding.process.started) }

fn Announced.is_newly_mixed(self, finding: Finding) -> Bool {
  restart.is_mixed(finding) and not @mixed.has(key_of(finding))
}

fn Announced.newly_mixed(edit self, edit survey: Survey) -> Text {
  var findings = survey.latest_findings()

  // A worker may have used a link that came after the last listing, or is in an ignored folder.
  suspects = findings.filter(finding => @is_newly_mixed(finding))
  if not suspects.is_empty() {
    survey.find_links(suspects, :into_ignored)
    findings = survey.latest_findings()
  }

  report = Report { findings, releases: survey.releases, casebook: survey.casebook }
  news = aside.compute(() => {
    findings
      .filter_map(finding => {
        if @is_newly_mixed(finding) { report.describe(finding, @lists) } else { none }
      })
      .join("")
  })

  @mixed = Set.of(findings.filter(finding => restart.is_mixed(finding)).map(key_of))
  news
}

fn Announced.new_order(edit self, edit survey: Survey) -> Text {
  order = report.restart_order(survey.latest_findings())
  if order == @order { return "" }
  @order = order
  order
}

fn print_news(news: Str) {
  if not news.is_empty() { io.write_stdout("At {time.format(Clock.now())}:\n{news}\n") }
}

fn look_and_announce(edit survey: Survey, edit announced: Announced, edit chores: Chores) {
  // A look forgets the workers that have ended, and being mixed may be just what ended one.
  var news = announced.newly_mixed(edit survey)
  survey.look()
  chores.list_if_due(edit survey)
  chores.comparing.run_if_due(() => survey.compare_all())
  news.add(announced.newly_mixed(edit survey))
  news.add(announced.new_order(edit survey))
  print_news(news)
}

fn hear(
  edit survey: Survey,
  edit announced: Announced,
  process: Process,
  seen: Ticks,
  reads: [Read],
) {
  line = survey.line_of_reader(process)
  if line.is_empty() and not survey.casebook.workers.has_heirs(process) { return }

  // This is the last chance to name a worker whose evidence is about to be cleared.
  if line.any(member => survey.casebook.workers.is_cleared_by(member)) {
    print_news(announced.newly_mixed(edit survey))
  }

  survey.admit(line)
  survey.note_uses(process, seen, reads)
}

fn advance_opens(edit survey: Survey, edit announced: Announced, edit listener: Listener) {
  for open in listener.opens.advance((process, path) => survey.would_note(process, path)) {
    hear(edit survey, edit announced, open.process, open.heard, open.reads())
  }
}

// Returns true if the round isn't over.
fn listen(edit survey: Survey, edit announced: Announced, edit listener: Listener) -> Bool {
  survey.refresh_releases()
  deadline = Clock.monotonic() + tick
  while listener.take_some(
    (process, reads) => hear(edit survey, edit announced, process, procfs.ticks(), reads)
  ) {
    if Clock.monotonic() >= deadline { return true }
  }

  false
}

fn catch_up(edit survey: Survey, edit announced: Announced, edit listener: Listener) {
  listener.catch_up(
    (process, reads) => hear(edit survey, edit announced, process, procfs.ticks(), reads)
  )
}

fn finish_listening(edit survey: Survey, edit announced: Announced, edit listener: Listener) {
  for stage in opens.Stage.all {
    catch_up(edit survey, edit announced, edit listener)
    advance_opens(edit survey, edit announced, edit listener)
    if stage is :unwritten or listener.opens.are_settled() { break }
    _ = tasks.sleep(tick)
  }

  print_news(announced.newly_mixed(edit survey))
}

fn unconfirmed_opens(survey: Survey, listener: Listener) -> List<Open> {
  listener.opens.unconfirmed((process, path) => survey.would_note(process, path))
}

// An open needn't go through its stages if /proc shows the file open only for reading.
fn confirm_held_opens(edit survey: Survey, edit announced: Announced, listener: Listener) {
  for process, its_opens in unconfirmed_opens(survey, listener).group_by(open => open.process) {
    held = Set.of(procfs.files_in_use(process) catch procfs.Hidden(_) { continue })
    for open in its_opens {
      reads = open.reads().filter(read => held.has(read.path))
      if not reads.is_empty() {
        hear(edit survey, edit announced, process, open.heard, reads)
      }
    }
  }
}

// Each read from before this time is in the evidence, unless only a look can show it. The stages
// aren't hurried for a question, as that could take a slow writer for a reader.
fn heard_until(survey: Survey, listener: Listener) -> Ticks {
  earliest = unconfirmed_opens(survey, listener).map(open => open.since_doubt).min()
  min(listener.last_round_began, earliest else Int.max_value())
}

// The last look may be long past, so this one is helped by the events that came while it ran. A
// file that was closed just before it isn't missed, and one that was just opened doesn't go to
// every child that was forked since the last.
fn look_out_of_turn(edit survey: Survey, edit announced: Announced, edit listener: Listener?) {
  var look = survey.begin_look()
  if edit listener is some(active) {
    catch_up(edit survey, edit announced, edit active)
    active.opens.date(edit look)
  }

  survey.finish_look(look)
}

// Large releases take a while to list, and questions may come one after another. If the watch
// didn't listen meanwhile, it would be late for the reads before an exec.
fn list_while_listening(
  edit survey: Survey,
  edit announced: Announced,
  edit listener: Listener,
  edit desk: Desk,
) {
  releases = copy survey.releases
  var next_tick = Clock.monotonic() + tick
  for release in releases.present {
    (_, listing) = tasks.all(
      () => {
        while tasks.sleep(next_tick - Clock.monotonic()) is :woke {
          tasks.uncanceled(forever, () => {
            _ = listen(edit survey, edit announced, edit listener)
            desk.keep_in_touch()
            desk.wait(0s)
          })

          next_tick = Clock.monotonic() + tick
        }
      },
      () => {
        found = releases.list(release)
        tasks.cancel_siblings()
        found
      },
    )

    // After a deploy, this may be what the release held while it was being prepared.
    if survey.needs_listing { return }
    survey.note_listing(release, listing)
  }
}

// Answers each question that the watch has caught up with, by one report for them all.
fn answer_questions(
  edit survey: Survey,
  edit announced: Announced,
  edit listener: Listener?,
  edit desk: Desk,
) {
  if not desk.has_question_before(Int.max_value()) { return }
  var known_until = Int.max_value()
  if listener is some(active) {
    confirm_held_opens(edit survey, edit announced, active)
    known_until = min(heard_until(survey, active), Covered.until() else 0)
  }

  desk.keep_in_touch()
  if not desk.has_question_before(known_until) { return }

  var news = announced.newly_mixed(edit survey)
  look_out_of_turn(edit survey, edit announced, edit listener)
  if edit listener is some(active) {
    list_while_listening(edit survey, edit announced, edit active, edit desk)
  }

  if listener is none or survey.needs_listing { _ = survey.list_releases() }
  _ = survey.compare_all()
  news.add(announced.newly_mixed(edit survey))
  findings = desk.without_askers(survey.latest_findings())
  doubts = Doubts { is_link_broken: survey.releases.is_link_broken(), gaps: Covered.gaps() }
  report = Report { findings, releases: survey.releases, casebook: survey.casebook, doubts }
  opened = desk.opened
  desk.answer(known_until, aside.compute(() => Answer.of(report, opened)))
  news.add(announced.new_order(edit survey))
  print_news(news)
}

fn start_listener() -> Listener? {
  Listener.start() catch e {
    Log.line("halfold: brief reads will be missed, as fanotify needs root and Linux 5.15: {e}")
    none
  }
}

// Runs until the time is up or the task is canceled. Only the pause can be canceled, because a
// canceled read would go into the evidence as an unreadable file.
fn keep_watch(
  edit survey: Survey,
  edit state: State?,
  edit desk: Desk?,
  edit listener: Listener?,
  schedule: Schedule,
  lists: Lists,
) {
  end = Clock.monotonic() + schedule.total

  // The first news tells a script that it can start its workers.
  while listener is not none and Covered.until() is none and tasks.sleep(10ms) is :woke {}

  var announced = Announced { lists }, next_look = Clock.monotonic()
  var next_save = Clock.monotonic() + save_interval, chores = Chores.new()
  var next_stage = Clock.monotonic()
  while Clock.monotonic() < end and not tasks.is_canceled() {
    var pause = save_interval, is_behind = false
    tasks.uncanceled(forever, () => {
      if edit listener is some(active) {
        is_behind = listen(edit survey, edit announced, edit active)
        pause = if is_behind { 1ms } else { tick }
        if not is_behind and Clock.monotonic() >= next_stage {
          advance_opens(edit survey, edit announced, edit active)
          next_stage = Clock.monotonic() + stage_interval
        }

        chores.list_if_due(edit survey)
      }

      if Clock.monotonic() >= next_look {
        look_and_announce(edit survey, edit announced, edit chores)
        if not is_behind and edit listener is some(active) { active.opens.note_look() }
        next_look = Clock.monotonic() + schedule.interval
      }

      if edit desk is some(open) {
        answer_questions(edit survey, edit announced, edit listener, edit open)
      }

      if Clock.monotonic() >= next_save and edit state is some(kept) {
        // To stop here would lose the very evidence that couldn't be saved.
        kept.save(survey.evidence(), survey.releases) catch e {
          Log.line("halfold: will try again to save: {e}")
        }

        next_save = Clock.monotonic() + save_interval
      }
    })

    pause = min(pause, min(next_look, end) - Clock.monotonic())
    if edit desk is some(open) { open.wait(pause) } else { _ = tasks.sleep(pause) }
  }

  tasks.uncanceled(forever, () => {
    if desk.take() is some(open) { open.close(survey.releases) }
    if edit listener is some(active) { finish_listening(edit survey, edit announced, edit active) }
  })
}

// Returns the gaps in what it could hear, as they were at the end.
pub fn watch(
  edit survey: Survey,
  edit state: State?,
  edit desk: Desk?,
  schedule: Schedule,
  lists: Lists,
) -> List<Gap> {
  var listener = start_listener()
  covered = if listener is none { none } else { copy survey.releases }
  with Covered = coverage.Progress.new() {
    _ = tasks.all(
      () => {
        keep_watch(edit survey, edit state, edit desk, edit listener, schedule, lists)
        tasks.cancel_siblings()
      },
      () => if covered is some(releases) { coverage.keep_covering(releases) },
    )

    Covered.gaps()
  }
}
