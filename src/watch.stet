// Keeps surveying, and says when a worker becomes mixed or the restart order changes.
import io
import tasks
import time
import ./aside
import ./answer { Answer }
import ./coverage { Covered, Gap }
import ./desk { Desk }
import ./lookout { Lookout }
import ./report { Doubts, Lists, Report }
import ./restart
import ./state { State }
import ./survey { Finding, Survey }
import ./workers { Pid }

pub data Schedule { interval: Duration, total: Duration }

const save_interval = 1m

// Spaces out a job that goes through many files, so that its share of a core doesn't grow with
// them.
type Pace { rest_per_file: Duration, due: MonotonicTime }

fn Pace.new(rest_per_file: Duration) -> Pace { Pace { rest_per_file, due: Clock.monotonic() } }

// The job returns the number of files that it went through.
fn Pace.run_if_due<E>(edit self, job: fn() -> Int fails E) {
  if Clock.monotonic() < @due { return }
  files = job()
  @due = Clock.monotonic() + @rest_per_file * files
}

// A file takes a few microseconds, so together these use less than 1% of a core.
type Chores { comparing: Pace, listing: Pace }

fn Chores.new() -> Chores { Chores { comparing: Pace.new(1ms), listing: Pace.new(10ms) } }

// A deploy can't wait for its turn, since the old release may be removed next.
fn Chores.list_if_due(edit self, edit survey: Survey) {
  if survey.needs_listing { @listing.due = Clock.monotonic() }
  @listing.run_if_due(() => survey.list_releases())
}

// What has been printed, so that it isn't repeated. A worker is its number and its start time.
type Announced { lists: Lists, mixed: Set<(Pid, Int)> = Set(), order: Text = "" }

fn key_of(finding: Finding) -> (Pid, Int) { (finding.process.pid, finding.process.started) }

fn Announced.is_newly_mixed(self, finding: Finding) -> Bool {
  restart.is_mixed(finding) and not @mixed.has(key_of(finding))
}

// A worker may have used a link that came after the last listing, or is in an ignored folder. So
// that's ruled out before it's announced.
fn Announced.checked_findings(self, edit survey: Survey) -> List<Finding> {
  findings = survey.latest_findings()
  suspects = findings.filter(finding => @is_newly_mixed(finding))
  if suspects.is_empty() { return findings }
  survey.find_links(suspects, :into_ignored)
  survey.latest_findings()
}

fn Announced.newly_mixed(edit self, edit survey: Survey) -> Text {
  findings = @checked_findings(edit survey)
  report = Report { findings, releases: survey.releases, casebook: survey.casebook }
  news = aside.compute(() => {
    findings
      .filter_map(finding => {
        if @is_newly_mixed(finding) { report.describe(finding, @lists) } else { none }
      })
      .join("")
  })

  @mixed = Set.of(findings.filter(finding => restart.is_mixed(finding)).map(key_of))
  news
}

fn Announced.new_order(edit self, edit survey: Survey) -> Text {
  order = report.restart_order(survey.latest_findings())
  if order == @order { return "" }
  @order = order
  order
}

fn print_news(news: Str) {
  if not news.is_empty() { io.write_stdout("At {time.format(Clock.now())}:\n{news}\n") }
}

type Watch { lookout: Lookout, announced: Announced, chores: Chores }

// Judges what the scout has gathered, and announces what's new.
fn Watch.review(edit self, edit survey: Survey) {
  has_looked = @lookout.take_has_looked()
  var news = ""
  for departed in survey.scout.take_departed() {
    survey.catch_up()
    survey.recall(departed)
    @chores.list_if_due(edit survey)
    news.add(@announced.newly_mixed(edit survey))
  }

  survey.catch_up()
  survey.forget_unused_releases()
  @chores.list_if_due(edit survey)
  if has_looked { @chores.comparing.run_if_due(() => survey.compare_all()) }
  news.add(@announced.newly_mixed(edit survey))
  if has_looked { news.add(@announced.new_order(edit survey)) }
  print_news(news)
}

fn Watch.take_turn(edit self, edit survey: Survey) {
  @lookout.round(edit survey.scout)
  if @lookout.has_looked or survey.has_urgent_news() { @review(edit survey) }
  if @lookout.is_listening() { @chores.list_if_due(edit survey) }
}

// Answers each question that the watch has caught up with, by one report for them all.
fn Watch.answer_questions(edit self, edit survey: Survey, edit desk: Desk) {
  if not desk.has_question_before(Int.max_value()) { return }
  known_until = @lookout.known_until(edit survey.scout)
  desk.keep_in_touch()
  if not desk.has_question_before(known_until) { return }

  // The answer has to go by what the releases hold now, so no chore can wait for its turn.
  @lookout.look_out_of_turn(edit survey.scout)
  @chores = Chores.new()
  @review(edit survey)

  findings = desk.without_askers(survey.latest_findings())
  doubts = Doubts { is_link_broken: survey.releases.is_link_broken(), gaps: Covered.gaps() }
  report = Report { findings, releases: survey.releases, casebook: survey.casebook, doubts }
  opened = desk.opened
  desk.answer(known_until, aside.compute(() => Answer.of(report, opened)))
}

// Runs until the time is up or the task is canceled. Only the pause can be canceled, because a
// canceled read would go into the evidence as an unreadable file.
fn Watch.run(
  edit self,
  edit survey: Survey,
  edit state: State?,
  edit desk: Desk?,
  total: Duration,
) {
  end = Clock.monotonic() + total
  @lookout.wait_for_coverage()
  var next_save = Clock.monotonic() + save_interval
  while Clock.monotonic() < end and not tasks.is_canceled() {
    tasks.uncanceled(forever, () => {
      @take_turn(edit survey)
      if edit desk is some(open) { @answer_questions(edit survey, edit open) }

      if Clock.monotonic() >= next_save and edit state is some(kept) {
        @review(edit survey)

        // To stop here would lose the very evidence that couldn't be saved.
        kept.save(survey.evidence(), survey.scout.releases) catch e {
          Log.line("halfold: will try again to save: {e}")
        }

        next_save = Clock.monotonic() + save_interval
      }
    })

    pause = min(save_interval, min(@lookout.next_round(), end) - Clock.monotonic())
    if edit desk is some(open) { open.wait(pause) } else { _ = tasks.sleep(pause) }
  }

  tasks.uncanceled(forever, () => {
    if desk.take() is some(open) { open.close(survey.scout.releases) }
    @lookout.finish(edit survey.scout)
    @review(edit survey)
  })
}

// Returns the gaps in what it could hear, as they were at the end.
pub fn watch(
  edit survey: Survey,
  edit state: State?,
  edit desk: Desk?,
  schedule: Schedule,
  lists: Lists,
) -> List<Gap> {
  lookout = Lookout.start(schedule.interval)
  covered = if lookout.is_listening() { copy survey.releases } else { none }
  var running = Watch { lookout, announced: Announced { lists }, chores: Chores.new() }
  with Covered = coverage.Progress.new() {
    _ = tasks.all(
      () => {
        running.run(edit survey, edit state, edit desk, schedule.total)
        tasks.cancel_siblings()
      },
      () => if covered is some(releases) { coverage.keep_covering(releases) },
    )

    Covered.gaps()
  }
}
