// Keeps surveying, and says when a worker becomes mixed or the restart order changes.
//
// Judging and answering can take many seconds, and evidence doesn't wait. So all long work is done
// aside while the duties are tended, and the coverage runs as a task of its own.
import io
import tasks
import time
import ./answer { Answer }
import ./aside
import ./coverage { Covered, Gap }
import ./desk { Desk, message_for }
import ./duties { Duties }
import ./lookout { Lookout }
import ./releases { Releases }
import ./report { Doubts, Lists, Report }
import ./restart
import ./state { State }
import ./survey { Survey, newly_mixed }
import ./workers { Identity }

pub data Schedule { interval: Duration, total: Duration }

const save_interval = 1m

// A question waits for the next rounds of both the lookout and the coverage, which aren't in step.
const short_pause = 20ms

// An answer that's worded in this time doesn't have to wait for another review to end.
const head_start = 500ms

// Spaces out a job that goes through many files, so that its share of a core doesn't grow with
// them.
type Pace { rest_per_file: Duration, due: MonotonicTime }

fn Pace.new(rest_per_file: Duration) -> Pace { Pace { rest_per_file, due: Clock.monotonic() } }

// The job returns the number of files that it went through.
fn Pace.run_if_due<E>(edit self, job: fn() -> Int fails E) {
  if Clock.monotonic() < @due { return }
  files = job()
  @due = Clock.monotonic() + @rest_per_file * files
}

// A file takes a few microseconds, so together these use less than 1% of a core.
type Chores { comparing: Pace, listing: Pace }

fn Chores.new() -> Chores { Chores { comparing: Pace.new(1ms), listing: Pace.new(10ms) } }

// What has been printed, so that it isn't repeated.
type Announced { lists: Lists, mixed: Set<Identity> = Set(), order: Text = "" }

fn Announced.describe_new(self, judged: Report) -> Text {
  newly_mixed(judged.findings, @mixed).map(finding => judged.describe(finding, @lists)).join("")
}

// However a watch ends, it has to be closed.
pub type Watch { duties: Duties, announced: Announced, chores: Chores, total: Duration }

// Questions can wait at the desk until the watch is run.
pub fn Watch.new(take desk: Desk?, schedule: Schedule, lists: Lists) -> Watch {
  Watch {
    duties: Duties { lookout: Lookout.new(schedule.interval), desk },
    announced: Announced { lists },
    chores: Chores.new(),
    total: schedule.total,
  }
}

pub fn Watch.close(take self, releases: Releases) {
  if take @duties.desk is some(open) { open.close(releases) }
}

// A deploy can't wait for its turn, since the old release may be removed next.
fn Watch.list_if_due(edit self, edit survey: Survey) {
  if survey.needs_listing { @chores.listing.due = Clock.monotonic() }
  @chores.listing.run_if_due(() => survey.list_releases(edit @duties))
}

// Returns the workers that have become mixed, and the restart order if that's wanted and is new.
fn Watch.news(edit self, edit survey: Survey, wants_order: Bool) -> Text {
  latest = survey.latest_findings(edit @duties)
  findings = survey.double_check(latest, @announced.mixed, edit @duties)
  (workers, order) = survey.compute_aside(
    edit @duties,
    casebook => (
      @announced.describe_new(Report { findings, casebook }),
      if wants_order { report.restart_order(findings) } else { @announced.order },
    ),
  )

  @announced.mixed.clear()
  for finding in findings {
    if restart.is_mixed(finding) { @announced.mixed.add(finding.process.identity()) }
  }

  if order == @announced.order { return workers }
  @announced.order = order
  workers + order
}

// Judges what the scout has gathered, and prints what's new.
fn Watch.review(edit self, edit survey: Survey) {
  has_looked = @duties.lookout.take_has_looked()
  var news = ""
  for departed in survey.lend_scout().take_departed() {
    survey.catch_up()
    survey.recall(departed)
    @list_if_due(edit survey)
    news.add(@news(edit survey, wants_order: false))
  }

  survey.catch_up()
  survey.forget_unused_releases()
  @list_if_due(edit survey)
  if has_looked {
    @chores.comparing.run_if_due(() => survey.compare_all(edit @duties))
  }

  news.add(@news(edit survey, wants_order: has_looked))
  if news.is_empty() { return }

  // Nobody may ever read this, so the askers aren't told to wait for it.
  aside.run(
    () => io.write_stdout("At {time.format(Clock.now())}:\n{news}\n"),
    () => @duties.lookout.tend(edit survey.lend_scout()),
  )
}

// All that a watch does when nobody is asking, apart from saving.
fn Watch.tend_and_review(edit self, edit survey: Survey) {
  @duties.tend_all(edit survey.lend_scout())
  if @duties.lookout.has_looked or survey.has_urgent_news() {
    @review(edit survey)
  } else if @duties.lookout.is_listening() {
    @list_if_due(edit survey)
  }
}

fn Watch.has_questions(self) -> Bool { @duties.desk?.has_questions() == true }

// Answers each question that the watch has caught up with, by one report for them all.
fn Watch.answer_questions(edit self, edit survey: Survey) {
  if not @has_questions() { return }
  known_until = @duties.lookout.known_until(edit survey.lend_scout())
  questions = @duties.desk?.questions_before(known_until) else return
  if questions.is_empty() { return }

  // The answer has to go by what the releases hold now, so no chore can wait for its turn.
  @duties.lookout.look_out_of_turn(edit survey.lend_scout())
  @chores = Chores.new()
  @tend_and_review(edit survey)

  // It's worded from a copy, so that the watch can go on as if nobody had asked.
  everyone = survey.latest_findings(edit @duties)
  findings = @duties.desk?.without_askers(everyone) else return
  opened = @duties.desk?.opened else return
  casebook = copy survey.casebook
  doubts = Doubts { is_current_link_broken: survey.is_current_link_broken(), gaps: Covered.gaps() }
  full = Report { findings, casebook, doubts }
  began = Clock.monotonic()
  message = aside.compute(
    () => message_for(Answer.of(full, opened)),
    () => {
      @duties.tend_all(edit survey.lend_scout())
      if Clock.monotonic() - began > head_start { @tend_and_review(edit survey) }
    },
  )

  if edit @duties.desk is some(open) { open.answer(questions, message) }
}

fn Watch.save(edit self, edit survey: Survey, edit state: State) {
  @review(edit survey)
  releases = copy survey.scout.releases

  // To stop here would lose the very evidence that couldn't be saved.
  state.save(
    survey.evidence(),
    releases,
    () => @duties.tend_all(edit survey.lend_scout()),
  ) catch e {
    Log.line("halfold: will try again to save: {e}")
  }
}

// Waits for the lookout's next round, a question or the end, whichever comes first.
fn Watch.pause(edit self, end: MonotonicTime) {
  // A question or a look may have come during the last turn.
  has_work = @has_questions() or @duties.lookout.has_looked
  longest = if has_work { short_pause } else { save_interval }
  length = min(longest, min(@duties.lookout.next_round(), end) - Clock.monotonic())
  if edit @duties.desk is some(open) { open.wait(length) } else { _ = tasks.sleep(length) }
}

// Hangs up on the askers, and takes in and announces the last reads.
fn Watch.finish(edit self, edit survey: Survey) {
  if @duties.desk.take() is some(open) { open.close(survey.scout.releases) }
  @duties.lookout.finish(edit survey.lend_scout())
  @duties.tend_all(edit survey.lend_scout())
  @review(edit survey)
}

// Goes on until the time is up or the task is canceled. Only the pause can be canceled, because a
// canceled read would go into the evidence as an unreadable file.
fn Watch.take_turns(edit self, edit survey: Survey, edit state: State?) {
  end = Clock.monotonic() + @total
  @duties.lookout.wait_for_coverage()
  var next_save = Clock.monotonic() + save_interval
  while Clock.monotonic() < end and not tasks.is_canceled() {
    tasks.uncanceled(forever, () => {
      @tend_and_review(edit survey)
      @answer_questions(edit survey)
      if Clock.monotonic() >= next_save and edit state is some(kept) {
        @save(edit survey, edit kept)
        next_save = Clock.monotonic() + save_interval
      }
    })

    @pause(end)
  }

  tasks.uncanceled(forever, () => @finish(edit survey))
}

// Returns the gaps in what it could hear, as they were at the end.
pub fn Watch.run(edit self, edit survey: Survey, edit state: State?) -> List<Gap> {
  @duties.lookout.start_listening()
  covered = if @duties.lookout.is_listening() { copy survey.scout.releases } else { none }
  with Covered = coverage.Progress.new() {
    _ = tasks.all(
      () => {
        @take_turns(edit survey, edit state)
        tasks.cancel_siblings()
      },
      () => if covered is some(releases) { coverage.keep_covering(releases) },
    )

    Covered.gaps()
  }
}
