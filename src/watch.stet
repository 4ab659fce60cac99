// Keeps surveying, and says when a worker becomes mixed or the restart order changes.
//
// Judging and answering can take many seconds, and evidence doesn't wait. So all long work is done
// aside, while the lookout keeps the scout gathering, and the coverage runs as a task of its own.
import io
import tasks
import time
import ./answer { Answer }
import ./aside
import ./coverage { Covered, Gap }
import ./desk { Desk, message_for }
import ./lookout { Lookout }
import ./report { Doubts, Lists, Report }
import ./restart
import ./scout { Scout }
import ./state { State }
import ./survey { Finding, Survey }
import ./workers { Pid }

pub data Schedule { interval: Duration, total: Duration }

const save_interval = 1m

// A question waits for the next rounds of both the lookout and the coverage, which aren't in step.
const short_pause = 20ms

// An answer that's worded in this time doesn't have to wait for another review to end.
const head_start = 500ms

// Spaces out a job that goes through many files, so that its share of a core doesn't grow with
// them.
type Pace { rest_per_file: Duration, due: MonotonicTime }

fn Pace.new(rest_per_file: Duration) -> Pace { Pace { rest_per_file, due: Clock.monotonic() } }

// The job returns the number of files that it went through.
fn Pace.run_if_due<E>(edit self, job: fn() -> Int fails E) {
  if Clock.monotonic() < @due { return }
  files = job()
  @due = Clock.monotonic() + @rest_per_file * files
}

// A file takes a few microseconds, so together these use less than 1% of a core.
type Chores { comparing: Pace, listing: Pace }

fn Chores.new() -> Chores { Chores { comparing: Pace.new(1ms), listing: Pace.new(10ms) } }

// A deploy can't wait for its turn, since the old release may be removed next.
fn Chores.list_if_due<E>(edit self, edit survey: Survey, meanwhile: fn(edit Scout) fails E) {
  if survey.needs_listing { @listing.due = Clock.monotonic() }
  @listing.run_if_due(() => survey.list_releases(meanwhile))
}

// What has been printed, so that it isn't repeated. A worker is its number and its start time.
type Announced { lists: Lists, mixed: Set<(Pid, Int)> = Set(), order: Text = "" }

fn key_of(finding: Finding) -> (Pid, Int) { (finding.process.pid, finding.process.started) }

fn Announced.is_newly_mixed(self, finding: Finding) -> Bool {
  restart.is_mixed(finding) and not @mixed.has(key_of(finding))
}

// A worker may have used a link that came after the last listing, or is in an ignored folder. So
// that's ruled out before it's announced.
fn Announced.checked_findings<E>(
  self,
  edit survey: Survey,
  meanwhile: fn(edit Scout) fails E,
) -> List<Finding> {
  findings = survey.latest_findings(meanwhile)
  suspects = findings.filter(finding => @is_newly_mixed(finding))
  if suspects.is_empty() { return findings }
  survey.find_links(suspects, :into_ignored, meanwhile)
  survey.latest_findings(meanwhile)
}

fn Announced.describe_new(self, judged: Report) -> Text {
  judged.findings
    .filter(finding => @is_newly_mixed(finding))
    .map(finding => judged.describe(finding, @lists))
    .join("")
}

// Returns the workers that have become mixed, and the restart order if that's wanted and is new.
fn Announced.news<E>(
  edit self,
  edit survey: Survey,
  wants_order: Bool,
  meanwhile: fn(edit Scout) fails E,
) -> Text {
  findings = @checked_findings(edit survey, meanwhile)
  judged = Report { findings, releases: survey.releases, casebook: survey.casebook }
  (workers, order) = aside.compute(
    () => (
      @describe_new(judged),
      if wants_order { report.restart_order(findings) } else { @order },
    ),
    () => meanwhile(edit survey.scout),
  )

  @mixed.clear()
  for finding in findings {
    if restart.is_mixed(finding) { @mixed.add(key_of(finding)) }
  }

  if order == @order { return workers }
  @order = order
  workers + order
}

// Judges what the scout has gathered, and returns what there is to announce.
fn judge_news<E>(
  edit survey: Survey,
  edit announced: Announced,
  edit chores: Chores,
  has_looked: Bool,
  meanwhile: fn(edit Scout) fails E,
) -> Text {
  var news = ""
  for departed in survey.scout.take_departed() {
    survey.catch_up()
    survey.recall(departed)
    chores.list_if_due(edit survey, meanwhile)
    news.add(announced.news(edit survey, false, meanwhile))
  }

  survey.catch_up()
  survey.forget_unused_releases()
  chores.list_if_due(edit survey, meanwhile)
  if has_looked {
    chores.comparing.run_if_due(() => survey.compare_all(meanwhile))
  }

  news + announced.news(edit survey, has_looked, meanwhile)
}

fn attend(edit lookout: Lookout, edit scout: Scout, edit desk: Desk?) {
  lookout.keep_up(edit scout)
  if edit desk is some(open) { open.keep_in_touch() }
}

// What has to go on during any long work.
fn carry_on(edit lookout: Lookout, edit scout: Scout, edit desk: Desk?) {
  attend(edit lookout, edit scout, edit desk)
  scout.read_the_rest((edit same) => attend(edit lookout, edit same, edit desk))
}

type Watch { lookout: Lookout, announced: Announced, chores: Chores }

fn Watch.review(edit self, edit survey: Survey, edit desk: Desk?) {
  has_looked = @lookout.take_has_looked()
  news = judge_news(
    edit survey,
    edit @announced,
    edit @chores,
    has_looked,
    (edit scout) => carry_on(edit @lookout, edit scout, edit desk),
  )

  // Nobody may ever read this, so the askers aren't told to wait for it.
  if not news.is_empty() {
    aside.run(
      () => io.write_stdout("At {time.format(Clock.now())}:\n{news}\n"),
      () => @lookout.keep_up(edit survey.scout),
    )
  }
}

// All that a watch does when nobody is asking, apart from saving.
fn Watch.take_turn(edit self, edit survey: Survey, edit desk: Desk?) {
  carry_on(edit @lookout, edit survey.scout, edit desk)
  if @lookout.has_looked or survey.has_urgent_news() {
    @review(edit survey, edit desk)
  } else if @lookout.is_listening() {
    @chores.list_if_due(edit survey, (edit scout) => carry_on(edit @lookout, edit scout, edit desk))
  }
}

// The link may have broken since the survey caught up.
fn doubts_now(survey: Survey) -> Doubts {
  is_link_broken = survey.releases.is_link_broken() or survey.scout.releases.is_link_broken()
  Doubts { is_link_broken, gaps: Covered.gaps() }
}

// Answers each question that the watch has caught up with, by one report for them all.
fn Watch.answer_questions(edit self, edit survey: Survey, edit desk: Desk?) {
  if desk?.has_questions() != true { return }
  questions = desk?.questions_before(@lookout.known_until(edit survey.scout)) else return
  if questions.is_empty() { return }

  // The answer has to go by what the releases hold now, so no chore can wait for its turn.
  @lookout.look_out_of_turn(edit survey.scout)
  @chores = Chores.new()
  @take_turn(edit survey, edit desk)

  // It's worded from a copy, so that the watch can go on as if nobody had asked.
  everyone = survey.latest_findings((edit scout) => carry_on(edit @lookout, edit scout, edit desk))
  findings = desk?.without_askers(everyone) else return
  opened = desk?.opened else return
  releases = copy survey.releases
  casebook = copy survey.casebook
  full = Report { findings, releases, casebook, doubts: doubts_now(survey) }
  began = Clock.monotonic()
  message = aside.compute(
    () => message_for(Answer.of(full, opened)),
    () => {
      carry_on(edit @lookout, edit survey.scout, edit desk)
      if Clock.monotonic() - began > head_start { @take_turn(edit survey, edit desk) }
    },
  )

  if edit desk is some(open) { open.answer(questions, message) }
}

fn Watch.save(edit self, edit survey: Survey, edit state: State, edit desk: Desk?) {
  @review(edit survey, edit desk)
  releases = copy survey.scout.releases

  // To stop here would lose the very evidence that couldn't be saved.
  state.save(
    survey.evidence(),
    releases,
    () => carry_on(edit @lookout, edit survey.scout, edit desk),
  ) catch e {
    Log.line("halfold: will try again to save: {e}")
  }
}

// Runs until the time is up or the task is canceled. Only the pause can be canceled, because a
// canceled read would go into the evidence as an unreadable file.
fn Watch.run(
  edit self,
  edit survey: Survey,
  edit state: State?,
  edit desk: Desk?,
  total: Duration,
) {
  end = Clock.monotonic() + total
  @lookout.wait_for_coverage()
  var next_save = Clock.monotonic() + save_interval
  while Clock.monotonic() < end and not tasks.is_canceled() {
    tasks.uncanceled(forever, () => {
      @take_turn(edit survey, edit desk)
      @answer_questions(edit survey, edit desk)
      if Clock.monotonic() >= next_save and edit state is some(kept) {
        @save(edit survey, edit kept, edit desk)
        next_save = Clock.monotonic() + save_interval
      }
    })

    // A question or a look may have come during that.
    has_work = desk?.has_questions() == true or @lookout.has_looked
    longest = if has_work { short_pause } else { save_interval }
    pause = min(longest, min(@lookout.next_round(), end) - Clock.monotonic())
    if edit desk is some(open) { open.wait(pause) } else { _ = tasks.sleep(pause) }
  }

  tasks.uncanceled(forever, () => {
    if desk.take() is some(open) { open.close(survey.scout.releases) }
    @lookout.finish(edit survey.scout)
    survey.scout.read_the_rest()
    @review(edit survey, edit desk)
  })
}

// Returns the gaps in what it could hear, as they were at the end.
pub fn watch(
  edit survey: Survey,
  edit state: State?,
  edit desk: Desk?,
  schedule: Schedule,
  lists: Lists,
) -> List<Gap> {
  var running = Watch {
    lookout: Lookout.start(schedule.interval),
    announced: Announced { lists },
    chores: Chores.new(),
  }

  covered = if running.lookout.is_listening() { copy survey.releases } else { none }
  with Covered = coverage.Progress.new() {
    _ = tasks.all(
      () => {
        running.run(edit survey, edit state, edit desk, schedule.total)
        tasks.cancel_siblings()
      },
      () => if covered is some(releases) { coverage.keep_covering(releases) },
    )

    Covered.gaps()
  }
}
