// What a watch tells an asker.
import bytes { Bytes }
import ./report { Doubts, Lists, Outcome, Report }
import ./restart
import ./survey { Finding }
import ./workers { Pid, Ticks }

// Only the watch knows the releases, so it words whatever depends on them.
pub data Answer {
  watch_began: Ticks,  // This tells one watch from the next in the same folder.
  heading: Text,
  findings: List<Finding>,
  descriptions: Map<Pid, Text>,

  // The watch can't know which the asker wants. One from before lists were shortened sends none.
  short_descriptions: Map<Pid, Text>? = none,
  doubts: Doubts = Doubts {},
}

pub Answer is Bytes

fn describe_all(full: Report, lists: Lists) -> Map<Pid, Text> {
  Map.of(full.findings, finding => (finding.process.pid, full.describe(finding, lists)))
}

pub fn Answer.of(full: Report, watch_began: Ticks) -> Answer {
  Answer {
    watch_began,
    heading: full.heading(),
    findings: copy full.findings,
    descriptions: describe_all(full, :full),
    short_descriptions: describe_all(full, :short),
    doubts: full.doubts,
  }
}

// A wait goes on until this is clean.
pub fn Answer.outcome_of_wait(self) -> Outcome {
  spec usual = report.outcome(@findings, @doubts)
  spec has_outdated = any finding in @findings { finding.is_outdated }
  claim result == if usual is :clean and has_outdated { :still_outdated } else { usual }

  // A deploy is never told that all is well while a worker needs a restart, or before any has
  // loaded a file.
  claim if result is :clean {
    (any finding in @findings { finding.verdict is :consistent(_) })
      and every finding in @findings {
        finding.verdict is not :mixed(_) and not finding.is_outdated
      }
  }

  // Nor is it told that its workers only need a restart, if there's any doubt about the deploy.
  claim if not @doubts.is_empty() { result is :mixed | :cannot_tell }

  outcome = report.outcome(@findings, @doubts)
  if outcome is :clean and not restart.order(@findings).is_empty() {
    :still_outdated
  } else {
    outcome
  }
}

// The rest take the numbers that the asker named. With none, it means every worker.
fn Answer.chosen(self, named: [Pid]) -> List<Finding> {
  @findings.filter(finding => named.is_empty() or named.has(finding.process.pid))
}

pub fn Answer.has_worker(self, pid: Pid) -> Bool {
  @findings.any(finding => finding.process.pid == pid)
}

pub fn Answer.outcome(self, named: [Pid]) -> Outcome {
  spec asked = @findings.filter(finding => named.is_empty() or named.has(finding.process.pid))
  spec has_stranger = any pid in named {
    every finding in @findings { finding.process.pid != pid }
  }

  claim (result is :mixed) == any finding in asked { finding.verdict is :mixed(_) }
  claim if has_stranger or not @doubts.is_empty() { result is :mixed | :cannot_tell }
  claim if not has_stranger { result == report.outcome(asked, @doubts) }

  outcome = report.outcome(@chosen(named), @doubts)
  if outcome is :mixed or named.all(pid => @has_worker(pid)) { outcome } else { :cannot_tell }
}

// The full restart order, cut down to the named workers and their ancestors.
pub fn Answer.order(self, named: [Pid]) -> List<Finding> {
  claim result == restart.order(@findings).filter(finding => {
    named.is_empty()
      or named.has(finding.process.pid)
      or @findings.any(
        below => named.has(below.process.pid) and below.ancestors.has(finding.process.pid)
      )
  })

  chosen = @chosen(named)
  restart.order(@findings).filter(finding => {
    pid = finding.process.pid
    named.is_empty() or named.has(pid) or chosen.any(below => below.ancestors.has(pid))
  })
}

pub fn Answer.text(self, named: [Pid], lists: Lists) -> Text {
  chosen = @chosen(named)
  descriptions = if lists is :short and @short_descriptions is some(short) {
    short
  } else {
    @descriptions
  }

  @heading
    + chosen.map(finding => copy descriptions[finding.process.pid]).join("")
    + report.tally(chosen)
    + report.describe_order(@order(named), @findings)
}

pub fn Answer.bare_order(self, named: [Pid]) -> Text {
  @order(named).map(finding => "{finding.process.pid}\n").join("")
}
