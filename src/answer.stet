// What a watch tells an asker.
import bytes { Bytes }
import ./report { Outcome, Report }
import ./survey { Finding }
import ./workers { Pid }

// Only the watch knows the releases, so it words whatever depends on them.
pub data Answer { heading: Text, findings: List<Finding>, descriptions: Map<Pid, Text> }
pub Answer is Bytes

pub fn Answer.of(full: Report) -> Answer {
  Answer {
    heading: full.heading(),
    findings: copy full.findings,
    descriptions: Map.of(full.findings, finding => (finding.process.pid, full.describe(finding))),
  }
}

pub fn Answer.outcome(self) -> Outcome { report.outcome(@findings) }

pub fn Answer.text(self) -> Text {
  @heading
    + @findings.map(finding => copy @descriptions[finding.process.pid]).join("")
    + report.tally(@findings)
    + report.restart_order(@findings)
}
