// Keeps surveying, and says when a worker becomes mixed or the restart order changes.
import io
import tasks
import time
import ./report { Report }
import ./restart
import ./survey { Survey }
import ./workers { Pid }

pub data Schedule { interval: Duration, total: Duration }

// What has been printed, so that it isn't repeated. A worker is its number and its start time.
type Announced { mixed: Set<(Pid, Int)> = Set(), order: Text = "" }

fn Announced.news(edit self, report: Report) -> Text {
  var news = "", mixed = Set<(Pid, Int)>()
  for finding in report.findings {
    if not restart.is_mixed(finding) { continue }
    worker = (finding.process.pid, finding.process.started)
    mixed.add(worker)
    if not @mixed.has(worker) { news.add(report.describe(finding)) }
  }

  order = report.restart_order()
  if order != @order { news.add(order) }
  self = Announced { mixed, order }
  news
}

fn announce(edit survey: Survey, edit announced: Announced) {
  findings = survey.latest_findings()
  news = announced.news(Report { findings, releases: survey.releases, catalog: survey.catalog })
  if not news.is_empty() { io.write_stdout("At {time.format(Clock.now())}:\n{news}\n") }
}

// Runs until the time is up or the task is canceled.
pub fn watch(edit survey: Survey, schedule: Schedule) {
  began = Clock.monotonic()
  var announced = Announced {}
  loop {
    // A read that was canceled would go into the evidence as an unreadable file.
    tasks.uncanceled(forever, () => {
      survey.look()
      announce(edit survey, edit announced)
    })

    left = schedule.total - (Clock.monotonic() - began)
    if tasks.sleep(min(schedule.interval, left)) is not :woke or left <= schedule.interval {
      return
    }
  }
}
