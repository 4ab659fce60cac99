import io
import system { FakeDisk }
import ./kernel { Kernel }
import ./releases { Layout }
import ./scout { Idle }
import ./machine { FakeKernel, deploy_two_releases, end_process, r1, r2, run_process, web, write }

with Fs, Disk, FileInfo, FileControl = FakeDisk.new(), Kernel = FakeKernel {}

fn new_survey() -> Survey {
  deploy_two_releases()
  releases = Releases.open(Layout { folders: ["/srv/releases/r1", "/srv/releases/r2"] })
  Survey.new(releases, Selection { names: ["web"], own_pid: 2 })
}

// Looks while the process has these files mapped, and returns its verdict.
fn Survey.see(edit self, process: Process, mapped: [Str]) -> Verdict {
  run_process(process, mapped)
  @look()
  var idle = Idle {}
  [finding] = @findings(edit idle) else panic("there's one worker")
  finding.verdict
}

test "files that are seen at different times add up" {
  var survey = new_survey()
  expect survey.see(web(7), ["/usr/lib/libc.so"]) == :unseen
  expect survey.see(web(7), ["{r2}/lib.so"]) == :consistent([r1, r2])
  expect survey.see(web(7), ["{r1}/app.so"]) == :consistent([r1])
  expect survey.see(web(7), ["{r2}/form.html"]) is :mixed([_, _])
  expect survey.see(web(7), []) is :mixed([_, _])
}

test "a new process with the same number starts afresh" {
  var survey = new_survey(), idle = Idle {}
  expect survey.see(web(7), ["{r1}/app.so"]) == :consistent([r1])
  expect survey.see(Process { ..web(7), started: 101 }, ["{r2}/form.html"]) == :consistent([r2])
  end_process(web(7))
  survey.look()
  expect survey.findings(edit idle).is_empty()
}

test "removing a release changes no verdict" {
  var survey = new_survey()
  expect survey.see(web(7), ["{r1}/app.so", "{r2}/lib.so"]) == :consistent([r1])
  io.remove("/srv/releases/r1/lib.so")
  expect survey.see(web(7), ["{r1}/app.so"]) == :consistent([r1])
  io.remove_tree("/srv/releases/r1")
  expect survey.see(web(7), ["{r1}/app.so (deleted)"]) == :consistent([r1])
}

test "a release that was removed before a file could be compared isn't ruled out" {
  var survey = new_survey()
  expect survey.see(web(7), ["{r1}/app.so"]) == :consistent([r1])
  io.remove_tree("/srv/releases/r1")
  expect survey.see(web(7), ["{r2}/form.html"]) == :undecided([r1])
}

test "a file that has been replaced isn't taken for its replacement" {
  var survey = new_survey()
  expect survey.see(web(7), ["{r1}/lib.so (deleted)"]) == :consistent([r1])
}

test "a name that really ends in (deleted) is an ordinary file" {
  var survey = new_survey()
  for release in [r1, r2] { write("{release}/odd (deleted)", "same") }
  expect survey.see(web(7), ["{r1}/odd (deleted)"]) == :consistent([r1, r2])
}

test "a worker that can't be read keeps its evidence" {
  var survey = new_survey(), idle = Idle {}
  _ = survey.see(web(7), ["{r1}/app.so"])
  Fs.denied = ["/proc/7/maps"]
  survey.look()
  expect survey.findings(edit idle) is [Finding { verdict: :consistent(_), hidden: some(_), .. }]
}

test "a worker that changes its name stays a worker" {
  var survey = new_survey()
  _ = survey.see(web(7), ["{r1}/app.so"])
  expect survey.see(Process { ..web(7), name: "busy" }, ["{r2}/form.html"]) is :mixed(_)
}

test "a removed release is forgotten along with its last worker" {
  var survey = new_survey()
  _ = survey.see(web(7), ["{r1}/app.so"])
  io.remove_tree("/srv/releases/r1")
  survey.look()
  expect survey.casebook.catalog.releases.has(r1)
  end_process(web(7))
  survey.look()
  expect survey.casebook.catalog.releases.keys() == [r2]
}

test "what's looked up for one worker corrects the remembered judgment of another" {
  var survey = new_survey(), idle = Idle {}
  run_process(web(7), ["{r1}/late.so"])
  write("{r1}/late.so", "late")
  survey.look()
  expect survey.latest_findings(edit idle)[0].verdict == :consistent([r1])

  write("{r2}/late.so", "late")
  run_process(web(8), ["{r2}/late.so"])
  survey.look()
  expect survey.latest_findings(edit idle).map(finding => finding.verdict)
    == [:consistent([r1, r2]), :consistent([r1, r2])]
}

test "comparing again looks once at each used path in each release" {
  var survey = new_survey(), idle = Idle {}
  run_process(web(7), ["{r1}/app.so", "{r1}/lib.so"])
  run_process(web(8), ["{r2}/lib.so"])
  survey.look()
  expect survey.compare_all(edit idle) == 4
}

test "a release that a worker is seen to have a removed file from isn't taken to lack it" {
  var survey = new_survey()
  io.remove("/srv/releases/r1/lib.so")
  mapped: List<Str> = [
    "/srv/releases/r1/app.so",
    "/srv/releases/r1/lib.so (deleted)",
    "/srv/releases/r2/lib.so",
  ]
  expect survey.see(web(7), mapped) == :undecided([r1])
}
