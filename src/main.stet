// halfold [OPTIONS] RELEASE...
//
// Names the workers that have loaded files from more than one release.
import cli
import io
import ./releases { Releases }
import ./report { Report }
import ./survey { Survey }
import ./workers { Pid }

// Finds workers whose files no single release explains. Exits with 0 if none is mixed, 1 if any is,
// 2 after an error, and 3 if it can't tell.
data Options {
  folders: List<cli.File>,  // a release's folder
  pids: List<Pid>,          // a worker's process number
}
  where not folders.is_empty(), "name at least one release",
    not pids.is_empty(), "name at least one worker"

Options is cli.Cli { folders as "RELEASE", pids as "-p --pid PID" }

fn run(options: Options) -> report.Outcome {
  releases = Releases.open(options.folders.map(folder => folder.path()))
  var survey = Survey.new(releases, options.pids)
  survey.look()
  findings = survey.findings()
  io.write_stdout(
    Report { findings, releases: survey.releases.present, catalog: survey.catalog }.text()
  )
  report.outcome(findings)
}

fn main() -> u8 {
  options = cli.read<Options>("halfold") catch e { return cli.report(e) }
  outcome = run(options) catch e { return io.report(2, "halfold: {e}") }
  outcome.exit_code
}
