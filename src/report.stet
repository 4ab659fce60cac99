// Words the findings, and decides the exit code.
import bytes { Bytes }
import printf
import ./casebook { Casebook }
import ./catalog { File }
import ./coverage { Gap }
import ./restart
import ./shortlist
import ./survey { Finding }
import ./verdict
import ./workers { Pid, Process }

pub table Outcome | exit_code: u8 {
  clean           | 0
  mixed           | 1
  cannot_tell     | 3
  still_outdated  | 4  // only when a wait runs out
}

// What keeps us from vouching for a deploy, whatever the workers' files show.
pub data Doubts { is_current_link_broken: Bool = false, gaps: List<Gap> = [] }

// An answer keeps the name that older watches send.
pub Doubts is Bytes { is_current_link_broken as "is_link_broken" }

pub fn Doubts.is_empty(self) -> Bool {
  claim result == (not @is_current_link_broken and @gaps.size == 0)

  not @is_current_link_broken and @gaps.is_empty()
}

pub data Report { findings: [Finding], casebook: read Casebook, doubts: Doubts = Doubts {} }

// How much is shown of each mixed worker's conflicting files.
pub type Lists = short | full

pub fn outcome(findings: [Finding], doubts: Doubts) -> Outcome {
  claim (result is :mixed) == any finding in findings { finding.verdict is :mixed(_) }

  claim result is not :still_outdated

  // All is never said to be well because we saw nothing, or couldn't look.
  claim if result is :clean { doubts.is_empty() }
  claim if result is :clean {
    (any finding in findings { finding.verdict is :consistent(_) }) and every finding in findings {
      finding.hidden is none and finding.verdict is :consistent(_) | :unseen
    }
  }

  // And it's always said when some worker fits a release, and the others fit one or use none.
  claim if doubts.is_empty()
      and (any finding in findings { finding.verdict is :consistent(_) })
      and every finding in findings {
        finding.hidden is none and finding.verdict is :consistent(_) | :unseen
      } {
    result is :clean
  }

  if findings.any(finding => finding.verdict is :mixed(_)) { return :mixed }
  has_doubt = not doubts.is_empty()
    or findings.any(finding => finding.hidden is not none or finding.verdict is :undecided(_))
  if has_doubt or findings.all(finding => finding.verdict is :unseen) {
    :cannot_tell
  } else {
    :clean
  }
}

fn folder_name(release: Str) -> Str { release.cut_last('/').1 else release }

// A release goes by its folder's name, unless another release has the same one.
fn Report.name(self, release: Str) -> Text {
  name = folder_name(release)
  is_shared = @casebook.releases.any(other => other != release and folder_name(other) == name)
  printf.replace_control_chars(if is_shared { release } else { name })
}

fn Report.names(self, releases: [Text]) -> Text {
  releases.map(release => @name(release)).join(", ")
}

fn label(process: Process) -> Text {
  "{process.pid} ({printf.replace_control_chars(process.name)})"
}

// `names` has the name of each release that may explain the worker.
fn Report.conflict_line(self, file: File, names: Map<Text, Text>) -> Text {
  var same = List<Str>(), unknown = List<Str>()
  for release, name in names {
    match @casebook.catalog.fit(file, release) {
      :same => same.push(name)
      :unknown => unknown.push(name)
      :different => {}
    }
  }

  path = "{names[file.place.release]}/{printf.replace_control_chars(file.place.path)}"
  perhaps = if unknown.is_empty() { "" } else { " and perhaps {unknown.join(", ")}" }
  "  {path} fits only {same.join(", ")}{perhaps}\n"
}

fn Report.conflict_list(self, pid: Pid, conflicts: [File], lists: Lists) -> Text {
  files = conflicts.sorted_by(file => (file.place.release[..], file.place.path[..]))
  shown = match lists {
    :full => List.filled_by(files.size, at => at)

    // The worker may have loaded from a removed release that none of its conflicts came from.
    :short => shortlist.pick(files, @casebook.candidates(pid), @casebook.catalog)
  }

  candidates = verdict.candidates(conflicts, @casebook.releases)
  names = Map.of(candidates, release => (release, @name(release)))
  var text = ""
  for at in shown { text.add(@conflict_line(files[at], names)) }

  rest = files.size - shown.size
  if rest > 0 {
    text.add("  and {rest.with_commas()} more (see --all-files)\n")
  }

  text
}

pub fn Report.describe(self, finding: Finding, lists: Lists) -> Text {
  files = finding.file_count.with_noun("file", "files")
  var text = "Worker {label(finding.process)} "
  match finding.verdict {
    :unseen => text.add("hasn't been seen using a release.\n")
    :consistent(releases) => text.add("fits {@names(releases)}, by {files}.\n")
    :undecided(releases) => {
      text.add("is undecided: some of its files couldn't be compared with {@names(releases)}.\n")
    }
    :mixed(conflicts) => {
      text.add("is MIXED: no single release explains its {files}.\n")
      text.add(@conflict_list(finding.process.pid, conflicts, lists))
    }
  }

  if finding.is_outdated and finding.verdict is not :mixed(_) {
    text.add("  It's outdated, so the next file that it loads could make it mixed.\n")
  }

  if finding.hidden is some(reason) { text.add("  Its files couldn't be listed: {reason}\n") }
  text
}

pub fn restart_order(findings: [Finding]) -> Text {
  describe_order(restart.order(findings), findings)
}

pub fn describe_order(order: [Finding], findings: [Finding]) -> Text {
  if order.is_empty() { return "No restart is suggested.\n" }

  var text = "Restart in this order:\n"
  for at, finding in order {
    health = if restart.is_mixed(finding) { "mixed" } else { "outdated" }
    is_parent = restart.is_above_mixed(finding, findings)
    note = if is_parent { ", and a mixed worker descends from it" } else { "" }
    text.add("  {at + 1}. {label(finding.process)}: {health}{note}\n")
  }

  text
}

pub fn Report.heading(self) -> Text {
  var text = "Releases: {@names(@casebook.releases)}\n"
  if @casebook.current is some(current) {
    note = if @doubts.is_current_link_broken { " (but the link now leads nowhere)" } else { "" }
    text.add("Current: {@name(current)}{note}\n")
  }

  text
}

pub fn tally(findings: [Finding]) -> Text {
  mixed = findings.count(finding => restart.is_mixed(finding))
  "{findings.size.with_noun("worker", "workers")}, {mixed} mixed.\n"
}

pub fn Report.text(self, lists: Lists) -> Text {
  @heading()
    + @findings.map(finding => @describe(finding, lists)).join("")
    + tally(@findings)
    + restart_order(@findings)
}
