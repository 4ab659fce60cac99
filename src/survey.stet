// Compares what the scout has gathered with the releases, and makes a finding for each worker.
import ./casebook { Casebook, Judgment }
import ./catalog { Catalog }
import ./hashing { Digests }
import ./releases { Depth, Listing, Releases }
import ./restart
import ./roster { Departed }
import ./scout { Idle, Meanwhile, News, Scout }
import ./selection { Selection }
import ./state { Evidence }
import ./verdict { Verdict }
import ./workers { Identity, Pid, Process, Workers }

pub data Finding {
  process: Process,
  ancestors: List<Pid>,
  verdict: Verdict,
  file_count: Size,
  is_outdated: Bool,  // Its files rule out the current release.
  hidden: Text?,      // why its files couldn't be listed at the last look
}

fn Finding.is_fine(self) -> Bool { @verdict is :unseen | :consistent(_) and not @is_outdated }

pub fn newly_mixed(findings: [Finding], called_mixed: Set<Identity>) -> List<Finding> {
  findings.filter(
    finding => restart.is_mixed(finding) and not called_mixed.has(finding.process.identity())
  )
}

// All but `scout` is as it was when the survey last caught up with that. Each method that can take
// long has `meanwhile` tend the scout as it goes, so that a watch never stops gathering.
pub type Survey {
  pub readonly scout: Scout,
  pub readonly casebook: Casebook,
  pub readonly needs_listing: Bool = true,  // A release has come, gone or become current.
  running: Map<Pid, Process> = Map(),
  hidden: Map<Pid, Text> = Map(),
  was_current_link_broken: Bool = false,
  recalled: Set<Pid> = Set(),
}
  // The casebook has what the scout last handed over, so the scout's marks show all that's stale.
  claim every pid, worker in @casebook.workers.by_pid {
    @recalled.has(pid) or identical(@scout.roster.handed_over.get(pid)?.files, worker.files)
  }

  // So the workers that are judged stay as they were when it last caught up.
  claim every pub method except [resume, catch_up, look, recall, lend_scout] {
    identical(@casebook.workers, old @casebook.workers)
  }

pub fn Survey.new(take releases: Releases, take selection: Selection) -> Survey {
  Survey {
    casebook: Casebook.new(releases.ignored, Catalog.new(), none),
    scout: Scout.new(releases, selection),
  }
}

// Whoever gathers with the scout has to leave its news for `catch_up`, which the claim above
// checks.
pub fn Survey.lend_scout(self) -> edit Scout { @scout }

// Works something out from the casebook, on another thread.
pub fn Survey.compute_aside<R: Copy + Owned>(
  edit self,
  edit meanwhile: any Meanwhile,
  job: pure fn(Casebook) -> R,
) -> R {
  @scout.compute_aside(edit meanwhile, () => job(@casebook))
}

// Carries on from an earlier run's evidence.
pub fn Survey.resume(edit self, take evidence: Evidence) {
  Evidence { workers, catalog, current } = take evidence
  @casebook = Casebook.new(@casebook.ignored, catalog, current)
  @scout.resume(workers)
}

pub fn Survey.evidence(self) -> Evidence {
  Evidence {
    workers: @scout.roster.workers,
    catalog: @casebook.catalog,
    current: @casebook.current,
  }
}

// Whether a release has come, gone or become current, or a worker has left without a judgment.
pub fn Survey.has_urgent_news(self) -> Bool {
  not @scout.deploys.is_empty() or not @scout.roster.departed.is_empty()
}

// Whether the current link leads nowhere now, or did at the moment that the findings go by.
pub fn Survey.is_current_link_broken(self) -> Bool {
  @was_current_link_broken or @scout.releases.is_current_link_broken()
}

spec fn Survey.is_caught_up(self) -> Bool { identical(@casebook.workers, @scout.roster.workers) }

// Takes in what the scout has gathered.
pub fn Survey.catch_up(edit self) {
  // The workers that are judged from now on are the scout's, with just the files that it has.
  claim @is_caught_up() and identical(@scout.roster.workers, old @scout.roster.workers)
  claim @casebook.releases == @scout.releases.present
    and @casebook.current == @scout.releases.current

  News { deploys, changed, used } = @scout.take_news()
  stale = changed.union(replace(edit @recalled, Set()))
  for deploy in deploys {
    @casebook.follow_deploy(deploy.workers, deploy.present, deploy.current)
    @needs_listing = true
  }

  @casebook.follow(@scout.roster.workers, stale)
  @casebook.set_releases(@scout.releases.present, @scout.releases.current)
  for release, places in used.keys().group_by(place => copy place.release) {
    @casebook.note_files(release, places.map(place => copy place.path))
  }

  @was_current_link_broken = @scout.releases.is_current_link_broken()
  @running = @scout.running
  @hidden = @scout.hidden
}

// Brings back workers that have left, until the survey next catches up.
pub fn Survey.recall(edit self, departed: Departed) {
  for _, worker in departed {
    @recalled.add(worker.process.pid)
    @casebook.put(worker)
  }
}

// This keeps a long watch from growing with each release that there has ever been.
pub fn Survey.forget_unused_releases(edit self) {
  if @casebook.forget_unused_releases() { Digests.forget_idle() }
}

// Adds the files that each worker has open or mapped right now.
pub fn Survey.look(edit self) {
  claim if succeeds { @is_caught_up() }

  @scout.look()
  @scout.read_the_rest((edit _) => {})
  @catch_up()
  @forget_unused_releases()
}

// Notes which files a release has, so that one that's removed before it's ever compared isn't taken
// for one that the release never had, and where its symlinks lead.
fn Survey.note_listing(edit self, release: Text, listing: Listing, edit meanwhile: any Meanwhile) {
  @casebook.note_files(release, listing.files)
  @casebook.note_borrowed(release, listing.borrowed)
  @casebook.note_inner_links(release, listing.inner_links)

  // Once the release is removed, these bytes are all that there is to go by.
  known = listing.files.filter(path => @casebook.catalog.belief(release, path) is :bytes(_))
  @casebook.learn(
    @scout.run_aside(edit meanwhile, () => hashing.look_up(Set.of([release]), Set.of(known)))
  )
}

// Returns the number of files.
pub fn Survey.list_releases(edit self, edit meanwhile: any Meanwhile) -> Int {
  releases = copy @scout.releases
  var count = 0
  for release in copy @casebook.releases {
    listing = @scout.run_aside(edit meanwhile, () => releases.list(release))
    @note_listing(release, listing, edit meanwhile)
    count += listing.files.size + listing.borrowed.size
  }

  @needs_listing = false
  count
}

// Looks for inner links that these workers may have opened their files by.
fn Survey.find_inner_links(
  edit self,
  findings: [Finding],
  depth: Depth,
  edit meanwhile: any Meanwhile,
) {
  var origins = Set<Text>()
  for finding in findings {
    for place, _ in @casebook.workers.by_pid[finding.process.pid].files {
      if not origins.has(place.release) { origins.add(place.release) }
    }
  }

  releases = copy @scout.releases
  for release in origins {
    links = @scout.run_aside(edit meanwhile, () => releases.inner_links(release, depth))
    @casebook.note_inner_links(release, links)
  }
}

// Looks up what each release holds at the paths that these workers used, and returns the number of
// lookups.
fn Survey.compare(edit self, pids: [Pid], edit meanwhile: any Meanwhile) -> Int {
  claim @casebook.has_same_subjects(old @casebook)

  // No file is left out, in any release that its worker may be running.
  claim before hashing.look_up(releases, paths) { old @casebook.covers(pids, releases, paths) }
  claim if succeeds {
    any hashing.look_up(_, _) returned found {
      every release: Text, path: Text {
        @casebook.catalog.contents(release, path)
          == casebook.after_learning(old @casebook.catalog, found, release, path)
      }
    }
  }

  (releases, paths) = @scout.compute_aside(edit meanwhile, () => @casebook.places_to_compare(pids))
  @casebook.learn(@scout.run_aside(edit meanwhile, () => hashing.look_up(releases, paths)))
  releases.size * paths.size
}

// Reads the releases again for every worker, since a file may have arrived late or been edited.
// Returns the number of files that it looked at.
pub fn Survey.compare_all(edit self, edit meanwhile: any Meanwhile) -> Int {
  @compare(@casebook.workers.by_pid.keys(), edit meanwhile)
}

spec fn judgment_in(finding: Finding) -> Judgment {
  Judgment {
    verdict: finding.verdict,
    file_count: finding.file_count,
    is_outdated: finding.is_outdated,
  }
}

fn Survey.ancestors(self, process: Process) -> List<Pid> {
  workers = @casebook.workers
  selection.ancestors(
    workers.under_forebear(process),
    pid => workers.under_forebear(try @running.get(pid)),
  )
}

fn Survey.finding(self, pid: Pid) -> Finding {
  claim @casebook.workers.by_pid.get(pid)?.process == result.process and result.process.pid == pid
  claim @casebook.judgments.get(pid) == judgment_in(result) and @hidden.get(pid) == result.hidden

  process = @casebook.workers.by_pid[pid].process
  judgment = @casebook.judgments[pid]
  Finding {
    process,
    ancestors: @ancestors(process),
    verdict: judgment.verdict,
    file_count: judgment.file_count,
    is_outdated: judgment.is_outdated,
    hidden: @hidden.get(pid),
  }
}

// Whether each worker has one finding, which says what its files and the catalog show right now.
spec fn Survey.are_right(self, findings: [Finding]) -> Bool {
  workers = @casebook.workers.by_pid
  is_permutation(findings.map(finding => finding.process.pid), workers.keys())
    and every finding in findings {
      workers.get(finding.process.pid) is some(worker)
        and finding.process == worker.process
        and @casebook.is_right(judgment_in(finding), @casebook.counted(worker))
    }
}

// Whether each of these workers has a finding that goes by its own files, and by no others.
spec fn Survey.go_by(self, findings: [Finding], workers: Workers) -> Bool {
  every _, worker in workers.by_pid {
    any finding in findings {
      finding.process == worker.process
        and @casebook.is_right(judgment_in(finding), @casebook.counted(worker))
    }
  }
}

// Reads the releases for these workers, and returns every finding, in the order of their numbers.
fn Survey.findings_after_comparing(
  edit self,
  compared: [Pid],
  edit meanwhile: any Meanwhile,
) -> List<Finding> {
  claim if succeeds { Survey.compare(_, compared, _) returned _ }
  claim @casebook.has_same_subjects(old @casebook)
  claim if succeeds { @are_right(result) }

  _ = @compare(compared, edit meanwhile)
  @casebook.judge_all(() => meanwhile.tend_all(edit @scout))
  pids = @casebook.workers.by_pid.keys().sorted()
  findings = pids.map(pid => @finding(pid))
  prove findings.map(finding => finding.process.pid) == pids
  findings
}

// To keep a watch cheap, this only reads the releases for the workers that need a new judgment.
pub fn Survey.latest_findings(edit self, edit meanwhile: any Meanwhile) -> List<Finding> {
  claim @casebook.has_same_subjects(old @casebook)
  claim if succeeds { @are_right(result) }
  claim if succeeds and (old self).is_caught_up() { @go_by(result, old @scout.roster.workers) }
  claim if succeeds {
    any Survey.compare(_, pids, _) returned _ {
      every pid, _ in @casebook.workers.by_pid {
        pids.has(pid) or (old @casebook.judgments).has(pid)
      }
    }
  }

  @findings_after_comparing(@casebook.unjudged(), edit meanwhile)
}

// Judges every worker against what the releases hold now.
fn Survey.findings(edit self, edit meanwhile: any Meanwhile) -> List<Finding> {
  claim @casebook.has_same_subjects(old @casebook)
  claim if succeeds { @are_right(result) }
  claim if succeeds {
    any Survey.compare(_, pids, _) returned _ {
      every pid, _ in @casebook.workers.by_pid { pids.has(pid) }
    }
  }

  @findings_after_comparing(@casebook.workers.by_pid.keys(), edit meanwhile)
}

// A worker may have used an inner link that came after the last listing, or is in an ignored
// folder. So that's ruled out before it's called mixed, unless it has been already.
pub fn Survey.double_check(
  edit self,
  take findings: List<Finding>,
  called_mixed: Set<Identity>,
  edit meanwhile: any Meanwhile,
) -> List<Finding> {
  proved require @are_right(findings)
  claim @casebook.has_same_subjects(old @casebook)
  claim if succeeds { @are_right(result) }

  suspects = newly_mixed(findings, called_mixed)
  if suspects.is_empty() { return findings }
  @find_inner_links(suspects, :into_ignored, edit meanwhile)
  @latest_findings(edit meanwhile)
}

// The findings for the report that ends a run.
pub fn Survey.final_findings(edit self, will_be_saved: Bool) -> List<Finding> {
  proved require @is_caught_up()
  claim @casebook.has_same_subjects(old @casebook)
  claim if succeeds { @are_right(result) }
  claim if succeeds { @go_by(result, old @scout.roster.workers) }

  // The next run may find a release half removed, and a release's symlinks may yet explain a
  // worker's files. Otherwise it isn't worth listing them all.
  var idle = Idle {}
  if will_be_saved or @latest_findings(edit idle).any(finding => not finding.is_fine()) {
    _ = @list_releases(edit idle)
  } else {
    @find_inner_links(@latest_findings(edit idle), :usual, edit idle)
  }

  findings = @findings(edit idle)
  @double_check(findings, Set(), edit idle)
}
