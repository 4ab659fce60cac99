// A copy of the evidence, and the judgments that were made from it. To keep a watch cheap, a
// judgment is remembered until something changes that it depends on.
import glob { Gitignore }
import tasks
import ./aside
import ./catalog { Catalog, Contents, File, Place }
import ./inner_links { InnerLink }
import ./verdict { Verdict }
import ./workers { Loaded, Pid, Worker, Workers }

pub data Judgment { verdict: Verdict, file_count: Size, is_outdated: Bool }

pub type Casebook {
  pub readonly workers: Workers,
  pub readonly catalog: Catalog,
  pub readonly releases: List<Text> = [],
  pub readonly current: Text? = none,
  pub readonly ignored: Gitignore,
  pub readonly judgments: Map<Pid, Judgment> = Map(),
}
  // No remembered judgment is stale.
  claim every pid, judgment in @judgments {
    @workers.by_pid.has(pid) and @is_right(judgment, @counted(@workers.by_pid[pid]))
  }

// Whether the judgment says what these files and the catalog show right now.
pub spec fn Casebook.is_right(self, judgment: Judgment, files: [File]) -> Bool {
  verdict.is_right(judgment.verdict, files, @releases, @catalog)
    and judgment.file_count == files.size
    and judgment.is_outdated
      == (@current is some(release) and verdict.is_excluded(release, files, @catalog))
}

data Used { place: read Place, contents: Contents }

// An earlier run may have recorded some files that this one is told to ignore.
fn unignored(files: Map<Place, Loaded>, ignored: Gitignore) -> List<Used> {
  files
    .map((place, loaded) => Used { place, contents: loaded.contents })
    .filter(used => not ignored.ignores(used.place.path, false))
}

// The files that a worker is judged by.
pub spec fn Casebook.counted(self, worker: Worker) -> [File] {
  unignored(worker.files, @ignored).map(used => @catalog.file_in_claims(used.place, used.contents))
}

fn Casebook.files_of(self, worker: Worker) -> List<File> {
  claim result == @counted(worker)
  claim every file in result {
    worker.files.get(file.place)?.contents == file.contents
      and file.aliases == @catalog.aliases(file.place)
  }

  claim every place, _ in worker.files {
    (any file in result { file.place == place }) == not @ignored.ignores(place.path, false)
  }

  unignored(worker.files, @ignored).map(used => @catalog.file(used.place, used.contents))
}

pub fn Casebook.new(
  take ignored: Gitignore,
  take catalog: Catalog,
  take current: Text?,
) -> Casebook {
  Casebook { ignored, workers: Workers.new(), catalog, current }
}

// Whether the two have the same workers, and the same releases to judge them by.
pub spec fn Casebook.has_same_subjects(self, other: Casebook) -> Bool {
  identical(@workers, other.workers) and @releases == other.releases and @current == other.current
}

pub fn Casebook.set_releases(edit self, releases: [Text], current: Text?) {
  claim identical(@workers, old @workers) and @releases == releases and @current == current
  claim every release: Text, path: Text {
    if release != current or @workers.any_used(release) {
      @catalog.contents(release, path) == (old @catalog).contents(release, path)
    }
  }

  if releases == @releases and current == @current { return }

  // What a release held while it was being prepared says nothing about what was deployed.
  if @current is some(last)
      and current is some(next)
      and next != last
      and not @workers.any_used(next) {
    @catalog.forget([next])
  }

  @releases = copy releases
  @current = current
  @judgments.clear()
}

// Brings the workers up to date. Only those that are new or have changed have to be judged again.
pub fn Casebook.follow(edit self, latest: Workers, changed: Set<Pid>) {
  proved require every pid, _ in @judgments {
    if latest.by_pid.has(pid) and not changed.has(pid) {
      identical(latest.by_pid[pid].files, @workers.by_pid[pid].files)
    }
  }

  claim identical(@workers, latest)

  @judgments.retain((pid, _) => latest.by_pid.has(pid) and not changed.has(pid))
  @workers = latest
}

// Takes the workers as they were at a deploy, after which they all have to be judged again.
pub fn Casebook.follow_deploy(edit self, workers: Workers, releases: [Text], current: Text?) {
  claim @judgments.is_empty()

  @judgments.clear()
  @workers = workers
  @set_releases(releases, current)
}

pub fn Casebook.put(edit self, worker: Worker) {
  _ = @judgments.swap_remove(worker.process.pid)
  @workers.put(worker)
}

// Records what was found in the releases. What's looked up for one worker may matter to another, so
// each worker that used a path with news has to be judged again.
pub fn Casebook.learn(edit self, found: Map<Place, Contents>) {
  claim @has_same_subjects(old self)
  claim every release: Text, path: Text {
    @catalog.contents(release, path) == after_learning(old @catalog, found, release, path)
  }

  // Removing a release bit by bit never makes it lack a file that it's known to have had.
  claim every release: Text, path: Text {
    if (old @catalog).has_had(release, path) { @catalog.has_had(release, path) }
  }

  changed = record_all(edit @catalog, found)
  if not changed.is_empty() {
    @judgments.retain((pid, _) => not uses_any(@workers.by_pid[pid], changed, @catalog))
  }

  prove every pid, judgment in @judgments {
    @is_right(judgment, @counted(@workers.by_pid[pid]))
  } by {
    files = (old self).counted(@workers.by_pid[pid])
    prove @counted(@workers.by_pid[pid]) == files
    prove every file in files {
      @workers.by_pid[pid].files.has(file.place)
        and file == @catalog.file_in_claims(file.place, file.contents)
    }

    prove every file in files { not changed.has(file.place.path) }
    prove every file in files, alias in file.aliases { not changed.has(alias) }
    prove (old self).is_right(judgment, files)
    verdict.other_paths_do_not_matter(judgment.verdict, files, @releases, old @catalog, @catalog)
  }
}

// Records that the release has or had these files, whether or not they can still be read.
pub fn Casebook.note_files(edit self, release: Text, paths: [Text]) {
  claim identical(@workers, old @workers)
  claim every path in paths { @catalog.has_had(release, path) }
  claim every other: Text, path: Text {
    @catalog.contents(other, path) == (old @catalog).contents(other, path)
      or (other == release and paths.has(path) and not (old @catalog).has_had(other, path))
  }

  var found = Map<Place, Contents>()
  for path in paths {
    if not @catalog.has_had(release, path) { found[Place { release, path }] = :unreadable }
  }

  @learn(found)
}

// Records that the release's links lead to these places. It's remembered after a link is removed.
pub fn Casebook.note_borrowed(edit self, release: Text, places: Set<Place>) {
  claim identical(@workers, old @workers) and @catalog.has_same_contents(old @catalog)
  claim every other: Text, place: Place {
    @catalog.supplies(other, place)
      == ((old @catalog).supplies(other, place) or (other == release and places.has(place)))
  }

  if places.all(place => @catalog.supplies(release, place)) { return }
  @catalog.add_borrowed(release, places)
  @judgments.clear()
}

// Records the release's inner links. A worker may have used one that has since been removed or
// moved, so they're remembered too.
pub fn Casebook.note_inner_links(edit self, release: Text, links: [InnerLink]) {
  claim identical(@workers, old @workers) and @catalog.has_same_contents(old @catalog)

  if links.all(link => @catalog.has_inner_link(release, link)) { return }
  for link in links { @catalog.add_inner_link(release, link) }
  @judgments.clear()
}

// What was found replaces what was known, except that a file that disappears keeps its last bytes.
pub spec fn after_learning(
  before: Catalog,
  found: Map<Place, Contents>,
  release: Text,
  path: Text,
) -> Contents? {
  known = before.contents(release, path)
  match found.get(Place { release, path }) {
    none => known
    some(:missing) if known is not none => known
    some(contents) => contents
  }
}

// Returns the paths at which a file may now fit differently.
fn record_all(edit catalog: Catalog, found: Map<Place, Contents>) -> Set<Text> {
  claim catalog.has_same_symlinks(old catalog)
  claim every release: Text, path: Text {
    catalog.contents(release, path) == after_learning(old catalog, found, release, path)
  }

  claim every release: Text, path: Text {
    result.has(path) or catalog.belief(release, path) == (old catalog).belief(release, path)
  }

  var changed = Set<Text>()
  for place, contents in found {
    invariant every release: Text, path: Text {
      catalog.contents(release, path)
        == if _rest.has(Place { release, path }) {
          (old catalog).contents(release, path)
        } else {
          after_learning(old catalog, found, release, path)
        }
    }

    invariant every release: Text, path: Text {
      changed.has(path) or catalog.belief(release, path) == (old catalog).belief(release, path)
    }

    _ = tasks.yield_now()
    known = catalog.belief(place.release, place.path)
    catalog.record(place.release, place.path, contents)
    if catalog.belief(place.release, place.path) != known { changed.add(place.path) }
  }

  changed
}

fn uses_any(worker: Worker, paths: Set<Text>, catalog: Catalog) -> Bool {
  claim result == any place, _ in worker.files {
    paths.has(place.path) or any alias in catalog.aliases(place) { paths.has(alias) }
  }

  worker.files.any(
    (place, _) => paths.has(place.path) or catalog.aliases(place).any(alias => paths.has(alias))
  )
}

// Forgets each removed release that no worker has used. Returns true if there were any.
pub fn Casebook.forget_unused_releases(edit self) -> Bool {
  claim every release: Text, path: Text {
    if @releases.has(release) or @workers.any_used(release) {
      @catalog.contents(release, path) == (old @catalog).contents(release, path)
    }
  }

  claim every release, _ in @catalog.releases {
    @releases.has(release) or @workers.any_used(release)
  }

  unused = @catalog.releases.keys()
    .filter(release => not @releases.has(release) and not @workers.any_used(release))
  if unused.is_empty() { return false }
  @catalog.forget(unused)
  @judgments.clear()
  true
}

pub fn Casebook.unjudged(self) -> List<Pid> {
  @workers.by_pid.keys().filter(pid => not @judgments.has(pid))
}

// Whether these include each release that the workers may be running, and each path that they may
// have used.
pub spec fn Casebook.covers(self, pids: [Pid], releases: Set<Text>, paths: Set<Text>) -> Bool {
  (every release in @releases { releases.has(release) }) and every pid in pids {
    @workers.by_pid.get(pid) is some(worker) and every place, _ in worker.files {
      releases.has(place.release)
        and paths.has(place.path)
        and every alias in @catalog.aliases(place) { paths.has(alias) }
    }
  }
}

fn Casebook.add_places_of(self, worker: Worker, edit releases: Set<Text>, edit paths: Set<Text>) {
  claim releases.has_all(old releases) and paths.has_all(old paths)
  claim every place, _ in worker.files { releases.has(place.release) and paths.has(place.path) }
  claim every place, _ in worker.files, alias in @catalog.aliases(place) { paths.has(alias) }

  for place, _ in worker.files {
    if not releases.has(place.release) { releases.add(place.release) }
    if not paths.has(place.path) { paths.add(place.path) }
    paths.extend(@catalog.aliases(place))
  }
}

pub fn Casebook.places_to_compare(self, pids: [Pid]) -> (Set<Text>, Set<Text>) {
  claim @covers(pids, result.0, result.1)

  var releases = Set.of(@releases), paths = Set<Text>()
  for pid in pids {
    @add_places_of(@workers.by_pid[pid], edit releases, edit paths)
  }

  (releases, paths)
}

// The releases that the worker may be running.
pub fn Casebook.candidates(self, pid: Pid) -> List<Text> {
  claim every release in @releases { result.has(release) }
  claim every file in @files_of(@workers.by_pid[pid]) { result.has(file.place.release) }

  verdict.candidates(@files_of(@workers.by_pid[pid]), @releases)
}

fn Casebook.judge(self, files: [File]) -> Judgment {
  claim @is_right(result, files)

  Judgment {
    verdict: verdict.judge(files, @releases, @catalog),
    file_count: files.size,
    is_outdated: verdict.is_outdated(files, @current, @catalog),
  }
}

// The judgments that are remembered, and those that are missing.
fn Casebook.all_judgments(self) -> Map<Pid, Judgment> {
  claim every pid, _ in @workers.by_pid { result.has(pid) }
  claim every pid, judgment in result {
    @workers.by_pid.has(pid) and @is_right(judgment, @counted(@workers.by_pid[pid]))
  }

  var judgments = copy @judgments
  for pid, worker in @workers.by_pid {
    if not judgments.has(pid) { judgments[pid] = @judge(@files_of(worker)) }
  }

  judgments
}

pub fn Casebook.judge_all<E>(edit self, meanwhile: fn() fails E) {
  claim if succeeds {
    every pid, _ in @workers.by_pid { @judgments.has(pid) }
  }

  if @unjudged().is_empty() { return }
  @judgments = aside.compute(() => @all_judgments(), meanwhile)
}
