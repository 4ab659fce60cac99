// Narrows down which releases could explain all the files that one worker was seen using.
import ./catalog { Catalog, File }

pub type Verdict =
  | unseen                  // It hasn't been seen using any release's files.
  | consistent(List<Text>)  // Each of these releases explains every file.
  | undecided(List<Text>)   // None is known to, but these couldn't be ruled out.
  | mixed(List<File>)       // These files rule out every release between them.

pub spec fn is_excluded(release: Str, files: [File], catalog: Catalog) -> Bool {
  any file in files { catalog.fit(file, release) is :different }
}

spec fn is_explained(release: Str, files: [File], catalog: Catalog) -> Bool {
  every file in files { catalog.fit(file, release) is :same }
}

// Whether the files rule out every one of `releases`, and every release that they came from.
spec fn is_mixed(files: [File], releases: [Text], catalog: Catalog) -> Bool {
  files.size > 0
    and (every release in releases { is_excluded(release, files, catalog) })
    and (every file in files { is_excluded(file.place.release, files, catalog) })
}

spec fn is_candidate(release: Str, files: [File], releases: [Text]) -> Bool {
  releases.has(release) or any file in files { file.place.release == release }
}

// Whether the file counts against one of `releases`, or a release that one of `files` came from.
spec fn tells_apart(file: File, files: [File], releases: [Text], catalog: Catalog) -> Bool {
  (any release in releases { catalog.fit(file, release) is :different })
    or any other in files { catalog.fit(file, other.place.release) is :different }
}

// Whether the verdict says what these facts show.
pub spec fn is_right(verdict: Verdict, files: [File], releases: [Text], catalog: Catalog) -> Bool {
  (verdict is :unseen) == files.is_empty()
    and (verdict is :mixed(_)) == is_mixed(files, releases, catalog)
    and (every release in releases { is_named_if_it_fits(verdict, release, files, catalog) })
    and (every file in files {
      is_named_if_it_fits(verdict, file.place.release, files, catalog)
    })
    and match verdict {
      :unseen => true
      :consistent(fitting) => fitting.size > 0 and every release in fitting {
        is_candidate(release, files, releases) and is_explained(release, files, catalog)
      }
      :undecided(possible) => possible.size > 0 and every release in possible {
        is_candidate(release, files, releases) and not is_excluded(release, files, catalog)
      }
      :mixed(conflicts) => is_mixed(conflicts, releases, catalog)
        and (every file in files { is_excluded(file.place.release, conflicts, catalog) })
        and every file in conflicts {
          files.has(file) and tells_apart(file, files, releases, catalog)
        }
    }
}

spec fn is_named_if_it_fits(
  verdict: Verdict,
  release: Str,
  files: [File],
  catalog: Catalog,
) -> Bool {
  files.is_empty()
    or not is_explained(release, files, catalog)
    or (verdict is :consistent(fitting) and fitting.has(release))
}

fn rules_out(files: [File], release: Str, catalog: Catalog) -> Bool {
  claim result == is_excluded(release, files, catalog)

  files.any(file => catalog.fit(file, release) is :different)
}

// The releases that the files came from, each of them once.
pub fn origins(files: [File]) -> List<Text> {
  claim every file in files { result.has(file.place.release) }
  claim every release in result {
    any file in files { file.place.release == release }
  }

  var found = List<Text>()
  for file in files {
    if not found.has(file.place.release) { found.push(file.place.release) }
  }

  found
}

// The releases that a worker may be running. A release that it loaded files from stays one of them
// after its folder is removed, or removing an old release would make its workers look mixed.
pub fn candidates(files: [File], releases: [Text]) -> List<Text> {
  claim every release in releases { result.has(release) }
  claim every file in files { result.has(file.place.release) }
  claim every release in result { is_candidate(release, files, releases) }

  releases + origins(files).filter(origin => not releases.has(origin))
}

fn files_against(releases: [Text], files: [File], catalog: Catalog) -> List<File> {
  claim every file in result { files.has(file) }
  claim every file in result {
    any release in releases { catalog.fit(file, release) is :different }
  }

  claim every release in releases {
    if is_excluded(release, files, catalog) { is_excluded(release, result, catalog) }
  }

  files.filter(file => releases.any(release => catalog.fit(file, release) is :different))
}

// A reader wants the files that differ between the releases that the worker loaded from. Some other
// release may happen to have all of those, and then the files that rule that one out are added.
fn conflicting_files(files: [File], releases: [Text], catalog: Catalog) -> List<File> {
  claim every file in result { files.has(file) }
  claim every file in result { tells_apart(file, files, releases, catalog) }
  claim if is_mixed(files, releases, catalog) { is_mixed(result, releases, catalog) }
  claim if is_mixed(files, releases, catalog) {
    every file in files { is_excluded(file.place.release, result, catalog) }
  }

  loaded_from = origins(files)
  differing = files_against(loaded_from, files, catalog)
  left = releases.filter(release => not rules_out(differing, release, catalog))
  files_against(loaded_from + left, files, catalog)
}

pub fn judge(files: [File], releases: [Text], catalog: Catalog) -> Verdict {
  claim is_right(result, files, releases, catalog)

  // Nobody is sent to look at a file that's the same in every release.
  claim if result is :mixed(conflicts) {
    every file in conflicts {
      file.contents is not :bytes(_) or any release: Text {
        is_candidate(release, files, releases)
          and catalog.contents(release, file.place.path) != file.contents
      }
    }
  }

  // Nobody is sent to restart a worker that loaded everything from one folder, whatever has become
  // of that folder.
  claim if files.size > 0 and every file in files { file.place.release == files[0].place.release } {
    result is :consistent(_)
  }

  // Nor one that got everything through one release, wherever its links led.
  claim every release in releases {
    if every file in files { catalog.supplies(release, file.place) } { result is not :mixed(_) }
  }

  // Nor one whose files all have an exact copy in one release, wherever it loaded them from.
  claim every release in releases {
    if every file in files { catalog.contents(release, file.place.path) == file.contents }
        and every file in files { file.contents is :bytes(_) } {
      result is not :mixed(_)
    }
  }

  // Nor one that may have opened each by a path where one release has an exact copy, however the
  // releases' links differ.
  claim every release in releases {
    if every file in files {
      catalog.has_copy(file, release, file.place.path)
        or any alias in file.aliases { catalog.has_copy(file, release, alias) }
    } {
      result is not :mixed(_)
    }
  }

  if files.is_empty() { return :unseen }
  possible = candidates(files, releases).filter(release => not rules_out(files, release, catalog))
  if possible.is_empty() { return :mixed(conflicting_files(files, releases, catalog)) }

  fitting = possible.filter(release => files.all(file => catalog.fit(file, release) is :same))
  if fitting.is_empty() { :undecided(possible) } else { :consistent(fitting) }
}

// Whether the worker would have got something else, had it started from the current release.
pub fn is_outdated(files: [File], current: Text?, catalog: Catalog) -> Bool {
  claim result == (current is some(release) and is_excluded(release, files, catalog))

  // Nobody is sent to restart a worker that would only load the same bytes again.
  claim if current is some(release) and every file in files {
    catalog.supplies(release, file.place)
      or (file.contents is :bytes(_)
        and catalog.contents(release, file.place.path) == file.contents)
  } {
    not result
  }

  current is some(release) and rules_out(files, release, catalog)
}

// A verdict only depends on what the releases borrow, and hold at the paths that the files go by.
pub proof fn other_paths_do_not_matter(
  verdict: Verdict,
  files: [File],
  releases: [Text],
  before: Catalog,
  after: Catalog,
) {
  require is_right(verdict, files, releases, before) and after.has_same_symlinks(before)
  require every file in files, release: Text, path: Text {
    if file.goes_by(path) { after.belief(release, path) == before.belief(release, path) }
  }

  claim is_right(verdict, files, releases, after)
  claim every release: Text {
    is_excluded(release, files, after) == is_excluded(release, files, before)
  }

  same_fits(files, releases, before, after)
  if verdict is :mixed(conflicts) { same_fits(conflicts, releases, before, after) }
}

proof fn same_fits(files: [File], releases: [Text], before: Catalog, after: Catalog) {
  require every file in files, release: Text {
    after.fit(file, release) == before.fit(file, release)
  }

  claim every release: Text {
    is_excluded(release, files, after) == is_excluded(release, files, before)
  }

  claim every release: Text {
    is_explained(release, files, after) == is_explained(release, files, before)
  }

  claim is_mixed(files, releases, after) == is_mixed(files, releases, before)
  claim every file in files {
    tells_apart(file, files, releases, after) == tells_apart(file, files, releases, before)
  }
}
