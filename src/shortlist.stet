// Picks the few of a mixed worker's conflicting files that are shown. The first five won't always
// do, since the reader has to see why each release is ruled out.
import ./catalog { Catalog, File }
import ./verdict

const aim = 5

// Finding the fewest files can take exponential time, and a watch mustn't be held up by it.
const max_dead_ends = 100_000

// A file's position in the full list, and whether it rules out each release.
data Clue { at: Int, rules_out: List<Bool> }

// A release's number, and the position among the clues of the first that rules it out.
data Suspect { release: Int, first_clue: Int }

spec fn Clue.is_right(self, files: [File], releases: [Text], catalog: Catalog) -> Bool {
  0 <= @at < files.size and @rules_out.size == releases.size and every release in 0..releases.size {
    @rules_out[release] == (catalog.fit(files[@at], releases[release]) is :different)
  }
}

spec fn Clue.counts_against(self, release: Int) -> Bool { @rules_out.get(release) == true }

spec fn are_in_order(clues: [Clue]) -> Bool {
  every later in 0..clues.size, earlier in 0..later { clues[earlier].at < clues[later].at }
}

// A file that says just what an earlier one does is only of use in making up the five.
fn clues_in(files: [File], releases: [Text], catalog: Catalog) -> List<Clue> {
  claim are_in_order(result) and every clue in result { clue.is_right(files, releases, catalog) }
  claim every file in files, release in 0..releases.size {
    if catalog.fit(file, releases[release]) is :different {
      any clue in result { clue.counts_against(release) }
    }
  }

  var clues = List<Clue>(), said = Set<List<Bool>>()
  for at, file in files {
    invariant every earlier in said {
      any clue in clues { clue.rules_out == earlier }
    }

    rules_out = releases.map(release => catalog.fit(file, release) is :different)
    if at >= aim and said.has(rules_out) { continue }
    said.add(rules_out)
    clues.push(Clue { at, rules_out })
  }

  clues
}

// Looks for `least` to `most` files that rule out the suspects. It chooses the last of them first,
// and as early as it can. Once there are no dead ends to spare, it only tries its first choices.
fn search(
  clues: [Clue],
  suspects: [Suspect],
  least: Int,
  most: Int,
  edit spare: Int,
) -> List<Int>? {
  proved require are_in_order(clues)
  claim terminates
  claim if result is some(picked) {
    picked.size >= least
      and (every i in 1..picked.size { picked[i - 1] < picked[i] })
      and (every at in picked {
        any clue in clues { clue.at == at }
      })
      and every suspect in suspects {
        any clue in clues { picked.has(clue.at) and clue.counts_against(suspect.release) }
      }
  }

  if suspects.is_empty() and least <= 0 { return [] }
  if most == 0 { return none }

  earliest = max(least - 1, suspects.map(suspect => suspect.first_clue).max() else 0)
  for last in earliest..clues.size {
    left = suspects.filter(suspect => not clues[last].rules_out[suspect.release])

    // allow(deep-input): It goes one level deeper for each file that's picked, and there are no
    // more of those than five and one for each release.
    if search(clues[..last], left, least - 1, most - 1, edit spare) is some(earlier) {
      return earlier + [clues[last].at]
    }

    if spare == 0 { break }
    spare -= 1
  }

  none
}

// Returns the positions of the files to show: the fewest that rule out the releases, but at least
// five if there are that many.
pub fn pick(files: [File], releases: [Text], catalog: Catalog) -> List<Int> {
  // They're files of the full list, in its order, and none is there twice.
  claim every at in result { 0 <= at < files.size }
  claim every i in 1..result.size { result[i - 1] < result[i] }
  claim result.size >= min(5, files.size)

  // Leaving files out never makes a release look as if it could explain the worker.
  claim every release in releases {
    if verdict.is_excluded(release, files, catalog) {
      any at in result { catalog.fit(files[at], release) is :different }
    }
  }

  clues = clues_in(files, releases, catalog)
  var suspects = List<Suspect>(), spare = max_dead_ends
  for release in 0..releases.size {
    invariant every earlier in 0..release {
      if verdict.is_excluded(releases[earlier], files, catalog) {
        any suspect in suspects { suspect.release == earlier }
      }
    }

    if clues.find_where(clue => clue.rules_out[release]) is some(first_clue) {
      suspects.push(Suspect { release, first_clue })
    }
  }

  for most in aim..files.size {
    if search(clues, suspects, aim, most, edit spare) is some(picked) { return picked }
  }

  List.filled_by(files.size, at => at)
}
