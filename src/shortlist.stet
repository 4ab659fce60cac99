// Picks the few of a mixed worker's conflicting files that are shown. The first five won't always
// do, since the reader has to see why each release is ruled out.
import ./catalog { Catalog, File }

const aim = 5

// Finding the fewest files can take exponential time, and a watch mustn't be held up by it.
const max_dead_ends = 100_000

// A file's position in the full list, and whether it rules out each release.
data Clue { at: Int, rules_out: List<Bool> }

// A release's number, and the position among the clues of the first that rules it out.
data Suspect { release: Int, first_clue: Int }

// A file that says just what an earlier one does is only of use in making up the five.
fn clues_in(files: [File], releases: [Text], catalog: Catalog) -> List<Clue> {
  var clues = List<Clue>(), said = Set<List<Bool>>()
  for at, file in files {
    rules_out = releases.map(release => catalog.fit(file, release) is :different)
    if at >= aim and said.has(rules_out) { continue }
    said.add(rules_out)
    clues.push(Clue { at, rules_out })
  }

  clues
}

// Looks for `least` to `most` files that rule out the suspects. It chooses the last of them first,
// and as early as it can. Once there are no dead ends to spare, it only tries its first choices.
fn search(
  clues: [Clue],
  suspects: [Suspect],
  least: Int,
  most: Int,
  edit spare: Int,
) -> List<Int>? {
  if suspects.is_empty() and least <= 0 { return [] }
  if most == 0 { return none }

  earliest = max(least - 1, suspects.map(suspect => suspect.first_clue).max() else 0)
  for last in earliest..clues.size {
    left = suspects.filter(suspect => not clues[last].rules_out[suspect.release])
    if search(clues[..last], left, least - 1, most - 1, edit spare) is some(earlier) {
      return earlier + [clues[last].at]
    }

    if spare == 0 { break }
    spare -= 1
  }

  none
}

// Returns the positions of the files to show: the fewest that rule out the releases, but at least
// five if there are that many.
pub fn pick(files: [File], releases: [Text], catalog: Catalog) -> List<Int> {
  clues = clues_in(files, releases, catalog)
  var suspects = List<Suspect>(), spare = max_dead_ends
  for release in 0..releases.size {
    if clues.find_where(clue => clue.rules_out[release]) is some(first_clue) {
      suspects.push(Suspect { release, first_clue })
    }
  }

  for most in aim..files.size {
    if search(clues, suspects, aim, most, edit spare) is some(picked) { return picked }
  }

  List.filled_by(files.size, at => at)
}
