import random
import ./catalog { Contents, Place }

// A file is drawn as the numbers of the releases that lack it.
fn pick_drawn(drawn: [List<Int>], release_count: Size) -> List<Int> {
  var catalog = Catalog.new(), files = List<File>()
  for at, lacking in drawn {
    place = Place { release: "origin", path: "f{at}" }
    files.push(catalog.file(place, :unreadable))
    for release in lacking { catalog.record("r{release}", place.path, :missing) }
  }

  pick(files, List.filled_by(release_count, release => "r{release}"), catalog)
}

test "five files or fewer are all shown" {
  count = each(0..=5)
  expect pick_drawn(List.filled(count, [0, 1]), 2) == List.filled_by(count, at => at)
}

test "the first five are shown if they rule out every release" {
  expect pick_drawn([[1], [1], [0], [0], [0], [0, 1]], 2) == [0, 1, 2, 3, 4]
}

test "a late file takes the fifth place if a release would be left standing without it" {
  expect pick_drawn(List.filled(1200, [1]) + [[0], [0]], 2) == [0, 1, 2, 3, 1200]
}

test "more than five are shown if no five will do" {
  expect pick_drawn([[0], [1], [2], [3], [4], [5]], 6) == [0, 1, 2, 3, 4, 5]
  expect pick_drawn([[0], [0], [1], [2], [3], [4], [5], [5]], 6) == [0, 2, 3, 4, 5, 6]
}

test "one late file is preferred to early ones that would make the list longer than five" {
  var drawn = List.filled_by(1200, at => List.filled(1, at / 200))
  drawn.push([1, 2, 3, 4, 5])
  expect pick_drawn(drawn, 6) == [0, 1, 2, 3, 1200]
}

fn ruled_out(drawn: [List<Int>], positions: [Int]) -> Set<Int> {
  Set.of(positions.flat_map(at => copy drawn[at]))
}

// Tries every choice of files. Counting up puts those that end early first.
fn plain_pick(drawn: [List<Int>]) -> List<Int> {
  all = List.filled_by(drawn.size, at => at)
  var best = copy all
  for bits in 0..(1 << drawn.size) {
    choice = all.filter(at => (bits >> at) % 2 == 1)
    if 5 <= choice.size < best.size and ruled_out(drawn, choice) == ruled_out(drawn, all) {
      best = choice
    }
  }

  best
}

fn draw(seed: u64, file_count: Size, release_count: Size, most_each: Size) -> List<List<Int>> {
  var rng = random.new(seed), drawn = List<List<Int>>()
  for _ in 0..file_count {
    count = 1 + rng.below(most_each)
    drawn.push(List.filled_by(count, _ => rng.below(release_count)))
  }

  drawn
}

test "matches a model that tries every choice" {
  (file_count, release_count) = (each(6, 8, 11), each(2, 4, 8, 12))
  for seed in 0..25 {
    drawn = draw(u64(seed), file_count, release_count, 1 + seed % 4)
    expect pick_drawn(drawn, release_count) == plain_pick(drawn)
  }
}

test "a search that would take too long ends, with no file that could be left out" {
  drawn = draw(each(1, 2, 3), 2000, 60, 6)
  picked = pick_drawn(drawn, 60)
  expect ruled_out(drawn, picked).size == 60
  for at in picked {
    expect ruled_out(drawn, picked.filter(other => other != at)).size < 60
  }
}
