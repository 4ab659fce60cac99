import ./catalog { Contents, Place }

// A release is drawn as one letter for each of its files. The same letter means the same bytes, "-"
// is a missing file and "?" an unreadable one. Releases and paths are named by their positions.
fn contents_of(letter: u8) -> Contents {
  match letter {
    '-' => :missing
    '?' => :unreadable
    else => :bytes([letter; 32])
  }
}

fn file_at(drawn: [Str], release: Int, path: Int) -> File {
  place = Place { release: "r{release}", path: "f{path}" }
  Catalog.new().file(place, contents_of(drawn[release][path]))
}

// Judges a worker that used each (release, path) in `used`.
fn judge_drawn(drawn: [Str], used: [(Int, Int)]) -> Verdict {
  var catalog = Catalog.new(), releases = List<Text>()
  for release, letters in drawn {
    releases.push("r{release}")
    for path, letter in letters.bytes {
      catalog.record("r{release}", "f{path}", contents_of(letter))
    }
  }

  judge(used.map(((release, path)) => file_at(drawn, release, path)), releases, catalog)
}

fn conflicts(drawn: [Str], used: [(Int, Int)]) -> Text {
  :mixed(files) = judge_drawn(drawn, used) else return "not mixed"
  files.map(file => "{file.place.release}/{file.place.path}").join(" ")
}

test "each file narrows down the releases" {
  expect judge_drawn(["aaa", "aab", "abb"], []) == :unseen
  expect judge_drawn(["aaa", "aab", "abb"], [(0, 0)]) == :consistent(["r0", "r1", "r2"])
  expect judge_drawn(["aaa", "aab", "abb"], [(0, 0), (0, 1)]) == :consistent(["r0", "r1"])
  expect judge_drawn(["aaa", "aab", "abb"], [(0, 0), (0, 1), (2, 2)]) == :consistent(["r1"])
}

test "old code with a new template is mixed, and the unchanged file isn't shown" {
  expect conflicts(["aaa", "abb"], [(0, 0), (0, 1), (1, 2)]) == "r0/f1 r1/f2"
}

test "two versions of one file conflict" {
  expect conflicts(["a", "b"], [(0, 0), (1, 0)]) == "r0/f0 r1/f0"
}

test "three files conflict although any two of them agree" {
  drawn: List<Str> = ["aab", "baa", "aba"]
  expect conflicts(drawn, [(0, 0), (1, 1)]) == "not mixed"
  expect conflicts(drawn, [(0, 0), (1, 1), (2, 2)]) == "r0/f0 r1/f1 r2/f2"
}

test "a file that only rules out a third release is shown just when it's needed" {
  expect conflicts(["aaa", "bba", "abb"], [(0, 0), (1, 1), (0, 2)]) == "r0/f0 r1/f1 r0/f2"
  expect conflicts(["aaa", "bba", "ccc"], [(0, 0), (1, 1), (0, 2)]) == "r0/f0 r1/f1"
}

test "a file that can't be compared leaves the worker undecided" {
  expect judge_drawn(["a?", "bb"], [(0, 0), (1, 1)]) == :undecided(["r0"])
}

test "a release that has been removed still explains the files that came from it" {
  var catalog = Catalog.new()
  catalog.record("r1", "f0", contents_of('b'))
  expect judge([file_at(["a"], 0, 0)], ["r1"], catalog) == :consistent(["r0"])
}

type Third = Int where 0 <= it <= 2

test "matches a plain model" (cells: [Bool; 9], used: List<(Third, Third)>) {
  rows = cells.chunks(3).map(row => row.map(cell => if cell { "a" } else { "b" }).join(""))
  var explaining = List<Text>()
  for release, row in rows {
    if used.all(((from, path)) => row[path] == rows[from][path]) { explaining.push("r{release}") }
  }

  match judge_drawn(rows.map(row => row[..]), used.map(((from, path)) => (Int(from), Int(path)))) {
    :unseen => expect used.is_empty()
    :consistent(releases) => expect releases == explaining
    :undecided(_) => expect false
    :mixed(_) => expect explaining.is_empty()
  }
}
