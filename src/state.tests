import codec
import sim
import system { Disks, FakeDisk }
import tasks
import ./catalog { Place }
import ./kernel { Kernel }
import ./machine { FakeKernel, deploy_two_releases, web, write }
import ./releases { Layout }
import ./workers { Loaded }

with Fs, Disk, Disks, FileInfo, FileControl = FakeDisk.new(), Kernel = FakeKernel {}

fn some_evidence(since: Int = 150) -> Evidence {
  var evidence = Evidence { current: "/r1" }
  loaded = Loaded { contents: :bytes([1; 32]), since }
  evidence.workers.admit(web(7), [], 0)
  evidence.workers.record(web(7), Place { release: "/r1", path: "app.py" }, loaded)
  evidence.catalog.record("/r1", "app.py", loaded.contents)
  evidence
}

fn state_with(take evidence: Evidence) -> State {
  deploy_two_releases()
  write("/proc/sys/kernel/random/boot_id", "first")
  releases = Releases.open(Layout { parent: "/srv/releases" })
  var state = State.open("/state", releases)
  state.save(evidence, releases, () => {})
  state
}

test "evidence is loaded as it was saved, and refused if any byte is changed or cut off" {
  state = state_with(some_evidence())
  expect state.load() == some_evidence()

  saved = io.read("/state/evidence")
  for at in 0..saved.size {
    var changed = copy saved
    changed[at] ^= 1
    io.save("/state/evidence", changed)
    expect state.load() fails _
    io.save("/state/evidence", saved[..at])
    expect state.load() fails _
  }
}

test "evidence that was saved without a checksum is still read" {
  state = state_with(some_evidence())
  io.save("/state/evidence", io.read("/state/evidence")[digest_size..])
  expect state.load() == some_evidence()
}

// some_evidence, as it was saved before files had dates.
const undated =
  "036de8bbbaf6a776067fe709e09b3ec903da694746dc5da134f118d3e4c27ea982fbc03be2456669727374830c"
    + "3abf62eef88155e8620782777e93d1628248beb1c9432f7231466170702e7079c1b5b558200101010101010101"
    + "010101010101010101010101010101010101010101010101843016df306294c7dbe043776562071864432f7231"
    + "820a5f646d6062432f723162466170702e7079c1b5b55820010101010101010101010101010101010101010101"
    + "0101010101010101010101"

test "files that were saved without dates get the time of the save" {
  sim.set_max_delay(0ms)
  state = state_with(Evidence {})
  io.save("/state/evidence", codec.from_hex(undated) else panic("it's hex"))
  saved = Kernel.ticks()
  _ = tasks.sleep(1m)
  expect state.load() == some_evidence(saved)
}

// As it was saved when a release's contents, borrowed files and inner links each had their own map.
// Some releases are in just one of those.
const in_three_maps =
  "01a0e2b41f2f7e340715fccd3fe67804b3ad18a3cf4bd3a01f9b4e379eac457982fbc03be2456669727374830c"
    + "3abf62eef8821da055e8606207850000ab7a777e85b593d10260628248beb1c9432f7231466170702e707982ab"
    + "1ced821896c1b5b558200101010101010101010101010101010101010101010101010101010101010101008530"
    + "16df30ab866294c7dbe04377656282092e78c500e0071864432f7231830a5f646d247364432f7232618248beb1"
    + "c9432f7231466c69622e7079432f7233618248beb1c9432f7231466170702e707964432f723162466170702e70"
    + "79c1b5b558200101010101010101010101010101010101010101010101010101010101010101432f7232624661"
    + "70702e7079c0f3b481646d64432f723162466170702e707961476d61696e2e7079432f723462487468656d6573"
    + "2f6161457468656d65"

test "a catalog that was saved as three maps loses nothing" {
  state = state_with(Evidence {})
  io.save("/state/evidence", codec.from_hex(in_three_maps) else panic("it's hex"))
  Evidence { workers, catalog, current } = state.load()
  expect workers == some_evidence().workers and current == "/r1"
  expect catalog.contents("/r1", "app.py") == :bytes([1; 32])
  expect catalog.contents("/r2", "app.py") == :missing

  app = Place { release: "/r1", path: "app.py" }
  expect catalog.supplies("/r2", Place { ..app, path: "lib.py" })
  expect catalog.supplies("/r3", app) and not catalog.supplies("/r2", app)
  expect catalog.aliases(app) == ["main.py"]
  expect catalog.aliases(Place { release: "/r4", path: "themes/a/x" }) == ["theme/x"]
}
