import system { Disks, FakeDisk }
import ./catalog { File, Place }
import ./machine { deploy_two_releases, write }
import ./releases { Layout }
import ./workers { Process }

with Fs, Disk, Disks, FileInfo, FileControl = FakeDisk.new()

fn some_evidence() -> Evidence {
  var evidence = Evidence { current: "/r1" }
  file = File { place: Place { release: "/r1", path: "app.py" }, contents: :bytes([1; 32]) }
  web = Process { pid: 7, started: 100, name: "web" }
  evidence.workers.admit(web)
  evidence.workers.record(web, file)
  evidence.catalog.record("/r1", "app.py", file.contents)
  evidence
}

fn state_with(take evidence: Evidence) -> State {
  deploy_two_releases()
  write("/proc/sys/kernel/random/boot_id", "first")
  releases = Releases.open(Layout { parent: "/srv/releases" })
  var state = State.open("/state", releases)
  state.save(evidence, releases)
  state
}

test "evidence is loaded as it was saved, and refused if any byte is changed or cut off" {
  state = state_with(some_evidence())
  expect state.load() == some_evidence()

  saved = io.read("/state/evidence")
  for at in 0..saved.size {
    var changed = copy saved
    changed[at] ^= 1
    io.save("/state/evidence", changed)
    expect state.load() fails _
    io.save("/state/evidence", saved[..at])
    expect state.load() fails _
  }
}

test "evidence that was saved without a checksum is still read" {
  state = state_with(some_evidence())
  io.save("/state/evidence", io.read("/state/evidence")[digest_size..])
  expect state.load() == some_evidence()
}
