import system { Disks, FakeDisk, FakeLog }
import unix { FakeWatch }
import ./machine { FakeKernel, write }
import ./releases { Layout }

with Fs, Disk, Disks, FileInfo, FileControl = FakeDisk.new(),
  Watch = FakeWatch.new(),
  Kernel = FakeKernel {},
  Log = FakeLog.new()

fn Coverage.catch_up(edit self) {
  while not @advance() {}
}

// Covers the releases in /srv.
fn covered() -> Coverage {
  var coverage = Coverage { releases: Releases.open(Layout { parent: "/srv" }) }
  coverage.catch_up()
  coverage
}

test "every folder of a release is covered, including those that arrive later" {
  write("/srv/r1/a/b/app.py", "")
  var coverage = covered()
  expect Kernel.folders == Set.of(["/srv/r1", "/srv/r1/a", "/srv/r1/a/b"])

  write("/srv/r1/c/d/late.py", "")
  write("/staging/f/moved.py", "")
  io.rename("/staging", "/srv/r1/e")
  coverage.catch_up()
  expect ["c", "c/d", "e", "e/f"].all(folder => Kernel.folders.has("/srv/r1/{folder}"))
}

test "a release that's replaced under its name is covered again" {
  write("/srv/r1/a/app.py", "")
  var coverage = covered()
  if each(true, false) { io.remove_tree("/srv/r1") } else { io.rename("/srv/r1", "/trash") }
  write("/srv/r1/b/app.py", "")
  coverage.catch_up()
  expect Kernel.folders.has("/srv/r1/b") and Log.lines.is_empty() and Fs.watch_count_() == 2
}

test "a folder that's renamed is still followed, and one that's moved out takes no watches" {
  for folder in ["a", "b"] { write("/srv/r1/{folder}/inner/app.py", "") }
  var coverage = covered()
  io.rename("/srv/r1/a", "/srv/r1/c")
  io.rename("/srv/r1/b", "/trash")
  coverage.catch_up()
  write("/srv/r1/c/inner/late/app.py", "")
  coverage.catch_up()
  expect Kernel.folders.has("/srv/r1/c/inner/late") and Fs.watch_count_() == 4
}

test "a link that takes a folder's place isn't followed" {
  write("/srv/r1/log/keep", "")
  write("/shared/old/app.log", "")
  var coverage = covered()
  io.remove_tree("/srv/r1/log")
  file_details.make_symlink("/shared", "/srv/r1/log")
  coverage.catch_up()
  expect Fs.watch_count_() == 1
}

test "a release that can't be covered is reported once, and one that's gone isn't" {
  for release in ["r0", "r1", "r2"] { write("/srv/{release}/app.py", "") }
  var coverage = Coverage { releases: Releases.open(Layout { parent: "/srv" }) }
  Kernel.refused.add("/srv/r1")
  var gone = Tree.new("/srv/r0")
  io.remove_tree("/srv/r0")
  gone.advance(Clock.monotonic())
  for _ in 0..3 { coverage.catch_up() }
  expect Kernel.folders == Set.of(["/srv/r2"])
  expect Log.lines is [line] and line.contains("/r1") and line.contains("No space")
}
