import system { Disks, FakeDisk, FakeLog }
import unix { FakeWatch }
import ./machine { FakeKernel, write }
import ./releases { Layout }

with Fs, Disk, Disks, FileInfo, FileControl = FakeDisk.new(),
  Watch = FakeWatch.new(),
  Kernel = FakeKernel {},
  Log = FakeLog.new()

// Covers the releases in /srv.
fn covered() -> Coverage {
  var coverage = Coverage { releases: Releases.open(Layout { parent: "/srv" }) }
  _ = coverage.cover_all()
  coverage
}

test "every folder of a release is covered, including those that arrive later" {
  write("/srv/r1/a/b/app.py", "")
  var coverage = covered()
  expect Kernel.folders == Set.of(["/srv/r1", "/srv/r1/a", "/srv/r1/a/b"])

  write("/srv/r1/c/d/late.py", "")
  write("/staging/f/moved.py", "")
  io.rename("/staging", "/srv/r1/e")
  _ = coverage.cover_all()
  expect ["c", "c/d", "e", "e/f"].all(folder => Kernel.folders.has("/srv/r1/{folder}"))
}

test "a release that's replaced under its name is covered again" {
  write("/srv/r1/a/app.py", "")
  var coverage = covered()
  if each(true, false) { io.remove_tree("/srv/r1") } else { io.rename("/srv/r1", "/trash") }
  write("/srv/r1/b/app.py", "")
  _ = coverage.cover_all()
  expect Kernel.folders.has("/srv/r1/b") and Log.lines.is_empty() and Fs.watch_count_() == 2
}

test "a folder that's renamed is still followed, and one that's moved out takes no watches" {
  for folder in ["a", "b"] { write("/srv/r1/{folder}/inner/app.py", "") }
  var coverage = covered()
  io.rename("/srv/r1/a", "/srv/r1/c")
  io.rename("/srv/r1/b", "/trash")
  _ = coverage.cover_all()
  write("/srv/r1/c/inner/late/app.py", "")
  _ = coverage.cover_all()
  expect Kernel.folders.has("/srv/r1/c/inner/late") and Fs.watch_count_() == 4
}

test "a link that takes a folder's place isn't followed" {
  write("/srv/r1/log/keep", "")
  write("/shared/old/app.log", "")
  var coverage = covered()
  io.remove_tree("/srv/r1/log")
  file_details.make_symlink("/shared", "/srv/r1/log")
  _ = coverage.cover_all()
  expect Fs.watch_count_() == 1
}

test "a release that can't be covered is reported once, and one that's gone isn't" {
  for release in ["r0", "r1", "r2"] { write("/srv/{release}/app.py", "") }
  var coverage = Coverage { releases: Releases.open(Layout { parent: "/srv" }) }
  Kernel.refused.add("/srv/r1")
  var gone = Tree.new("/srv/r0")
  io.remove_tree("/srv/r0")
  gone.advance(coverage.releases, Clock.monotonic())
  for _ in 0..3 { _ = coverage.cover_all() }
  expect Kernel.folders == Set.of(["/srv/r2"])
  expect Log.lines is [line] and line.contains("/r1") and line.contains("No space")
  expect coverage.gaps() is [Gap { release: "/srv/r1", cause: :other(_) }]
}

test "at the limit, the folders that are there are added all the same, and later ones when there's room" {
  write("/srv/r1/a/b/app.py", "")
  Fs.max_watches = 0
  var coverage = covered()
  expect Kernel.folders.has("/srv/r1/a/b")
  expect coverage.gaps() == [Gap { release: "/srv/r1", cause: :too_many_watches }]

  write("/srv/r1/a/b/late/app.py", "")
  Fs.max_watches = 4
  _ = tasks.sleep(retry_interval)
  _ = coverage.cover_all()
  expect Kernel.folders.has("/srv/r1/a/b/late") and coverage.gaps().is_empty()
}

test "the limit on watchers leaves a gap too, and is named for what it is" {
  write("/srv/r1/app.py", "")
  Watch.open.answer_next(:failed(:too_many))
  expect covered().gaps() == [Gap { release: "/srv/r1", cause: :too_many_watchers }]
  expect Log.lines is [line] and line.contains("max_user_instances")
}
