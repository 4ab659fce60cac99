import file_details
import system { FakeDisk }
import ./machine { write }

with Fs, Disk, FileInfo, FileControl = FakeDisk.new()

test "a path belongs to the innermost release that it's below" {
  for release in ["r1", "r10", "r1/inner"] { write("/srv/{release}/app.py", "") }
  releases = Releases.open(Layout { folders: ["/srv/r1", "/srv/r10", "/srv/r1/inner"] })
  expect releases.locate("/srv/r10/a/b.py") == Place { release: "/srv/r10", path: "a/b.py" }
  expect releases.locate("/srv/r1/inner/a") == Place { release: "/srv/r1/inner", path: "a" }
  expect releases.locate(each("/srv/r1", "/srv/r1x/app.py", "/usr/lib/libc.so", "")) is none
}

test "a release that's named twice, or by a link, counts once" {
  write("/srv/r1/app.py", "")
  file_details.make_symlink("/srv/r1", "/srv/current")
  expect Releases.open(Layout { folders: ["/srv/current", "/srv/r1/"] }).present == ["/srv/r1"]
}

test "a release has to be a folder" {
  write("/srv/notes", "")
  expect Releases.open(Layout { folders: ["/srv/notes"] }) fails io.Error {
    reason: :not_folder,
    ..,
  }

  expect Releases.open(Layout { folders: ["/srv/typo"] }) fails io.Error { reason: :missing, .. }
}

test "the files of a removed release are still recognized" {
  write("/srv/r1/app.py", "")
  var releases = Releases.open(Layout { folders: ["/srv/r1"] })
  io.remove_tree("/srv/r1")
  releases.refresh()
  expect releases.present.is_empty() and releases.locate("/srv/r1/app.py") is not none
}

test "each folder in the parent is a release, whenever it came or went" {
  write("/srv/r1/app.py", "")
  write("/srv/notes", "")
  file_details.make_symlink("/srv/r1", "/srv/current")
  file_details.make_symlink("/srv/r0", "/srv/previous")
  file_details.make_symlink("/srv/loop", "/srv/loop")
  var releases = Releases.open(Layout { parent: "/srv" })
  expect releases.present == ["/srv/r1"] and releases.locate("/srv/notes") is none
  expect releases.locate("/srv/r0/a/b.py") == Place { release: "/srv/r0", path: "a/b.py" }

  write("/srv/r2/app.py", "")
  releases.refresh()
  expect releases.present == ["/srv/r1", "/srv/r2"]
}

test "ignored files have no place" {
  write("/srv/r1/app.py", "")
  releases = Releases.open(Layout { parent: "/srv", ignored: ["__pycache__", "/tmp", "*.db"] })
  expect releases.locate("/srv/r1/{each("a/__pycache__/b.pyc", "tmp/x", "a/b.db")}") is none
  expect releases.locate("/srv/r1/a/tmp/b.py") is not none
}

test "whatever the link points at is a release, and stays one" {
  for release in ["r1", "r2", "r3"] { write("/srv/{release}/app.py", "") }
  file_details.make_symlink("/srv/r3", "/srv/current")
  var releases = Releases.open(Layout { folders: ["/srv/r1"], current_link: "/srv/current" })
  io.remove("/srv/current")
  releases.refresh()
  expect releases.current == "/srv/r3"

  file_details.make_symlink("/srv/r2", "/srv/current")
  releases.refresh()
  expect releases.current == "/srv/r2" and releases.present == ["/srv/r1", "/srv/r2", "/srv/r3"]
}

test "a release's files are listed, with links to files, and without what's ignored or unreadable" {
  for path in ["app.py", "a/b/c.py", "tmp/x", "a/b.db", "secret/key"] {
    write("/srv/r1/{path}", "")
  }

  write("/shared/settings", "")
  file_details.make_symlink("/shared/settings", "/srv/r1/settings")
  file_details.make_symlink("/shared", "/srv/r1/shared")
  file_details.make_symlink("/nowhere", "/srv/r1/dangling")
  file_details.make_symlink("/srv/r1/loop", "/srv/r1/loop")
  file_details.chmod("/srv/r1/secret", 0)
  releases = Releases.open(Layout { parent: "/srv", ignored: ["/tmp", "*.db"] })
  expect releases.list("/srv/r1").files == ["a/b/c.py", "app.py", "settings"]
  expect releases.list("/srv/r0").files.is_empty()
}
