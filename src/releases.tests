import file_details
import system { FakeDisk }
import ./machine { write }

with Fs, Disk, FileInfo, FileControl = FakeDisk.new()

test "a path belongs to the innermost release that it's below" {
  for release in ["r1", "r10", "r1/inner"] { write("/srv/{release}/app.py", "") }
  releases = Releases.open(["/srv/r1", "/srv/r10", "/srv/r1/inner"])
  expect releases.locate("/srv/r10/a/b.py") == Place { release: "/srv/r10", path: "a/b.py" }
  expect releases.locate("/srv/r1/inner/a") == Place { release: "/srv/r1/inner", path: "a" }
  expect releases.locate(each("/srv/r1", "/srv/r1x/app.py", "/usr/lib/libc.so", "")) is none
}

test "a release that's named twice, or by a link, counts once" {
  write("/srv/r1/app.py", "")
  file_details.make_symlink("/srv/r1", "/srv/current")
  expect Releases.open(["/srv/current", "/srv/r1/"]).present == ["/srv/r1"]
}

test "a release has to be a folder" {
  write("/srv/notes", "")
  expect Releases.open(["/srv/notes"]) fails io.Error { reason: :not_folder, .. }
  expect Releases.open(["/srv/typo"]) fails io.Error { reason: :missing, .. }
}

test "the files of a removed release are still recognized" {
  write("/srv/r1/app.py", "")
  var releases = Releases.open(["/srv/r1"])
  io.remove_tree("/srv/r1")
  releases.refresh()
  expect releases.present.is_empty() and releases.locate("/srv/r1/app.py") is not none
}
