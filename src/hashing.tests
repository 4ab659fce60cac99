import system { FakeDisk }
import ./machine { write }

with Fs, Disk, FileInfo, FileControl = FakeDisk.new(), Digests = Remembered {}

fn holding(text: Str) -> Contents { :bytes(sha256.sha256(text)) }

test "a file is known by all of its bytes" {
  text = "x".repeat(each(0, 1, 300_000)) + "y"
  write("/r1/app.py", text)
  expect contents_at("/r1", "app.py") == holding(text)
}

test "a file is read again only when it has changed" {
  write("/r1/app.py", "one")
  expect contents_at("/r1", "app.py") == holding("one")
  opens = Disk.open.calls.size
  expect contents_at("/r1", "app.py") == holding("one") and Disk.open.calls.size == opens
  write("/r1/app.py", "two")
  expect contents_at("/r1", "app.py") == holding("two")
}

test "a file that keeps changing takes no more memory" {
  write("/r1/data.db", "")
  for count in 1..=20 {
    io.append_lines("/r1/data.db", "row\n")
    expect contents_at("/r1", "data.db") == holding("row\n".repeat(count))
  }

  expect Digests.by_file.size == 1
}

test "clearing out forgets the files that are no longer asked for, and only those" {
  for name in ["kept", "gone"] {
    write("/r1/{name}", name)
    _ = contents_at("/r1", name)
  }

  opens = Disk.open.calls.size
  for _ in 0..2 {
    Digests.forget_idle()
    expect contents_at("/r1", "kept") == holding("kept")
  }

  expect Disk.open.calls.size == opens and Digests.by_file.size + Digests.idle.size == 1
}

test "a link into another release has that file's bytes" {
  write("/r1/vendor/lib.py", "lib")
  write("/r2/app.py", "app")
  file_details.make_symlink("/r1/vendor", "/r2/vendor")
  expect contents_at("/r2", "vendor/lib.py") == holding("lib")
}

test "a missing file and an unreadable one are told apart from a path that can't be looked at" {
  write("/r1/app/secret.py", "secret")
  write("/r1/private/key", "key")
  Fs.denied = ["/r1/private/key"]
  expect contents_at("/r1", each("other.py", "app")) == Contents.missing
  Disk.open.answer_next(:failed(:denied))
  expect contents_at("/r1", "app/secret.py") == Contents.unreadable
  expect contents_at("/r1", "private/key") is none
  expect contents_at("/r0", "app/secret.py") is none
}

test "a file that's removed just before it's opened is missing, and so keeps its last known bytes" {
  write("/r1/app.py", "app")
  Disk.open.answer_next(:failed(:missing))
  expect contents_at("/r1", "app.py") == Contents.missing
}
