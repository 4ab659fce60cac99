import system { FakeDisk }
import ./kernel { Kernel }
import ./machine { FakeKernel, web }

with Fs, Disk, FileInfo, FileControl = FakeDisk.new(), Kernel = FakeKernel {}

fn use(path: Str) -> Use {
  Use { path: copy path.bytes, file: FileId { device: 1, inode: 1 } }
}

test "a file that's opened by two hard links is read at both" {
  var opens = Opens.new()
  expect opens.note(web(7), [use("/r1/a"), use("/r1/b")], [], 100).is_empty()
  for path in each(["/r1/a", "/r1/b"], ["/r1/b", "/r1/a"]) {
    expect opens.note(web(7), [], [use(path)], 200) == [Read { path, since: 100 }]
  }

  expect opens.unclosed.is_empty()
}

test "a file that's removed while it's open is read as a removed one" {
  var opens = Opens.new()
  _ = opens.note(web(7), [use("/r1/a")], [], 100)
  expect opens.note(web(7), [], [use("/r1/a (deleted)")], 200)
    == [Read { path: "/r1/a (deleted)", since: 100 }]
}

test "an open that's in doubt is kept until a look, and no longer" {
  var opens = Opens.new()
  _ = opens.note(web(7), [use("/r1/a")], [], 100)
  opens.note_gap()
  for _ in 0..5 { expect opens.advance((_, _) => true).is_empty() }
  expect opens.unclosed.size == 1
  opens.note_look()
  opens.note_gap()
  expect opens.advance((_, _) => true).is_empty() and opens.unclosed.is_empty()
}
