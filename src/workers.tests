const first = Process { pid: 7, started: 100, name: "web" }
const successor = Process { pid: 7, started: 900, name: "web" }
const neighbor = Process { pid: 8, started: 100, name: "web" }

fn file(path: Str, byte: u8 = 0) -> File {
  File { place: Place { release: "r1", path }, contents: :bytes([byte; 32]) }
}

test "files accumulate, and keep the contents that were first seen" {
  var workers = Workers.new()
  workers.record(first, file("a", 1))
  workers.admit(Process { ..first, name: "renamed" })
  workers.record(first, file("b"))
  workers.record(first, file("a", 2))
  expect workers.by_pid[7].used_files() == [file("a", 1), file("b")]
}

test "a reused number starts with no evidence" {
  var workers = Workers.new()
  workers.record(first, file("old"))
  workers.record(neighbor, file("other"))
  workers.record(successor, file("new"))
  expect workers.by_pid[7].used_files() == [file("new")]
  expect workers.by_pid[8].used_files() == [file("other")]
  expect not workers.has(first)
}

test "a worker is forgotten when it ends, or when its number is taken" {
  var workers = Workers.new()
  for process in [first, neighbor, Process { ..first, pid: 9 }] {
    workers.record(process, file("a"))
  }

  workers.keep_running(Map.of([successor, neighbor], process => (process.pid, process)))
  expect workers.by_pid.keys() == [8]
}
