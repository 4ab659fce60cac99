import ./image { Addresses }

const first = Process { pid: 7, started: 100, name: "web" }
const successor = Process { pid: 7, started: 900, name: "web" }
const neighbor = Process { pid: 8, started: 100, name: "web" }

data Used { place: Place, loaded: Loaded }

fn file(path: Str, byte: u8 = 0) -> Used {
  Used {
    place: Place { release: "r1", path },
    loaded: Loaded { contents: :bytes([byte; 32]), since: 100 },
  }
}

fn Workers.hear(edit self, process: Process, used: Used) {
  @record(process, used.place, used.loaded)
}

fn Workers.add(edit self, process: Process, used: Used) {
  @admit(process, [], 100)
  @hear(process, used)
}

fn Worker.used_files(self) -> List<Used> { @files.map((place, loaded) => Used { place, loaded }) }

fn running(process: Process, stack: Int) -> Process {
  Process { ..process, image: Image { addresses: Addresses { code: 4096, stack } } }
}

test "files accumulate, and keep the contents that were first seen" {
  var workers = Workers.new()
  workers.add(first, file("a", 1))
  workers.admit(Process { ..first, name: "renamed" }, [], 100)
  workers.hear(first, file("b"))
  workers.hear(first, file("a", 2))
  expect workers.by_pid[7].used_files() == [file("a", 1), file("b")]
}

test "a reused number starts with no evidence" {
  var workers = Workers.new()
  workers.add(first, file("old"))
  workers.add(neighbor, file("other"))
  workers.add(successor, file("new"))
  workers.hear(first, file("heard late"))
  expect workers.by_pid[7].used_files() == [file("new")]
  expect workers.by_pid[8].used_files() == [file("other")]
  expect not workers.has(first)
}

test "an exec clears the files, even if the addresses were hidden for a while before it" {
  var workers = Workers.new()
  workers.add(running(first, 1), file("old"))
  if each(true, false) { workers.admit(first, [], 100) }
  expect workers.by_pid[7].used_files() == [file("old")]
  workers.add(running(first, 2), file("new"))
  workers.hear(running(first, 1), file("heard late"))
  expect workers.by_pid[7].used_files() == [file("new")]
}

test "a replaced program is kept for as long as a copy of it may become a worker" {
  var workers = Workers.new()
  workers.add(running(first, 1), file("old"))
  workers.admit(running(first, 2), [], 200)
  workers.forget_replaced(Map(), 200)
  var child = running(neighbor, 1)
  child.image.is_copy = true
  processes = Map.of_pairs([(child.pid, child)])
  workers.forget_replaced(processes, 300)
  expect workers.replaced.size == 1

  if each(true, false) { workers.admit(child, [], 300) } else { workers.keep_running(processes) }
  workers.forget_replaced(processes, 300)
  expect workers.replaced.is_empty()
}

test "a worker is forgotten when it ends, or when its number is taken" {
  var workers = Workers.new()
  for process in [first, neighbor, Process { ..first, pid: 9 }] { workers.add(process, file("a")) }

  workers.keep_running(Map.of([successor, neighbor], process => (process.pid, process)))
  expect workers.by_pid.keys() == [8]
}
