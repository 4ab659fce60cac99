import sim
import system { Disks, FakeDisk, FakeLog }
import unix { FakeWatch }
import ./kernel { Batch }
import ./machine { FakeKernel, write }

with Fs, Disk, Disks, FileInfo, FileControl = FakeDisk.new(),
  Watch = FakeWatch.new(),
  Kernel = FakeKernel {},
  Log = FakeLog.new()

const web = Process { pid: 7, started: 100, name: "web" }

test "every folder of a release is covered, including those that arrive later" {
  write("/r1/a/b/app.py", "")
  var listener = Listener.start()
  listener.cover(["/r1"])
  expect Kernel.folders == Set.of(["/r1", "/r1/a", "/r1/a/b"])

  write("/r1/c/d/late.py", "")
  write("/staging/f/moved.py", "")
  io.rename("/staging", "/r1/e")
  for _ in 0..3 { listener.cover(["/r1"]) }
  expect ["/r1/c", "/r1/c/d", "/r1/e", "/r1/e/f"].all(folder => Kernel.folders.has(folder))
}

test "a release that's replaced under its name is covered again" {
  write("/r1/a/app.py", "")
  var listener = Listener.start()
  listener.cover(["/r1"])
  io.remove_tree("/r1")
  write("/r1/b/app.py", "")
  for _ in 0..3 { listener.cover(["/r1"]) }
  expect Kernel.folders.has("/r1/b") and Log.lines.is_empty()
}

test "a release that can't be covered is reported once, and one that's gone isn't" {
  for release in ["r1", "r2"] { write("/{release}/app.py", "") }
  var listener = Listener.start()
  Kernel.refused.add("/r1")
  for _ in 0..3 { listener.cover(["/r0", "/r1", "/r2"]) }
  expect Kernel.folders == Set.of(["/r2"])
  expect Log.lines is [line] and line.contains("/r1") and line.contains("No space")
}

test "every waiting read is passed on at the end, and gaps are reported once" {
  write("/r1/app.py", "")
  var listener = Listener.start(), heard = List<Text>()
  listener.cover(["/r1"])
  for name in ["a", "b"] {
    Kernel.read_briefly(web, "/r1/{name}")
    Kernel.queue.push_back(Batch { has_gap: true, is_last: false })
  }

  Kernel.queue.push_front(Batch {})  // This ends a round that began before those reads.
  listener.catch_up((process, reads) => {
    heard.push("{process.pid} {reads.map(read => read.path).join(" ")}")
  })

  expect heard == ["7 /r1/a", "7 /r1/b"] and Log.lines.size == 1
}

test "a read is dated from the start of the round before the one that took it" {
  sim.set_max_delay(0ms)
  write("/r1/app.py", "")
  var listener = Listener.start(), dates = List<Ticks>()
  listener.cover(["/r1"])
  _ = tasks.sleep(1s)
  began = Kernel.ticks()
  Kernel.queue.push_back(Batch { is_last: false })
  while listener.take_some((_, _) => {}) { _ = tasks.sleep(1s) }

  _ = tasks.sleep(1s)
  Kernel.read_briefly(web, "/r1/app.py")
  listener.catch_up((_, reads) => dates.push(reads[0].since))
  expect dates == [began]
}
