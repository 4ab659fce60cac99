import sim
import system { FakeDisk, FakeLog }
import tasks
import ./kernel { Batch }
import ./machine { FakeKernel, web }

with Fs, Disk, FileInfo, FileControl = FakeDisk.new(), Kernel = FakeKernel {}, Log = FakeLog.new()

test "every waiting read is passed on at the end, and gaps are reported once" {
  var listener = Listener.start(), heard = List<Text>()
  Kernel.folders.add("/r1")
  for name in ["a", "b"] {
    Kernel.read_briefly(web(7), "/r1/{name}")
    Kernel.queue.push_back(Batch { has_gap: true, is_last: false })
  }

  Kernel.queue.push_front(Batch {})  // This ends a round that began before those reads.
  listener.take_all((process, reads) => {
    heard.push("{process.pid} {reads.map(read => read.path).join(" ")}")
  })

  expect heard == ["7 /r1/a", "7 /r1/b"] and Log.lines.size == 1
}

test "a read is dated from the start of the round before the one that took it" {
  sim.set_max_delay(0ms)
  var listener = Listener.start(), dates = List<Ticks>()
  Kernel.folders.add("/r1")
  _ = tasks.sleep(1s)
  began = Kernel.ticks()
  Kernel.queue.push_back(Batch { is_last: false })
  while listener.take_some((_, _) => {}) { _ = tasks.sleep(1s) }

  _ = tasks.sleep(1s)
  Kernel.read_briefly(web(7), "/r1/app.py")
  listener.take_all((_, reads) => dates.push(reads[0].since))
  expect dates == [began]
}
