import system { FakeDisk }
import ./machine { FakeKernel, end_process, run_process, run_thread, status_line, web, write }

with Fs, Disk, FileInfo, FileControl = FakeDisk.new(), Kernel = FakeKernel {}

test "a line from a real kernel is read" {
  line = "2049 (cat) R 2044 2044 1418 0 -1 4194304 100 0 0 0 0 0 0 0 20 0 1 0 4478 3133440 411\n"
  expect parse_status(line) == Process { pid: 2049, started: 4478, name: "cat", parent: 2044 }
}

test "a real kernel's line shows a fork, and the addresses unless they're hidden or gone" {
  (memory, code, stack, addresses) = each(
    (
      3133440,
      94247229566976,
      140727654766048,
      some(Addresses { code: 94247229566976, stack: 140727654766048 }),
    ),
    (3133440, 1, 0, none),
    (0, 0, 0, none),
  )
  line = "2931 (sh) R 2086 2086 1437 0 -1 4194368 101 0 0 0 0 0 0 0 20 0 1 0 9709 {memory} 421 "
    + "18446744073709551615 {code} 94247229586857 {stack} 0 0 0 0 0 0 0 0 0 17 0 0 0 0 0 0\n"
  expect parse_status(line)?.image == Image { is_copy: true, addresses }
}

test "no name can pass for the fields after it" {
  process = Process { ..web(7), parent: 1, name: each("", "a) Z 9 (b", "x\ny", ") (") }
  expect parse_status(status_line(process)) == process
}

test "a zombie has ended, unless it still has threads" {
  expect parse_status(status_line(web(7), "Z")) is none
  expect parse_status(status_line(web(7), "Z", threads: 3)) == web(7)
}

test "a line that ends before the start time is refused" {
  (head, _) = status_line(Process { ..web(7), started: 4478 }).cut_text("4478")
  expect parse_status(head.bytes[..each(0..=head.size)]) is none
}

test "only numbered folders are processes" {
  run_process(web(7))
  write("/proc/sys/stat", status_line(web(8)))
  expect running().values() == [web(7)]
}

test "mapped and open files are found, but not shared memory that's written to" {
  run_process(web(7))
  maps = [
    "10-20 r--p 00000000 fe:00 5    /r1/a b.so",
    "20-30 rw-p 00001000 fe:00 5    /r1/a b.so",
    "30-40 rw-s 00000000 fe:00 6    /r1/scoreboard",
    `40-50 r--s 00000000 fe:00 7    /r1/two\012lines (deleted)`,
    "50-60 rw-p 00000000 00:00 0    [anon:pool /r1/x]",
    "60-70 rw-p 00000000 00:00 0 ",
  ]
  write("/proc/7/maps", maps.join("\n"))
  Kernel.open[7] = ["/r1/form.html"]
  expect files_in_use(web(7)) == ["/r1/a b.so", "/r1/two\nlines (deleted)", "/r1/form.html"]
}

test "a line of maps with a damaged range is still read" {
  expect mapped_path(7, concat([[0], ` r--p /a\012b`])) == "/a\nb".bytes
}

test "the files of a process that took over the number aren't returned" {
  run_process(Process { ..web(7), started: 9000 }, ["/r2/app.so"])
  expect files_in_use(web(7)).is_empty()
}

test "files that may be from either side of an exec aren't returned" {
  run_process(web(7), ["/r1/app.so"])
  expect files_in_use(Process { ..web(7), image: Image { is_copy: true } }).is_empty()
}

test "a process that can't be read is hidden, unless it has ended" {
  run_process(web(7))
  Fs.denied = ["/proc/7/maps"]
  expect files_in_use(web(7)) fails Hidden { .. }
  Fs.denied = []
  end_process(web(7))
  expect files_in_use(web(7)).is_empty()
}

type Thread = running | ending | gone

test "a process's files are found as long as any one of its threads is running" {
  run_process(web(7))
  threads = [each(Thread.running, Thread.ending), each(Thread.all), each(Thread.all)]
  for at, thread in threads {
    run_thread(web(7), 7 + at, if thread is :running { ["/r1/app.so"] } else { [] })
    if thread is :running { Kernel.open[7 + at] = ["/r1/form.html"] }
    if thread is :gone { io.remove_tree("/proc/{7 + at}") }
  }

  expect files_in_use(web(7))
    == if threads.has(:running) { ["/r1/app.so", "/r1/form.html"] } else { [] }
}
