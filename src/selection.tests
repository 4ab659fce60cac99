import system

const service = Process { pid: 7, started: 100, name: "public-services", parent: 5 }

test "a worker is chosen by its number, its name or an ancestor" {
  expect Selection { pids: [7], own_pid: 2 }.includes(service, [5, 1])
  expect Selection { names: ["public-services-app"], own_pid: 2 }.includes(service, [5, 1])
  expect Selection { trees: [each(7, 5, 1)], own_pid: 2 }.includes(service, [5, 1])
  expect not Selection { pids: [5], names: ["public"], trees: [8], own_pid: 2 }.includes(service, [
    5, 1,
  ])
}

test "a long name is matched even if the kernel cuts it inside a letter" {
  name = "servicios-de-aéreo"
  process = Process { ..service, name: system.decode_file_name(name.bytes[..15]) }
  expect Selection { names: [name], own_pid: 2 }.includes(process, [])
}

test "the tool never chooses itself" {
  expect not Selection { pids: [7], trees: [5], own_pid: 7 }.includes(service, [5, 1])
}

fn ancestors_among(others: [Process]) -> List<Pid> {
  ancestors(service, pid => copy (try others.first_where(other => other.pid == pid)))
}

test "ancestors end at the top, at a reused number or at a cycle" {
  init = Process { pid: 1, started: 0, name: "init" }
  master = Process { pid: 5, started: 100, name: "master", parent: 1 }
  expect ancestors_among([init, master]) == [5, 1]
  expect ancestors_among([init, Process { ..master, started: 101 }]) == []
  expect ancestors_among([service, Process { ..master, parent: each(5, 7) }]) == [5]
}

// The proof that parents are restarted before their children takes this for granted.
test "a process's ancestors are its parent and its parent's" (tree: List<(u8, Bool)>) {
  var all = Map<Pid, Process>(), started = 0
  for at, (choice, is_later) in tree {
    if is_later { started += 1 }
    parent = all.keys().get(Int(choice) % (at + 1))
    all[tree.size - at] = Process { pid: tree.size - at, started, name: "web", parent }
  }

  for _, process in all {
    expected = match process.parent {
      some(parent) => [parent] + ancestors(all[parent], pid => copy (try all.get(pid)))
      none => List<Pid>()
    }

    expect ancestors(process, pid => copy (try all.get(pid))) == expected
  }
}
