import ./workers { Pid, Process }

type Health = fine | outdated | mixed

fn worker(pid: Pid, health: Health, ancestors: List<Pid> = [], started: Int = 0) -> Finding {
  Finding {
    process: Process { pid, started, name: "web" },
    ancestors,
    verdict: if health is :mixed { :mixed([]) } else { :consistent(["r1"]) },
    file_count: 2,
    is_outdated: health is :outdated,
    hidden: none,
  }
}

fn pids(findings: [Finding]) -> List<Pid> { order(findings).map(finding => finding.process.pid) }

test "mixed workers go first, oldest first, and those that are fine stay" {
  findings: List<Finding> = [
    worker(1, :outdated),
    worker(2, :mixed, started: 9),
    worker(3, :fine),
    worker(4, :mixed, started: 8),
  ]
  expect pids(findings) == [4, 2, 1]
  expect pids([]) == []
}

test "an outdated parent goes before its mixed child" {
  findings: List<Finding> = [
    worker(1, :outdated),
    worker(2, :outdated, [9]),
    worker(3, :mixed, [9]),
    worker(9, :outdated),
  ]
  expect pids(findings) == [9, 3, 1, 2]
}

// Each worker's parent is one of those before it in `tree`, or none. Numbers count down, and all
// start in the same tick, so neither can put a parent first by luck.
test "no worker is restarted before one of its ancestors" (tree: List<(Health, u8, Bool)>) {
  var findings = List<Finding>()
  for at, (health, choice, is_watched) in tree {
    ancestors = match findings.get(Int(choice) % (at + 1)) {
      some(parent) => [parent.process.pid] + parent.ancestors
      none => List<Pid>()
    }

    findings.push(worker(tree.size - at, if is_watched { health } else { :fine }, ancestors))
  }

  ordered = order(findings.reversed())
  for at, finding in ordered {
    expect not ordered[at..].any(later => finding.ancestors.has(later.process.pid))
  }
}
