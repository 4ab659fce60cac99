import ./workers { Process }

// What a watch sent before lists were shortened. It may still be running after an upgrade.
data OldAnswer {
  watch_began: Ticks,
  heading: Text,
  findings: List<Finding>,
  descriptions: Map<Pid, Text>,
}

OldAnswer is Bytes

test "an older watch's answer is read, and gives its full lists" {
  finding = Finding {
    process: Process { pid: 7, started: 0, name: "web" },
    ancestors: [],
    verdict: :mixed([]),
    file_count: 9,
    is_outdated: false,
    hidden: none,
  }

  sent = OldAnswer {
    watch_began: 0,
    heading: "Releases: r1, r2\n",
    findings: [finding],
    descriptions: Map.of_pairs([(7, "the full list\n")]),
  }

  answer = bytes.try_decode<Answer>(bytes.encode(sent)) else panic("it can be read")
  expect answer.text([], each(Lists.all)).contains("\nthe full list\n1 worker, 1 mixed.")
}
