import codec
import ./coverage { Gap }
import ./workers { Process }

// What a watch sent before lists were shortened. It may still be running after an upgrade.
data OldAnswer {
  watch_began: Ticks,
  heading: Text,
  findings: List<Finding>,
  descriptions: Map<Pid, Text>,
}

OldAnswer is Bytes

test "an older watch's answer is read, and gives its full lists" {
  finding = Finding {
    process: Process { pid: 7, started: 0, name: "web" },
    ancestors: [],
    verdict: :mixed([]),
    file_count: 9,
    is_outdated: false,
    hidden: none,
  }

  sent = OldAnswer {
    watch_began: 0,
    heading: "Releases: r1, r2\n",
    findings: [finding],
    descriptions: Map.of_pairs([(7, "the full list\n")]),
  }

  answer = bytes.try_decode<Answer>(bytes.encode(sent)) else panic("it can be read")
  expect answer.text([], each(Lists.all)).contains("\nthe full list\n1 worker, 1 mixed.")
}

// What a watch sent when answers first had doubts, and files had aliases.
const with_doubts =
  "86244b5d88129af4ac79b82ceba10621078c67d68b14a893d129ede001c1cce6a103ed82dfc22afac0f3b46147"
    + "6d61696e2e70798248beb1c9432f7231466170702e707940853016df30ab866294c7dbe04377656282092e78c5"
    + "00e0071864094868656164696e670a0062074566756c6c0a62074673686f72740a829e22ce6ca1028e1a48bec0"
    + "cf90432f723201"

test "an answer with doubts and aliases is read as it was sent" {
  sent = codec.from_hex(with_doubts) else panic("it's hex")
  answer = bytes.try_decode<Answer>(sent) else panic("it can be read")
  expect answer.doubts.is_current_link_broken
  expect answer.doubts.gaps == [Gap { release: "/r2", cause: :too_many_watches }]
  expect answer.findings[0].verdict is :mixed([file]) and file.aliases == ["main.py"]
  expect answer.text([], :short)
    == "heading\nshort\n1 worker, 1 mixed.\nRestart in this order:\n  1. 7 (web): mixed\n"
}
