// How often a job of this many files is run in a minute, if it's offered a turn each second.
fn runs_in_a_minute(files: Int) -> Int {
  var pace = Chores.new().comparing, runs = 0
  for _ in 0..60 {
    pace.run_if_due(() => {
      runs += 1
      files
    })

    _ = tasks.sleep(1s)
  }

  runs
}

test "a small job runs at every turn, and a large one rests for a second for each 1,000 files" {
  expect runs_in_a_minute(each(0, 900)) == 60
  expect runs_in_a_minute(15_000) == 4
}
