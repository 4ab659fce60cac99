const old_bytes: Contents = :bytes([1; 32])
const new_bytes: Contents = :bytes([2; 32])

// The fit of r1's app.py to r2, after r2's app.py has been found to hold each of these in turn.
fn fit_after(used: Contents, found: [Contents]) -> Fit {
  var catalog = Catalog.new()
  for contents in found { catalog.record("r2", "app.py", contents) }
  catalog.fit(catalog.file(Place { release: "r1", path: "app.py" }, used), "r2")
}

test "a release fits a file only if it has the same bytes" {
  expect fit_after(old_bytes, [old_bytes]) == :same
  expect fit_after(old_bytes, [new_bytes]) == :different
  expect fit_after(old_bytes, [:missing]) == :different
}

test "what couldn't be compared is unknown" {
  expect fit_after(old_bytes, []) == :unknown
  expect fit_after(old_bytes, [:unreadable]) == :unknown
  expect fit_after(each(Contents.missing, Contents.unreadable), [old_bytes]) == :unknown
}

test "a release without the path is ruled out, whatever the file held" {
  expect fit_after(each(Contents.missing, Contents.unreadable), [:missing]) == :different
}

test "a file that's removed keeps its bytes, and one that arrives late is noticed" {
  expect fit_after(old_bytes, [old_bytes, :missing]) == :same
  expect fit_after(old_bytes, [:unreadable, :missing]) == :unknown
  expect fit_after(old_bytes, [:missing, old_bytes]) == :same
  expect fit_after(old_bytes, [old_bytes, new_bytes]) == :different
}

test "the same bytes at another path don't count" {
  var catalog = Catalog.new()
  catalog.record("r2", "app.py", :missing)
  catalog.record("r2", "moved.py", old_bytes)
  file = catalog.file(Place { release: "r1", path: "app.py" }, old_bytes)
  expect catalog.fit(file, "r2") == :different
}
