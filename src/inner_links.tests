import ./catalog { Catalog, Place }

test "a file goes by each link to it or to a folder above it, in its own release" {
  var catalog = Catalog.new()
  for (path, target) in [
    ("file", "a/b/c"),
    ("x/near", "a/b"),
    ("again", "a/b"),
    ("far", "a"),
    ("top", ""),
    ("beside", "a/bb"),
    ("below", "a/b/c/d"),
  ] {
    catalog.add_inner_link("r1", InnerLink { path, target })
  }

  expect catalog.aliases(Place { release: "r1", path: "a/b/c" })
    == ["file", "x/near/c", "again/c", "far/b/c", "top/a/b/c"]
  expect catalog.aliases(Place { release: "r1", path: "ab/c" }) == ["top/ab/c"]
  expect catalog.aliases(Place { release: "r2", path: "a/b/c" }).is_empty()
}
