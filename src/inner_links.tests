test "a file goes by each link to it or to a folder above it, in its own release" {
  var links = InnerLinks {}
  for (path, target) in [
    ("file", "a/b/c"),
    ("x/near", "a/b"),
    ("again", "a/b"),
    ("far", "a"),
    ("top", ""),
    ("beside", "a/bb"),
    ("below", "a/b/c/d"),
  ] {
    links.add("r1", InnerLink { path, target })
  }

  expect links.aliases(Place { release: "r1", path: "a/b/c" })
    == ["file", "x/near/c", "again/c", "far/b/c", "top/a/b/c"]
  expect links.aliases(Place { release: "r1", path: "ab/c" }) == ["top/ab/c"]
  expect links.aliases(Place { release: "r2", path: "a/b/c" }).is_empty()
}
