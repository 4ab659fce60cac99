const first = Addresses { code: 4096, stack: 9000 }

test "new addresses show an exec, and so does a copy that's no longer one" {
  moved = Image { addresses: Addresses { ..first, stack: 8000 } }
  expect Image { addresses: first }.is_replaced_by(moved)
  expect Image { is_copy: true, addresses: first }.is_replaced_by(Image { addresses: first })
}

test "addresses that aren't known show no exec" {
  expect not Image { addresses: first }.is_replaced_by(Image { addresses: each(some(first), none) })
  expect not Image {}.is_replaced_by(Image { is_copy: each(true, false), addresses: first })
}
