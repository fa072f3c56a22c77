test "the 1,001st location is refused, but the others can still be redeclared" {
  var state = State {}
  for number in 0..1_000 { declare_location(edit state, Label("{number}"), []) }

  expect declare_location(edit state, "more", []) fails :quota
  declare_location(edit state, "0", List.filled(32, Label("main")))
  expect state.location("0").points_of_failure.size == 32
}

test "a work's 65th copy is refused, but the others can still be moved" {
  var state = State {}
  deposit(edit state, "atlas", "aa", 1)
  for number in 0..=64 { declare_location(edit state, Label("{number}"), []) }

  for number in 0..64 { place(edit state, "atlas", Label("{number}"), "a") }

  expect place(edit state, "atlas", "64", "a") fails :quota
  place(edit state, "atlas", "0", "moved")
  expect state.work("atlas").copies.size == 64 and state.is_claimed("0", "moved")
}

test "a work's 10,001st part is refused, but the others can still be repeated" {
  var state = State {}
  deposit(edit state, "atlas", "aa", 1)
  deposit(edit state, "atlas2", "bb", 1)
  for number in 0..10_000 { add_part(edit state, "atlas", FileName("{number}"), "c0") }

  expect add_part(edit state, "atlas", "more", "c0") fails :quota
  add_part(edit state, "atlas", "0", "c0")
  add_part(edit state, "atlas2", "more", "c0")
}

test "long paths that end alike are told apart, in a folder that has several books" {
  var state = State {}
  ending = "x".repeat(600)
  declare_location(edit state, "vault", [])
  for id in ["a", "b", "c"] {
    deposit(edit state, Label(id), Checksum(id), 1)
    add_part(edit state, Label(id), FileName(id), "c0")
    place(edit state, Label(id), "vault", FileName("{id}.xml"))
  }

  add_part(edit state, "a", FileName("1{ending}"), "c0")
  add_part(edit state, "b", FileName("2{ending}"), "c0")
  expect add_part(edit state, "c", FileName("2{ending}"), "c0") fails :taken
}
