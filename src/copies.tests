test "the flags that a copy is saved with keep their meaning" {
  placed = Replica("vault", "a", 0)
  expect placed.absence() is none
  expect Replica { ..placed, is_missing: true }.absence() is some(:missing)
  expect Replica { ..placed, is_elsewhere: true }.absence() is some(:elsewhere)
}
