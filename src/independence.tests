// Each copy is written as its points of failure, after a "!" if it isn't healthy.
fn count(copies: [Str]) -> Int {
  points = copies.map(text => text.trim_prefix("!").words().map(names.point_key))
  var holdings = List<Holding>()
  for index, text in copies {
    holdings.push(Holding {
      points_of_failure: points[index],
      is_healthy: not text.starts_with("!"),
    })
  }

  counted_copies(holdings).size
}

expect count([]) == 0
expect count(["", "", "!"]) == 2
expect count(["main", "north", "main"]) == 2
expect count(["!main", "main"]) == 1

// The last copy joins two groups that had nothing in common.
expect count(["main", "robot", "main robot"]) == 1
expect count(["main", "robot", "!main robot"]) == 1
expect count(["a", "c", "a b", "c d", "e", "b d"]) == 2
