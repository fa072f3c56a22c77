// What earlier builds saved keeps its meaning, even where a request for it would now be refused.
import ./catalog
import ./in_memory { five_copies, Server }

test "a saved point of failure that has a comma is still one point" {
  var server = five_copies()
  server.declare(["LOCATION tape main"])
  catalog.declare_location(edit server.state, "annex", ["main,robot"])
  catalog.declare_location(edit server.state, "vault", ["main,robot"])
  expect server.ask("LOCATIONS").ends_with(" main,robot\n")
  expect server.ask("WORK atlas").contains(" independent=4 ")
}

test "a saved part keeps a path that would now be refused, and its name at each location" {
  var server = Server {}
  server.declare(["LOCATION vault", "DEPOSIT atlas aa 1"])
  catalog.add_part(edit server.state, "atlas", "./p1", "c1")
  expect server.ask("PART atlas ./p1 c1") == "ERR bad\n"
  expect server.ask("PLACE atlas vault atlas/mets.xml") == "OK\n"
  server.report("vault", ["c1 atlas/./p1"])
  expect server.ask("PARTS atlas vault 1 1") == "OK 1 2\natlas/./p1 c1 healthy\n"
}
