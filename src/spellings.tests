// Generates the ways to type a point of failure or a path, and checks how the server takes each.
import ./in_memory { five_copies, Server }

// ## Points of failure

// The ways to type each letter are written out, so that this doesn't rest on the Unicode library.
table Letter | spellings: Str {
  e          | "e E"
  e_acute    | "é É e\u{301} E\u{301}"
  e_two      | "ệ Ệ e\u{323}\u{302} e\u{302}\u{323} Ê\u{323}"
  a_ring     | "å Å \u{212b} a\u{30a}"
  sharp_s    | "ß ẞ ss SS"
  sigma      | "σ ς Σ"
  han        | "한 \u{1112}\u{1161}\u{11ab}"
  one        | "1"
}

table Invisible | characters: Str {
  nothing       | ""
  soft_hyphen   | "\u{ad}"
  zero_width    | "\u{200b}"
  byte_order    | "\u{feff}"
}

data Typing { spelling: u8, after: Invisible }

fn typed(letters: [Letter], typings: [Typing]) -> Text {
  var word = Text()
  for position, letter in letters {
    spellings = letter.spellings.words().list()
    typing = typings[position]
    word.add("{spellings[Int(typing.spelling) % spellings.size]}{typing.after.characters}")
  }

  word
}

test "two points of failure are one exactly when they have the same letters" (
  letters: [Letter; 3],
  last: Letter?,
  at_vault: [Typing; 3],
  at_annex: [Typing; 3],
) {
  others = [letters[0], letters[1], last else letters[2]]
  var server = five_copies()
  expect server.ask("LOCATION vault {typed(letters, at_vault)}") == "OK\n"
  expect server.ask("LOCATION annex {typed(others, at_annex)}") == "OK\n"
  independent = if others == letters { 4 } else { 5 }
  expect server.ask("WORK atlas").starts_with("OK 5 atlas independent={independent} ")
}

type Point = grid | main | north | robot

// What a curator may put between two points of failure, or at either end of the list.
table Separator | text: Str {
  space         | " "
  comma         | ","
  comma_space   | ", "
  space_comma   | " ,"
}

// Each point comes after its separator.
data Listed { points: [(Separator, Point)?; 2], end: Separator }

fn Listed.text(self) -> Text {
  words = @points.filter_map(item => item).map(((before, point)) => "{before.text}{point.name}")
  "{words.join("")}{@end.text}"
}

test "however its points are listed, a location is refused or shares the ones that were meant" (
  at_annex: Listed,
  at_vault: Point,
) {
  var server = five_copies()
  server.declare(["LOCATION vault {at_vault.name}"])
  before = server.ask("LOCATIONS")
  reply = server.ask("LOCATION annex {at_annex.text()}")
  if at_annex.text().contains(",") {
    expect reply == "ERR bad\n" and server.ask("LOCATIONS") == before
  } else {
    is_shared = at_annex.points.any(item => item is some((_, point)) and point == at_vault)
    expect reply == "OK\n"
    expect server.ask("WORK atlas").contains(" independent={if is_shared { 4 } else { 5 }} ")
  }
}

// ## Paths

table Piece  | text: Str {
  empty      | ""
  here       | "."
  up         | ".."
  three_dots | "..."
  hidden     | ".p1"
  dotted     | "ocr.."
  plain      | "p1"
}

// The name that a scanner gives the file that's reached by this path, from the folder atlas/. Any
// empty piece after the first is kept, as it is in a cloud store.
fn name_on_disk(path: [Piece]) -> Text {
  var steps: List<Str> = if path[0] is :empty { [""] } else { ["atlas"] }
  for piece in path {
    match piece {
      :here => {}
      :up => _ = steps.pop()
      else => steps.push(piece.text)
    }
  }

  steps.join("/")
}

test "however its path is written, a part is accepted exactly if a scanner will find it" (
  first: Piece,
  middle: [Piece?; 2],
  last: Piece,
  is_one_piece: Bool,
  dot_is_escaped: Bool,
  slash_is_escaped: Bool,
) {
  pieces = if is_one_piece {
    List.filled(1, first)
  } else {
    [first] + middle.filter_map(piece => piece) + [last]
  }

  path = pieces.map(piece => piece.text).join("/")
  if path.is_empty() { return }
  written = path
    .replace(".", if dot_is_escaped { "%2e" } else { "." })
    .replace("/", if slash_is_escaped { "%2F" } else { "/" })

  var server = Server {}
  server.declare(["LOCATION vault", "DEPOSIT atlas aa 1", "PLACE atlas vault atlas/mets.xml"])
  name = name_on_disk(pieces)
  is_findable = name == "atlas/{path}"
  expect server.ask("PART atlas {written} c1") == if is_findable { "OK\n" } else { "ERR bad\n" }

  // A path such as `/..` leads to no name that a scanner could report.
  var files: List<Text> = ["aa atlas/mets.xml"]
  if not name.is_empty() { files.push("c1 {name}") }
  server.report("vault", files)
  expect server.ask("RISKS") == "OK 0 0\n"
}
