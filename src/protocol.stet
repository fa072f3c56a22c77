// Parses a line into a request. README.md lists the requests.
import ./names { Label }
import ./rejection { Rejection }

pub type Request = query(Query) | command(Command)

pub type Query = | locations

pub type Command = | location(name: Label, points_of_failure: List<Label>)

pub fn parse(line: [u8]) -> Request {
  words = (line.utf8() else fail Rejection.syntax).words().list()
  match words[..] {
    ["LOCATION", name, ..] => :command(:location(label(name), words[2..].map(point_of_failure)))
    ["LOCATIONS"] => :query(:locations)
    else => fail Rejection.syntax
  }
}

fn label(word: Str) -> Label { names.label(word) else fail Rejection.bad }

fn point_of_failure(word: Str) -> Label { names.point_of_failure(word) else fail Rejection.bad }
