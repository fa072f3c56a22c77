// Parses a line into a request. README.md lists the requests.
import ./access { Role }
import ./copies { Needed }
import ./listing { Page, PageSize }
import ./names { Checksum, FileName, FolderName, Label }
import ./rejection { Rejection }

pub type Request = query(Query) | command(Command) | end(location: Text, sweep: Size, total: Size)

pub type Query =
  | locations
  | ignored(location: Label)
  | work(id: Label)
  | parts(id: Label, location: Label, page: Page)
  | risks(Page)
  | repairs(Page)
  | strays(location: Label, page: Page)
  | sweep(location: Text)

pub type Command =
  | location(name: Label, points_of_failure: List<Label>)
  | ignore(location: Label, folders: List<FolderName>)
  | deposit(id: Label, checksum: Checksum, needed: Needed)
  | part(id: Label, path: FileName, checksum: Checksum)
  | withdraw(id: Label)
  | place(id: Label, location: Label, name: FileName)
  | unplace(id: Label, location: Label)
  | begin(location: Text)
  | file(location: Text, report: FileReport)
  | abandon(location: Text, sweep: Size)

pub data FileReport { sweep: Size, position: Size, checksum: Checksum?, name: FileName }

// **Roles.** Only a curator may keep the catalog or read it. A scanner may only run its own
// location's sweeps.
pub spec fn may_ask(role: Role, request: Request) -> Bool {
  match request {
    :command(command) => may_give(role, command)
    :end(location, _, _) | :query(:sweep(location)) => role == :scanner(location)
    :query(_) => role is :curator
  }
}

pub spec fn may_give(role: Role, command: Command) -> Bool {
  match command {
    :begin(location) | :file(location, _) | :abandon(location, _) => role == :scanner(location)
    else => role is :curator
  }
}

// Returns the token in a connection's first line.
pub fn parse_sign_in(line: [u8]) -> Str {
  ["AUTH", token] = split(line)[..] else fail Rejection.denied
  token
}

// A role's requests come only from its own parser, so nothing later has to check who is asking.
pub fn parse(line: [u8], role: Role) -> Request {
  claim if succeeds { may_ask(role, result) }

  words = split(line)
  match role {
    :curator => curator_request(words)
    :scanner(location) => scanner_request(words, location)
  }
}

fn split(line: [u8]) -> List<Str> { (line.utf8() else fail Rejection.syntax).words().list() }

fn curator_request(words: [Str]) -> Request {
  match words {
    ["LOCATION", name, ..] => :command(:location(label(name), words[2..].map(point_of_failure)))
    ["IGNORE", location, ..] => :command(:ignore(label(location), words[2..].map(folder_name)))
    ["DEPOSIT", id, sum, count] => :command(:deposit(label(id), checksum(sum), needed(count)))
    ["PART", id, path, sum] => :command(:part(label(id), part_path(path), checksum(sum)))
    ["WITHDRAW", id] => :command(:withdraw(label(id)))
    ["PLACE", id, location, name] => :command(:place(label(id), label(location), file_name(name)))
    ["UNPLACE", id, location] => :command(:unplace(label(id), label(location)))
    ["LOCATIONS"] => :query(:locations)
    ["IGNORED", location] => :query(:ignored(label(location)))
    ["WORK", id] => :query(:work(label(id)))
    ["PARTS", id, location, ..] => :query(:parts(label(id), label(location), page(words[3..])))
    ["RISKS", ..] => :query(:risks(page(words[1..])))
    ["REPAIRS", ..] => :query(:repairs(page(words[1..])))
    ["STRAYS", location, ..] => :query(:strays(label(location), page(words[2..])))
    else => fail Rejection.syntax
  }
}

fn scanner_request(words: [Str], location: Str) -> Request {
  match words {
    ["BEGIN"] => :command(:begin(location))
    ["FILE", sweep, position, sum, name] => :command(:file(location, FileReport {
      sweep: number(sweep),
      position: number(position),
      checksum: if sum == names.unreadable { none } else { some(checksum(sum)) },
      name: file_name(name),
    }))
    ["END", sweep, total] => :end(location, number(sweep), number(total))
    ["ABANDON", sweep] => :command(:abandon(location, number(sweep)))
    ["SWEEP"] => :query(:sweep(location))
    else => fail Rejection.syntax
  }
}

fn label(word: Str) -> Label { names.label(word) else fail Rejection.bad }

fn point_of_failure(word: Str) -> Label { names.point_of_failure(word) else fail Rejection.bad }

fn checksum(word: Str) -> Checksum { names.checksum(word) else fail Rejection.bad }

fn file_name(word: Str) -> FileName { names.file_name(word) else fail Rejection.bad }

fn folder_name(word: Str) -> FolderName { names.folder_name(word) else fail Rejection.bad }

fn part_path(word: Str) -> FileName { names.part_path(word) else fail Rejection.bad }

fn number(word: Str) -> Size {
  Size.of(word.parse_digits(10) else fail Rejection.bad) else fail Rejection.bad
}

fn needed(word: Str) -> Needed { Needed.of(number(word)) else fail Rejection.bad }

fn page(words: [Str]) -> Page {
  match words {
    [] => Page {}
    [size] => Page { size: page_size(size) }
    [size, skip] => Page { size: page_size(size), skip: number(skip) }
    else => fail Rejection.syntax
  }
}

fn page_size(word: Str) -> PageSize { PageSize.of(number(word)) else fail Rejection.bad }
