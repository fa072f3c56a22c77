// The words that requests are made of, and the spellings in which they're stored and compared.
import unicode

// The name of a work, a location or a point of failure.
pub type Label = Text where 1 <= it.size <= 200

pub type Checksum = Text where 1 <= it.size <= 200

// What stands in for the checksum of a file that's there, but can't be read.
pub const unreadable = "-"

// A file's name is any bytes. It's kept as replies show it, with `%XX` for what isn't plain.
// With a location and a checksum beside it, it has to fit in a store's key of 8,192 bytes.
pub type FileName = Text where 1 <= it.size <= 7_000

// A file is in a folder if its name begins with the folder's.
pub type FolderName = Text where 1 <= it.size <= 7_000 and it.ends_with("/")

pub fn label(word: Str) -> Label? {
  if word.chars.all(is_plain) { Label.of(word) } else { none }
}

// A point of failure is kept and shown in lower case, but compared by its key. A word with a comma
// is likely to be a list, whose points would match no other location's.
pub fn point_of_failure(word: Str) -> Label? {
  if word.has(',') { none } else { label(unicode.lower(word)) }
}

// What all the ways to type one point of failure have in common.
pub type PointKey = distinct Text

// Case, invisible characters and how an accent was typed are ignored, or one building would pass
// for two.
pub fn point_key(point: Str) -> PointKey {
  var visible = Text()
  for character in point.chars {
    if not unicode.is_default_ignorable(character) { visible.push_char(character) }
  }

  PointKey(unicode.name_key(visible))
}

// A checksum is any word. Its case is ignored if it's hex after its last colon, if it has one, but
// not in other forms, such as base 64.
pub fn checksum(word: Str) -> Checksum? {
  if word == unreadable or not word.chars.all(is_plain) { return none }
  (before, after) = word.cut_last(':')
  digits = after else before
  is_hex = digits.bytes.all(digit => digit.to_digit(16) is not none)
  if is_hex { Checksum.of(word.lower_ascii()) } else { Checksum.of(word) }
}

// However a client escapes a name, it's the same name.
pub fn file_name(word: Str) -> FileName? {
  bytes = try word.bytes.percent_decode()
  var name = Text(), at = 0
  while at < bytes.size {
    if bytes.decode_char(at) is some((character, size))
        and character != '%'
        and is_plain(character) {
      name.push_char(character)
      at += size
    } else {
      name.add(bytes[at..at + 1].percent_encode())
      at += 1
    }
  }

  FileName.of(name)
}

pub fn folder_name(word: Str) -> FolderName? { FolderName.of(try file_name(word)) }

// A part's path is joined to its folder as it's written. So it can't have what a file system would
// resolve, or scanners would report the part under another name.
pub fn part_path(word: Str) -> FileName? {
  path = try file_name(word)
  if path.starts_with("/") or path.split('/').any(piece => piece is "." | "..") { return none }
  path
}

// Whether a character can be shown as it is, inside one word of a reply.
fn is_plain(character: Char) -> Bool {
  not character.is_space() and not character.is_unsafe_to_print()
}
