// Which folders a file is in, and how a part gets its name at a location, from its path and the
// name of its copy's main file.
import ./names { FileName, FolderName }

pub fn is_in_any(name: Str, folders: [FolderName]) -> Bool {
  folders.any(folder => name.starts_with(folder))
}

expect is_in_any(".trash/old/x", [".snapshot/", ".trash/"])
expect is_in_any(".trash/", [".trash/"])
expect not is_in_any(".trash", [".trash/"])
expect not is_in_any(".Trash/x", [".trash/"])
expect not is_in_any("x", ["/"])

// Returns a name through its last `/`, or nothing if it has none.
pub fn folder_of(name: Str) -> Str {
  claim name.bytes.starts_with(result.bytes)
  claim result.is_empty() or result.bytes.last() == some('/')
  claim every at in result.size..name.size { name[at] != '/' }

  slash = name.bytes.find_last('/') else return ""
  name[..slash + 1]
}

pub spec fn is_joined(name: Str, folder: Str, path: Str) -> Bool {
  name.bytes == folder.bytes + path.bytes
}

// This may be too long for a FileName, if a sweep has followed the main file to a deeper folder.
pub fn part_name(main: FileName, path: FileName) -> Text {
  claim is_joined(result, folder_of(main), path)

  "{folder_of(main)}{path}"
}

expect part_name("books/atlas/mets.xml", "ocr/p1") == "books/atlas/ocr/p1"
expect part_name("mets.xml", "p1") == "p1"
expect part_name("/", "p1") == "/p1"
