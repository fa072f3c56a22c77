expect label("ark:/12148/Ébauche") == some("ark:/12148/Ébauche")
expect label("a\rb") is none
expect point_of_failure("Dépôt-É") == some("dépôt-é")

expect checksum("SHA256:AB12") == some("sha256:ab12")
expect checksum("AB12") == some("ab12")
expect checksum("sha256:Zm9v") == some("sha256:Zm9v")

expect file_name("maps/%c3%89cosse%2e%20tif") == some("maps/Écosse.%20tif")
expect file_name("a%0a%25%ff%1b") == some("a%0A%25%FF%1B")
expect file_name("100%") is none

expect folder_name("old%20b%69n%2f") == some("old%20bin/")
expect folder_name(".trash") is none
expect folder_name("100%/") is none

// The quota is on the name as replies show it.
expect file_name("%00".repeat(2_333)) is not none
expect file_name("%00".repeat(2_334)) is none
expect file_name("%c3%89".repeat(3_500)) is not none

test "a file's name is one word that stands for the same bytes" (bytes: List<u8>) {
  if bytes.is_empty() { return }
  escaped = bytes.percent_encode()
  name = file_name(escaped) else {
    expect escaped.size > 7_000
    return
  }

  expect name.bytes.percent_decode() == some(bytes)
  expect name.words().count() == 1
  expect file_name(name) == some(name)
}

expect checksum(unreadable) is none
