// Builds the reply for one page of a long list.

// A page ends early once it's this large, which takes very long file names.
const max_page_bytes = 4 << 20

pub type PageSize = Int where 1 <= it <= 10_000

pub data Page { size: PageSize = 100, skip: Size = 0 }

// How many of the list's lines it takes to fill the page.
pub fn Page.end(self) -> Int { @skip + @size }

pub type Listing {
  pub readonly page: Page,
  pub readonly offered: Int = 0,
  pub readonly lines: List<Text> = [],
  bytes: Int = 0,
}
  claim @bytes == size_of(@lines)
  claim is_filled(@page, @lines, @offered)

spec fn size_of(lines: [Text]) -> Int { lines.sum(line => line.size + 1) }

// There are as many lines as the page takes from a list of `count`, or else they come to 4 MiB.
pub spec fn is_filled(page: Page, lines: [Text], count: Int) -> Bool {
  due = min(max(count - page.skip, 0), page.size)
  count >= 0 and (lines.size == due or (lines.size < due and size_of(lines) >= 4 << 20))
}

pub fn Listing.new(page: Page) -> Listing { Listing { page } }

// Offers the list's next line, which is written only if it's on the page.
pub fn Listing.offer(edit self, write_line: fn() -> Text) {
  @offered += 1
  if @page.skip < @offered <= @page.end() and @bytes < max_page_bytes {
    line = write_line()
    @bytes += line.size + 1
    @lines.push(line)
  }
}

pub spec fn page_text(lines: [Text], total: Int) -> [u8] {
  "OK {lines.size} {total}\n".bytes + lines.flat_map(line => "{line}\n".bytes)
}

// `total` is how many lines the whole list has.
pub fn Listing.reply(self, total: Int) -> Text {
  claim result.bytes == page_text(@lines, total)

  var text = "OK {@lines.size} {total}\n"
  for line in @lines { text.add("{line}\n") }

  text
}

test "a page of very long lines ends early, and says how many it has" {
  var listing = Listing(Page { size: 10, skip: 1 })
  for _ in 0..9 { listing.offer(() => "x".repeat(1 << 20)) }

  expect listing.reply(9).lines()[0] == "OK 4 9"
}
