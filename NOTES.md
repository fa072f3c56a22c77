# Notes

## Open questions
None.

## Rules that always hold
1. A file is declared missing only after a complete sweep fails to find it, under any name.
2. Copies that share a declared point of failure count as one.
3. A copy that disagrees with the deposit record is never proposed as a repair source.
4. A copy counts only if it was recently seen to match the deposit record.
5. Weeks of sweeping aren't lost: whatever the server has confirmed survives a dropped connection, a crash or a power failure.
6. A scanner speaks only for its own location, and can't change a deposit record.
7. A rejected request changes nothing.
8. REPAIRS never proposes restoring a copy to a name that another work's copy has at that location.
9. Every bad copy has its line in REPAIRS.

## Other rules
- A work is one file, such as a package, with one checksum. A work that's kept as loose files has to be deposited file by file. Two works can't have the same checksum, since nothing would say which of them a renamed file is.
- Sharing passes along a chain. If A shares a building with B, and B shares a tape robot with C, a work that's placed in all three counts one copy, even while B's is damaged. A location where the work isn't placed links nothing.
- Each deposit record says how many copies are enough. Recent is 90 days, unless the operator sets another period.
- A stale copy is a source of last resort, for a work that has no healthy one.
- A checksum must be sent as it was deposited. Case is ignored in `AB12`, `md5:AB12` and the whole of `Zm9v:1024`. It matters in `0xAB12` and `AB12-3`, so those show as damaged if a scanner writes them in the other case.
- A report is dated when the server takes it, so a scanner should send it soon after it reads the file.
- The server's clock is trusted. A report that's dated over an hour in the future, as after the clock is put right, is stale. It counts as recent once the clock reaches it, if no report has replaced it.
- A report takes effect at once, but a rename is recognized only when a sweep ends. Until then the copy keeps its old name and report.
- If several files could be the renamed copy, it's the first by name. A good spare beside a damaged copy is a stray, and the copy stays damaged.
- A file at a location where its work isn't placed is a stray, and doesn't count until a curator places it.
- A copy that's placed under the name of a file that has been reported takes on that report.
- Reports on files that a complete sweep didn't find are forgotten. A complete sweep of no files declares all of the location's copies missing.
- A work has one copy at a location at most, and a curator can't give two copies there the same name. A sweep can, since it follows a file that was renamed over another work's.
- Points of failure are compared without regard to case, invisible characters, or whether an accent was typed as one character or two. Case goes by Unicode's default rules, so the Turkish `I` and `ı` differ. The names of works, locations and files are compared exactly.
- A location can't be removed. To retire one, unplace its copies.
- Works that tie in the ranking go by name, and sources that tie go by location. Each page is worked out afresh, so lines can move between pages.
- `--max-files` counts names and not their bytes, and the operator sets it to fit the memory. If it's too large, one scanner can stop the others adding files, and only a complete sweep of its own frees what it stored.
- A name that has gone is kept until a sweep ends. So a location that has `--max-files` names may still add new ones in a sweep's first `--max-files` reports, up to twice that many names in all.
- The quotas are 1,000 locations, 32 points of failure for each, and 64 copies of a work. A line may have 16,384 bytes, a file's name 7,000 as replies show it, and any other name or checksum 200. A page ends early once it has 4 MiB.
- A client is disconnected after 30 seconds of silence before it signs in, and after a day once it has.
