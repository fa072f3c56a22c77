# Notes

## Open questions
SPEC.md is a brief, so these were decided without the owner.

- **Is a work one file?** It's taken to be one, such as a package, with one checksum. A work that's kept as loose files has to be deposited file by file. Two works can't have the same checksum, since nothing would say which of them a renamed file is.
- **Does sharing pass along a chain?** If A shares a building with B, and B shares a tape robot with C, a work that's placed in all three counts one copy, even while B's is damaged. Otherwise losing B's copy would make the work look safer. A location where the work isn't placed links nothing.
- **How many copies are enough, and how recent is recent?** Each deposit record says how many. Recent is 90 days, unless the operator sets another period.
- **May a copy that wasn't verified recently be a repair source?** Only if its last report matched the deposit record and there's no healthy copy. The proposal then says `stale`.

## Rules that always hold
1. A file is declared missing only after a complete sweep fails to find it, under any name.
2. Copies that share a declared point of failure count as one.
3. A copy that disagrees with the deposit record is never proposed as a repair source.
4. A copy counts only if it was recently seen to match the deposit record.
5. Weeks of sweeping aren't lost: whatever the server has confirmed survives a dropped connection, a crash or a power failure.
6. A scanner speaks only for its own location, and can't change a deposit record.
7. A rejected request changes nothing.

## Other rules
- A report is dated when the server takes it, so a scanner should send it soon after it reads the file.
- A report that's dated over an hour in the future, as after the server's clock is put right, is stale.
- A report takes effect at once, but a rename is recognized only when a sweep ends. Until then the copy keeps its old name and report.
- If several files could be the renamed copy, it's the first by name. A good spare beside a damaged copy is a stray, and the copy stays damaged.
- A file at a location where its work isn't placed is a stray, and doesn't count until a curator places it.
- A copy that's placed under the name of a file that has been reported takes on that report.
- Reports on files that a complete sweep didn't find are forgotten. A complete sweep of no files declares all of the location's copies missing.
- A work has one copy at a location at most, and a curator can't give two copies there the same name.
- Points of failure are compared without regard to case, invisible characters, or whether an accent was typed as one character or two. Case goes by Unicode's default rules, so the Turkish `I` and `ı` differ. The names of works, locations and files are compared exactly.
- A location can't be removed. To retire one, unplace its copies.
- Works that tie in the ranking go by name, and sources that tie go by location. Each page is worked out afresh, so lines can move between pages.
- A name that has gone is kept until a sweep ends. So a location that has `--max-files` names may still add new ones in a sweep's first `--max-files` reports, up to twice that many names in all.
- The quotas are 1,000 locations, 32 points of failure for each, and 64 copies of a work. A line may have 16,384 bytes, a file's name 7,000 as replies show it, and any other name or checksum 200. A page ends early once it has 4 MiB.
- A client is disconnected after 30 seconds of silence before it signs in, and after a day once it has.
