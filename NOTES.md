# Notes

## Rules that always hold
1. A file is declared missing only after a complete sweep fails to find it, under any name. The sweep must have begun after the copy was placed, and after the part was added, if it's a part.
2. Copies that share a declared point of failure count as one.
3. A proposed source always matches the record of the file that it repairs. The other files of its copy don't matter.
4. A copy counts only if every one of its files recently matched at that location.
5. Weeks of sweeping aren't lost: whatever the server has confirmed survives a dropped connection, a crash or a power failure.
6. A scanner speaks only for its own location, and can't change a deposit record.
7. A rejected request changes nothing.
8. REPAIRS never proposes restoring a file to a name that another file has at that location, even one of the same work's.
9. Every bad file has its line in REPAIRS, even if an identical file is healthy.
10. A sweep never moves a copy's main file into an ignored folder.
11. One location's ignored folders make no difference at another.
12. A sweep never moves a work that has parts to a name where none of them matches.
13. A sweep never moves a copy while it finds a file at the main file's name, unless that's another work's main file.

## Other rules
- A work is a main file and up to 10,000 parts. No other deposited file can have a main file's checksum, since nothing would say which of them a renamed file is. Parts may share theirs, so a part is never followed by itself.
- A PART that breaks several rules gets the first of `bad` for its path or another argument, `no_work`, `deposited`, `duplicate`, `taken` and `quota`.
- A PART or PLACE that would give a part a name of over 7,000 bytes gets `ERR bad`, since no scanner could report it. A sweep still follows a main file to such a folder, and those parts are then `missing` or `elsewhere`.
- Another work's main file is known by its checksum alone, even if that work isn't placed at the location. So if a work's main file is empty, one that's cut to nothing can still be followed to a spare.
- In the names of PLACE, FILE and IGNORE, `.`, `..` and a leading `/` mean nothing special. Nor do they in a part's path that was saved before they were refused, which is joined to its folder as it's written. Repeating that PART gets `ERR bad`, and the part stays.
- Sharing passes along a chain. If A shares a building with B, and B shares a tape robot with C, a work that's placed in all three counts one copy, even while B's is damaged. A location where the work isn't placed links nothing.
- Each deposit record says how many copies are enough. Recent is 90 days, unless the operator sets another period.
- A stale file is a source of last resort, when no copy has that file healthy.
- A checksum must be sent as it was deposited. Case is ignored in `AB12`, `md5:AB12` and the whole of `Zm9v:1024`. It matters in `0xAB12` and `AB12-3`, so those show as damaged if a scanner writes them in the other case.
- A report is dated when the server takes it, so a scanner should send it soon after it reads the file.
- The server's clock is trusted. A report that's dated over an hour in the future, as after the clock is put right, is stale. It counts as recent once the clock reaches it, if no report has replaced it.
- A report takes effect at once, but a rename is recognized only when a sweep ends. Until then the copy keeps its old name and report.
- When a sweep weighs where a copy has moved to, a part matches only if that same sweep found it there. That includes a part that was added during the sweep.
- IGNORE sets a location's ignored folders, in place of those that it had. STRAYS leaves out their files at once, and a sweep passes over their names when it follows a main file. IGNORE moves no copy, and reports on a copy that's in such a folder still count.
- An IGNORE that breaks several rules gets the first of `bad`, `no_location` and `quota`. A folder's last `/` may be written `%2F`, as in any name.
- A sweep goes by the folders that are ignored when settling reaches each copy. So an IGNORE that's sent during `settling` applies to the copies that are left.
- Only the main file's name is passed over. When a sweep weighs the other names, a part that matches counts even if it's in an ignored folder.
- Files in ignored folders are still stored, and count toward `--max-files`.
- A good spare beside a damaged file is a stray, and the file stays damaged. A spare is never a source, so a line may end `no_source` while STRAYS shows one.
- A file stays `missing` or `elsewhere` until its name is reported, the next complete sweep is settled, or its copy is placed under another name.
- A file at a location where its work isn't placed is a stray, and doesn't count until a curator places it.
- A file that a PLACE or a PART puts under a name that has been reported takes on that report.
- Reports on files that a complete sweep didn't find are forgotten. A complete sweep of no files declares all of the location's files missing.
- A work has one copy at a location at most, and a curator can't give two files there the same name. A sweep can, since it follows a main file even to a name that another file has, and the parts go with it.
- Points of failure are compared without regard to case, invisible characters, or whether an accent was typed as one character or two. Case goes by Unicode's default rules, so the Turkish `I` and `ı` differ. The names of works, locations and files are compared exactly.
- The comma that a point of failure can't have is the ASCII one. A location's own name may have one.
- A location that has a colon in its name gets its scanner's token in JSON, as in `SCANNERS={"TOKEN":"s3:eu"}`.
- A location can't be removed. To retire one, unplace its copies.
- Works that tie in the ranking go by name, and sources that tie go by location. Each page is worked out afresh, so lines can move between pages.
- `--max-files` counts names and not their bytes, and the operator sets it to fit the memory. If it's too large, one scanner can stop the others adding files, and only a complete sweep of its own frees what it stored.
- A name that has gone is kept until a sweep ends. So a location that has `--max-files` names may still add new ones in a sweep's first `--max-files` reports, up to twice that many names in all.
- The quotas are 1,000 locations, 32 points of failure and 32 ignored folders for each, and 64 copies of a work. A line may have 16,384 bytes, a file's or a folder's name 7,000 as replies show it, and any other name or checksum 200. A page ends early once it has 4 MiB.
- A client is disconnected after 30 seconds of silence before it signs in, and after a day once it has.
