# Notes

## Open questions
SPEC.md is a brief, so these were decided without the owner.

- **Is a work one file?** It's taken to be one, such as a package, with one checksum. A work that's kept as loose files has to be deposited file by file. Two works can't have the same checksum, since nothing would say which of them a renamed file is.
- **Does sharing pass along a chain?** If A shares a building with B, and B shares a tape robot with C, a work that's placed in all three counts one copy, even while B's is damaged. Otherwise losing B's copy would make the work look safer. A location where the work isn't placed links nothing.
- **How many copies are enough, and how recent is recent?** Each deposit record says how many. Recent is 90 days, unless the operator sets another period.
- **May a copy that wasn't verified recently be a repair source?** Only if its last report matched the deposit record and there's no healthy copy. The proposal then says `stale`.
- **Which forms of checksum do the scanners send?** Case is ignored in `AB12` and `md5:AB12`. It matters in `0xAB12` and `AB12-3`, so those show as damaged if a scanner writes them in the other case. It's ignored in the whole of `Zm9v:1024`, though that begins in base 64. The alternative is a list of known forms, but records that are already saved in lower case would have to be deposited again.
- **Where does a copy go when another work's file was renamed over it?** Both copies then have that name. While the file is good, REPAIRS says `misfiled`. If it's later damaged or lost, REPAIRS lists both under the one name, and the second repair would overwrite the first, unless a curator places one elsewhere. The alternative is to leave the moved copy `missing` under its old name, though a good file of it exists.
- **Can the server's clock be trusted?** It is. A report that was taken while the clock was a year fast is stale once the clock is put right, but a year later it counts as recent, if no report has replaced it. The alternative is to discard reports that are dated in the future, and then a clock that's wrongly set back would discard good ones.
- **May one scanner use up the memory?** It can, since `--max-files` counts names and not their bytes. That stops other locations adding files, and only a complete sweep of its own frees what it stored. The alternatives are a quota in bytes, or a curator's request that clears a location's reports.

## Rules that always hold
1. A file is declared missing only after a complete sweep fails to find it, under any name.
2. Copies that share a declared point of failure count as one.
3. A copy that disagrees with the deposit record is never proposed as a repair source.
4. A copy counts only if it was recently seen to match the deposit record.
5. Weeks of sweeping aren't lost: whatever the server has confirmed survives a dropped connection, a crash or a power failure.
6. A scanner speaks only for its own location, and can't change a deposit record.
7. A rejected request changes nothing.

## Other rules
- A report is dated when the server takes it, so a scanner should send it soon after it reads the file.
- A report that's dated over an hour in the future, as after the server's clock is put right, is stale.
- A report takes effect at once, but a rename is recognized only when a sweep ends. Until then the copy keeps its old name and report.
- If several files could be the renamed copy, it's the first by name. A good spare beside a damaged copy is a stray, and the copy stays damaged.
- A file at a location where its work isn't placed is a stray, and doesn't count until a curator places it.
- A copy that's placed under the name of a file that has been reported takes on that report.
- Reports on files that a complete sweep didn't find are forgotten. A complete sweep of no files declares all of the location's copies missing.
- A work has one copy at a location at most, and a curator can't give two copies there the same name.
- Points of failure are compared without regard to case, invisible characters, or whether an accent was typed as one character or two. Case goes by Unicode's default rules, so the Turkish `I` and `ı` differ. The names of works, locations and files are compared exactly.
- A location can't be removed. To retire one, unplace its copies.
- Works that tie in the ranking go by name, and sources that tie go by location. Each page is worked out afresh, so lines can move between pages.
- A name that has gone is kept until a sweep ends. So a location that has `--max-files` names may still add new ones in a sweep's first `--max-files` reports, up to twice that many names in all.
- The quotas are 1,000 locations, 32 points of failure for each, and 64 copies of a work. A line may have 16,384 bytes, a file's name 7,000 as replies show it, and any other name or checksum 200. A page ends early once it has 4 MiB.
- A client is disconnected after 30 seconds of silence before it signs in, and after a day once it has.
