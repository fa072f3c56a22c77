# Notes
There are no open questions about the spec.

## Rules that always hold
1. A file is declared missing only after a complete sweep fails to find it, under any name. The sweep must have begun after the copy was placed, and after the part was added, if it's a part.
2. Copies that share a declared point of failure count as one.
3. A proposed source always matches the record of the file that it repairs. The other files of its copy don't matter.
4. A copy counts only if every one of its files recently matched at that location.
5. Weeks of sweeping aren't lost: whatever the server has confirmed survives a dropped connection, a crash or a power failure.
6. A scanner speaks only for its own location, and can't change a deposit record.
7. A rejected request changes nothing.
8. REPAIRS never proposes restoring a file to a name that another file has at that location, even one of the same work's.
9. Every bad file has its line in REPAIRS, even if an identical file is healthy.
10. A sweep never moves a main file into an ignored folder, or a work that has parts to a name where none of them matches.
11. A sweep never moves a copy while it finds a file at the main file's name, unless that's another work's main file.
12. One location's ignored folders make no difference at another.

## Other rules
These are the ones that neither SPEC.md nor README.md gives.

### Reports
- A report takes effect at once, and is dated by the server's clock, so a scanner should send it soon after it reads the file. One that's dated over an hour in the future, as after the clock is put right, is stale until the clock reaches it.
- A file that a PLACE or a PART puts under a name that has been reported takes on that report.
- A complete sweep forgets the reports on the files that it didn't find. One that has no files declares all of the location's files missing.
- A file stays `missing` or `elsewhere` until its name is reported, the next complete sweep is settled, or its copy is placed under another name.

### Following a main file
- Another work's main file is known by its checksum alone, even if that work isn't placed at the location. So if a work's main file is empty, one that's cut to nothing can still be followed to a spare.
- A part matches only where that same sweep found it. It counts even if it was added during the sweep, or is in an ignored folder.
- A sweep goes by the folders that are ignored when settling reaches each copy. So an IGNORE that's sent during `settling` applies to the copies that are left.

### Counting and ranking
- A chain of shared points passes through a damaged copy, but not through a location where the work isn't placed. If A shares a building with B, and B a tape robot with C, a work that's placed in all three counts one copy.
- Works that tie in the ranking go by name, and sources that tie go by location. Each page is worked out afresh, so lines can move between pages.

### Names
- The names of works, locations, files and folders are compared exactly, once the `%XX` in a file's or a folder's is decoded. Dots and slashes aren't resolved, and a folder's last `/` may be written `%2F`.
- Points of failure are compared without regard to case, invisible characters, or whether an accent was typed as one character or two. Case goes by Unicode's default rules, so the Turkish `I` and `ı` differ. The comma that they can't have is the ASCII one.

### Refusals and limits
- A PART that breaks several rules gets the first of `bad` for an argument, `no_work`, `deposited`, `duplicate`, `taken` and `quota`. An IGNORE gets the first of `bad`, `no_location` and `quota`.
- There may be 1,000 locations, 32 points of failure for each, and 64 copies of a work. A location can't be removed, so to retire one, unplace its copies.
- A file's or a folder's name may have 7,000 bytes as replies show it, and any other name or checksum 200. A PART or PLACE that would give a part a longer name gets `ERR bad`. A sweep still follows a main file to such a folder, and those parts are then `missing` or `elsewhere`.
- A client is disconnected after 30 seconds of silence before it signs in, and after a day once it has.
