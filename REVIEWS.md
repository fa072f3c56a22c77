# Reviews
The owner has answered both reviews below. The slow END is fixed, and questions 3, 7, 9 and 10 led to new rules, which README.md gives. The other questions are settled as the program has them.

## 2027-01-07, after ignored folders
One bug was found, and it's one of speed. No wrong answer, lost data or panic was seen.

Tried, on the built server:
- 267 random histories of 150 steps, with parts, moves, ignored folders and restarts. Every reply agreed with a model that was written for this review. Nothing in them went stale.
- Odd names and folders (`%FF/`, `%2F`, `/`, accents, 7,000 bytes), huge page numbers, a line cut short, and an error in the middle of a stream of reports.
- Three scanners at once on 1,000 books of 200 pages, a kill during settling, the loss and withdrawal of all of them, and a book with 10,000 parts and 64 copies.
- Full memory, a second server on the same data, data reached through a link, and a data file that was cut short, changed or removed.

### Bug: END takes minutes when identical parts are lost, if they were last swept before their PART
The input is 1,000 books with 20 blank pages each, whose OCR files are empty and so have one checksum. With B from 0 to 999 and P from 0 to 19:

1. A curator sends `LOCATION vault`, and each `DEPOSIT bB mB 1` and `PLACE bB vault bB/mets.xml`.
2. vault ends a sweep that has each `mB bB/mets.xml` and `d41d8cd98f00b204e9800998ecf8427e bB/pP.txt`.
3. The curator sends each `PART bB pP.txt d41d8cd98f00b204e9800998ecf8427e`. RISKS gives `OK 0 0`.
4. vault's next sweep has just the 1,000 main files, as when a cleanup has deleted empty files, and it sends END.

END should be answered in about a second. It takes 0.2 s if steps 2 and 3 are swapped, and 0.3 s if step 2 is repeated after step 3. Any library that's scanned before its parts are listed has the order above.

It took 157 s, and another curator's LOCATION waited for up to 28 s meanwhile. Twice the books take four times as long, since 500 took 35 s. If the sweep in step 4 has no files, as with a disk that isn't mounted, 500 books took 30 s, 1,000 took 123 s, and 2,000 hadn't finished when they were stopped after 400 s. The lines in REPAIRS were right whenever it finished.

### For the owner to decide
Each of these was seen, and follows the rules as they're written. The works are those of the ticket on ignored folders: atlas and map, both healthy at vault and cloud.

1. **The last copy can be in the trash, and nothing says where.** After `IGNORE vault .trash/`, cloud loses map.tar, and vault has only `bb .trash/map.tar`. REPAIRS says `map vault map.tar elsewhere no_source`, and `STRAYS vault` is empty. The curator has to clear the ignored folders to learn its name, before the trash is emptied. This bears on the open question in NOTES.md. Should the line give the name?
2. **A copy that was followed into a snapshot before IGNORE goes on counting, with no warning.** With atlas in .snapshot/ and a damaged p1 in new/, RISKS and REPAIRS are still empty after IGNORE and another sweep. Once the snapshot is purged, REPAIRS proposes restoring into it: `atlas vault .snapshot/mets.xml missing from cloud …`. Only WORK or PARTS, a work at a time, shows such copies before then. Should something list them?
3. **A main file that's cut to nothing can drop out of REPAIRS.** vault has an empty map.tar and a good tmp/map.tar. That's `damaged`, unless any work has an empty part. Then map.tar counts as that other file, the copy moves to tmp/, and RISKS and REPAIRS are empty. A spare is followed in the same way when a main file is both moved and damaged. The bad file shows only in STRAYS. Should a checksum that parts share, or the empty file's, count as damage?
4. **Snapshots inside other folders are still followed.** After `IGNORE vault .snapshot/`, atlas moves to new/ with a damaged p1, and has a good snapshot in new/.snapshot/mon/. The copy goes there, and REPAIRS is empty. A disk that has a .snapshot/ in every folder can't be covered by 32 folders. Should a folder be ignorable at any depth?
5. **Ignored files can stop a sweep.** With `--max-files 10`, four ignored snapshots of atlas got `ERR quota` before any real file was reported. Should they count toward the quota?
6. **A checksum such as `AB12-3` is `damaged` if a scanner writes `ab12-3`.** Cloud stores write those of large uploads in that form. Should its case be ignored too?

## 2027-01-07, a second look
No new bug was found. The slow END above is still there: 250 books took 5 s.

Tried, on the built server, where the first review hadn't looked:
- Data that was saved by three earlier builds, each killed with one sweep open and one settling, and then going back to those builds.
- Twenty readers during sweeps that move every book, and 30 more such sweeps. No copy was ever shown as bad, and neither memory nor the data folder kept growing.
- A connection that's half closed or dropped after END, a second END during settling, SIGTERM during settling, and freeing full memory by an empty sweep.
- The longest work, location, checksum, name and path all at once in 64 copies, and other scripts and invisible characters in names and points of failure.
- 200,000 identical parts that were listed before their sweep, 100,000 books in one folder, and 1,000 locations.

On the simulated machine, I tried stale main files, parts and sources, a sweep that outlasts the recent period, and a clock that's years fast or slow, with power failures. All followed README.md and NOTES.md.

### For the owner to decide
Each of these was seen, and follows the rules as they're written. The first matters most.

7. **A lost book can follow a spare manifest for good, and REPAIRS then proposes overwriting an unrelated file.** atlas has the parts index.html (`c1`) and p2 (`c2`), and is healthy in atlas/ at vault and cloud. vault also has `aa export/atlas.xml`, a spare of its main file, and an unrelated `ee export/index.html`. One sweep has nothing in atlas/, as when a disk isn't mounted. The copy moves to export/, though none of its parts matches there, and REPAIRS says `atlas vault export/index.html damaged from cloud atlas/index.html healthy`. When later sweeps find atlas/ whole again, that line stays, and the good book is three strays until a curator sends PLACE. Should a book move only where at least one part matches, or move back when more match elsewhere?
8. **REPAIRS can say `no_source` while a sweep has just found a good file.** map is damaged at both locations, and vault has a good spare. Both lines end `no_source`, and only `STRAYS vault` shows the spare. A curator could give the work up as lost. Should the line mention it? This is like question 1, but needs no ignored folder.
9. **A slip in a point of failure overstates the copies, with no warning.** After `LOCATION vault west,robot-1` and `LOCATION cloud west,robot-2`, the two count as independent, since each list is one word. So do `east-wing` and the same with a non-breaking hyphen. CURATORS and SCANNERS do take commas. Should a comma in a point get `ERR bad`?
10. **A part whose path begins with `./`, as manifests often have it, is never found.** After `PART atlas ./p1 c1`, sweeps that report atlas/p1 leave it `elsewhere no_source` everywhere, and atlas has no copy that counts. Only WITHDRAW removes the part. Should PART refuse `.` and `..` in a path?
11. **A report that was dated by a fast clock becomes healthy again later.** With the clock a year fast for one sweep, its copy was stale, and then healthy a year afterward, with no new report. Meanwhile it was the chosen stale source, over one that had really been verified later. Should such reports be dropped?
12. **A location with a colon in its name can't be given a scanner in the way that README.md shows.** `LOCATION s3:eu` is accepted, but with `SCANNERS=s3:eu:TOKEN`, `AUTH TOKEN` gets `ERR denied`. `SCANNERS={"TOKEN":"s3:eu"}` works. Should README.md say so?
13. **Two things are slow at sizes that a library is unlikely to have.** RISKS took 88 s for 20,000 works with 64 copies, at locations with 32 points of failure each, though writes went on. With 20 copies and 8 points it took 0.4 s. END took 15 s for a lost book of 10,000 parts whose main file had 10,000 spares. Do those sizes matter?
