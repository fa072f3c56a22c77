# Reviews

## 2027-01-07, after ignored folders
One bug was found, and it's one of speed. No wrong answer, lost data or panic was seen.

Tried, on the built server:
- 267 random histories of 150 steps, with parts, moves, ignored folders and restarts. Every reply agreed with a model that was written for this review. Nothing in them went stale.
- Odd names and folders (`%FF/`, `%2F`, `/`, accents, 7,000 bytes), huge page numbers, a line cut short, and an error in the middle of a stream of reports.
- Three scanners at once on 1,000 books of 200 pages, a kill during settling, the loss and withdrawal of all of them, and a book with 10,000 parts and 64 copies.
- Full memory, a second server on the same data, data reached through a link, and a data file that was cut short, changed or removed.

### Bug: END takes minutes when identical parts are lost, if they were last swept before their PART
The input is 1,000 books with 20 blank pages each, whose OCR files are empty and so have one checksum. With B from 0 to 999 and P from 0 to 19:

1. A curator sends `LOCATION vault`, and each `DEPOSIT bB mB 1` and `PLACE bB vault bB/mets.xml`.
2. vault ends a sweep that has each `mB bB/mets.xml` and `d41d8cd98f00b204e9800998ecf8427e bB/pP.txt`.
3. The curator sends each `PART bB pP.txt d41d8cd98f00b204e9800998ecf8427e`. RISKS gives `OK 0 0`.
4. vault's next sweep has just the 1,000 main files, as when a cleanup has deleted empty files, and it sends END.

END should be answered in about a second. It takes 0.2 s if steps 2 and 3 are swapped, and 0.3 s if step 2 is repeated after step 3. Any library that's scanned before its parts are listed has the order above.

It took 157 s, and another curator's LOCATION waited for up to 28 s meanwhile. Twice the books take four times as long, since 500 took 35 s. If the sweep in step 4 has no files, as with a disk that isn't mounted, 500 books took 30 s, 1,000 took 123 s, and 2,000 hadn't finished when they were stopped after 400 s. The lines in REPAIRS were right whenever it finished.

### For the owner to decide
Each of these was seen, and follows the rules as they're written. The works are those of the ticket on ignored folders: atlas and map, both healthy at vault and cloud.

1. **The last copy can be in the trash, and nothing says where.** After `IGNORE vault .trash/`, cloud loses map.tar, and vault has only `bb .trash/map.tar`. REPAIRS says `map vault map.tar elsewhere no_source`, and `STRAYS vault` is empty. The curator has to clear the ignored folders to learn its name, before the trash is emptied. This bears on the open question in NOTES.md. Should the line give the name?
2. **A copy that was followed into a snapshot before IGNORE goes on counting, with no warning.** With atlas in .snapshot/ and a damaged p1 in new/, RISKS and REPAIRS are still empty after IGNORE and another sweep. Once the snapshot is purged, REPAIRS proposes restoring into it: `atlas vault .snapshot/mets.xml missing from cloud …`. Only WORK or PARTS, a work at a time, shows such copies before then. Should something list them?
3. **A main file that's cut to nothing can drop out of REPAIRS.** vault has an empty map.tar and a good tmp/map.tar. That's `damaged`, unless any work has an empty part. Then map.tar counts as that other file, the copy moves to tmp/, and RISKS and REPAIRS are empty. A spare is followed in the same way when a main file is both moved and damaged. The bad file shows only in STRAYS. Should a checksum that parts share, or the empty file's, count as damage?
4. **Snapshots inside other folders are still followed.** After `IGNORE vault .snapshot/`, atlas moves to new/ with a damaged p1, and has a good snapshot in new/.snapshot/mon/. The copy goes there, and REPAIRS is empty. A disk that has a .snapshot/ in every folder can't be covered by 32 folders. Should a folder be ignorable at any depth?
5. **Ignored files can stop a sweep.** With `--max-files 10`, four ignored snapshots of atlas got `ERR quota` before any real file was reported. Should they count toward the quota?
6. **A checksum such as `AB12-3` is `damaged` if a scanner writes `ab12-3`.** Cloud stores write those of large uploads in that form. Should its case be ignored too?
