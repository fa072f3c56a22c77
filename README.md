# Preserved Copy Census
A TCP server that collects storage audit reports. Scanners at each storage location stream file names and checksums to it. It compares them with the deposit records, follows renamed files, and tells curators which works are short of recently verified, independent copies, and which copy to repair each bad file from. It never touches the files themselves.

## Running it
    stet build
    CURATORS=ann:ann-0123456789abcdef \
    SCANNERS=vault:vault-0123456789abcdef,annex:annex-0123456789abcdef \
    tmp/main --listen 127.0.0.1:7400

Each scanner's token is listed under the name of its location. Make real tokens from 16 random bytes. The protocol isn't encrypted, so use a private network or a tunnel between sites.

| Option | Default | |
|-|-|-|
| `--data DIR` | `data` | Where the census is saved |
| `--recent-days N` | 90 | How long a verified copy counts for |
| `--max-files N` | 10,000,000 | How many files one location may have |

The census is held in memory too. A million works with three copies each took 1.6 GB, and 13 s to restart. The server took 40,000 reports a second, and RISKS and REPAIRS took 1 to 4 s, while other clients carried on. Books of 500 pages load and sweep about as fast as that many single files, and END settles about 90,000 lost parts a second, even if they're identical. Where a location has more than 16 files with one checksum, the rest are reported about half as fast. Very deep folders are slow: placing 10,000 parts took 0.07 s under 20 folders, 1 s under 300 and a minute under 3,400, and other writes wait meanwhile.

Data that any earlier build saved still opens, though the first sweep after an upgrade may take its reports half as fast. Back the data up first, since an earlier build won't open what this one has saved.

`--max-files` counts names and not their bytes, so set it to fit the memory. Each location may keep up to twice that many names, since old ones stay until a sweep ends. If the quota is too large, one scanner can use up the memory.

Once three quarters of the memory is in use, a write that adds data fails, whoever sent it, and a sweep that found renamed files stays `settling`. Restart with more memory, and sweeps go on from where they were. The same goes for `ERR quota` and a larger `--max-files`.

## An example
In bash, while the server runs:

```bash
as() { (exec 3<>/dev/tcp/127.0.0.1/7400; { echo "AUTH $1-0123456789abcdef"; cat; } >&3; timeout 1 cat <&3); }

as ann <<END_OF_LINES
LOCATION vault main-building
LOCATION annex north-building
DEPOSIT atlas md5:9e107d9d 2
PLACE atlas vault maps/atlas.tar
PLACE atlas annex maps/atlas.tar
END_OF_LINES

printf 'BEGIN\nFILE 1 1 md5:e4d909c2 maps/atlas.tar\nEND 1 1\n' | as vault
printf 'BEGIN\nFILE 1 1 md5:9e107d9d old%%20maps/atlas.tar\nEND 1 1\n' | as annex
printf 'RISKS\nREPAIRS\n' | as ann
```

The vault's copy is damaged, and the annex's has been renamed, so the last command prints:

    OK
    OK 1 1
    atlas independent=1 needed=2 intact=1
    OK 1 1
    atlas vault maps/atlas.tar damaged from annex old%20maps/atlas.tar healthy

## The protocol
A request is one line of words in UTF-8, and the first must be `AUTH token`. A reply is `OK …` or `ERR reason`, and [src/rejection.stet](src/rejection.stet) explains each reason but `down`. A list is `OK n …` and then n lines. Requests may be sent without waiting for replies, which is much faster.

In a file's name, write `%`, spaces, control characters and bytes that aren't UTF-8 as `%XX`. A checksum is any word, and must be written as it was deposited, except that its case is ignored if it's all hex, or all hex after its last colon.

A rejected request changes nothing. After `ERR down` or a lost connection, those that weren't answered may or may not have been saved. The server closes the connection after `ERR denied`, `ERR syntax`, `ERR down`, and any error of a scanner's.

### Scanners
| Request | Reply | |
|-|-|-|
| `BEGIN` | `OK sweep` | Opens the location's next sweep |
| `FILE sweep n checksum name` | none, unless it's an error | The sweep's nth report, counting from 1. The checksum of a file that can't be read is `-`. A later report on a file replaces an earlier one |
| `SWEEP` | `OK sweep phase reports` | Confirms how many reports are safely on disk. The phase is `idle`, `open`, `abandoned`, `settling` or `complete` |
| `END sweep reports` | `OK` | Says that every file has been reported. The reply comes once the renamed and missing files are worked out. It may be repeated |
| `ABANDON sweep` | `OK` | Gives the sweep up. Its reports stand, but it declares nothing missing |

A sweep stays open through lost connections and restarts. To resume one, ask `SWEEP`, and go on from the next report. A scanner that can't tell which files it has reported must abandon the sweep. After an error, never END a sweep that has left files out, since those would be declared missing.

To confirm a repair without waiting for a whole sweep, report the file again in the open one, or in a new one that you then abandon. Only a sweep that ends follows a rename.

### Curators
| Request | |
|-|-|
| `LOCATION location point…` | Declares a location and its points of failure, such as a building or a tape robot, in place of those that it had. Put spaces between them, since a point with a comma gets `ERR bad` |
| `IGNORE location folder…` | Sets the location's ignored folders, in place of those that it had. With no folders, it clears them |
| `DEPOSIT work checksum needed` | Adds a deposit record, or changes how many independent copies the work needs |
| `PART work path checksum` | Adds another file to the work, before or after PLACE |
| `PLACE work location name` | Says that the location should have a copy, whose main file has that name |
| `UNPLACE work location`, `WITHDRAW work` | Forgets one copy, or the whole work and its parts |
| `LOCATIONS` | Lists `location sweep phase reports last-ended point…` |
| `IGNORED location` | Lists the location's ignored folders, by name |
| `WORK work` | Replies `OK n checksum independent=… needed=… intact=…`, and lists `location name condition [seen=time] [was=former-name]` |
| `PARTS work location [count [skip]]` | Lists `name checksum condition` for the copy's main file and then its parts, by path, with their deposited checksums |
| `RISKS [count [skip]]` | Lists `work independent=… needed=… intact=…` for each work with fewer independent copies than it needs |
| `REPAIRS [count [skip]]` | Lists `work location name condition` for each bad file, followed by `from location name condition`, `shares_name work` or `no_source` |
| `STRAYS location [count [skip]]` | Lists `name checksum [matches=work]` for each file that isn't in a work's copy or an ignored folder. The work is the first that has a file with that checksum |

The last four reply `OK n total`, and list 100 lines unless you ask for more, up to 10,000.

`independent` counts healthy copies, and those that share a point of failure as one. `intact` counts every healthy or stale copy. RISKS and REPAIRS put first the works with the fewest independent copies, then the fewest intact, and then the most needed. A work's lines in REPAIRS go by location, and then as in PARTS. The source is the same file in another copy, whatever that copy's other files are like: the healthy one that was verified last, or failing that a stale one.

The server can't recognize a misspelled point of failure. `east-wing` and `eastwing` are two points, so copies that share that building would count as two. After a LOCATION, compare the spellings in LOCATIONS. Look there too for commas that were saved before they were refused, since `west,robot-2` is still one point.

Each file has its own condition. A copy's, which WORK shows and the counts go by, is the first in this table that any of its files has.

| Condition | | In REPAIRS |
|-|-|-|
| `missing` | A complete sweep found neither its name nor its checksum | to repair |
| `damaged` | Its checksum is wrong | to repair |
| `unreadable` | The scanner couldn't read it | to repair |
| `misfiled` | Another deposited file has its name. Move that aside, and don't overwrite it | to repair |
| `elsewhere` | A complete sweep didn't find its name, but found its checksum under another | to repair |
| `unverified` | It hasn't been reported yet | no |
| `stale` | It matched, but not recently | as a last resort |
| `healthy` | It matched the deposit record recently | as a source |

### Works made of many files
The file that DEPOSIT and PLACE name, such as a manifest, is the work's main file, and WORK's `seen` and `was` are about that one. A work may also have 10,000 parts. A part's name at a location is the main file's through its last `/`, followed by the path, so this book has books/atlas/ocr/p1.txt:

    DEPOSIT atlas md5:9e107d9d 2
    PART atlas ocr/p1.txt md5:0cc175b9
    PLACE atlas vault books/atlas/mets.xml

A path gets `ERR bad` if it begins with `/`, or if a piece of it between slashes is just `.` or `..`, even when that's written with `%XX`. So write a manifest's `./p1` as `p1`. A path may have an empty piece, as `ocr//p1` does. It's kept as it's written, but a scanner of a disk will never report that name.

Repeating a PART changes nothing, and another checksum for that path gets `ERR deposited`. Only WITHDRAW removes parts. Parts may share a checksum, but a main file may not (`ERR duplicate`). A PART or PLACE that would give two files one name at a location gets `ERR taken`. A new part makes the work's copies `unverified` until it's reported.

A part is never followed by itself. When a sweep finds the main file's name gone or holding another work's main file, and its checksum under other names that aren't in ignored folders, the copy moves to the one where the most parts match, or the first by name of those that tie. It stays if more parts match where it is, or if the work has parts and none of them matches at any of those names. A main file whose name has gone is then `elsewhere`. If its name holds any part's checksum, as when it's cut to nothing and some work has an empty part, the copy stays and the file is `misfiled`.

This has its limits:
- One matching part is enough, even a blank page that many books have. A copy that has moved doesn't go back when its old folder returns, so PLACE it again.
- A folder that moves with no part that matches, or with a damaged main file, isn't followed, and needs a PLACE.
- A main file that's both moved and damaged can still be followed to a spare, which in a work that has parts needs one of them beside it. The bad file is then only a stray.

### Ignored folders
Scanners report a disk's trash and snapshots too. A curator can have up to 32 folders ignored at each location:

    IGNORE vault .trash/ .snapshot/

A folder is written like a file's name and ends in `/`, and a file is in it if its name begins with it. So this ignores .trash/x, but not .trashcan/x or atlas/.trash/x. The folders all have to fit in one line of 16,384 bytes.

STRAYS leaves those files out at once. No sweep follows a main file into an ignored folder, even one that was open when IGNORE was sent. If a file's name has gone, and its checksum is found only in such a folder, it's `elsewhere` and has its line in REPAIRS.

IGNORE moves no copy. One that's already in an ignored folder, or that you place there, stays placed, and its reports count as usual. So if a copy was followed into a snapshot before you ignored it, PLACE it where it should be.

### Files that share a name
If a main file is renamed over another file, or takes its parts into another book's folder, two files at that location then have one name. Restoring either could overwrite the other, and the server can't know which should keep the name. So a bad file's line names the other file's work in place of a source, or the first by name if there are several. That may be its own work:

    bible vault bible.tar misfiled shares_name atlas

If the bad file has no source, the line still ends `no_source`. A good file that shares its name still counts, and may be a source.

To clear it, decide which work keeps the name, and give the other copy a name of its own, as in `PLACE atlas vault atlas.tar`. If the file is that work's, move it there too, or the next complete sweep will follow it back. If it's not, restore that work there from a good copy, which `WORK atlas` shows: a copy whose new name has no report is `unverified`, and isn't in REPAIRS until a sweep finds it bad.

The ordinary proposal returns as soon as the name is one file's alone. That also happens if you UNPLACE the other copy or WITHDRAW its work, or if you only move its file and a complete sweep follows it. No sweep does while the shared name holds a part, so that needs the PLACE.

## What's proved, and what's tested
The proofs take the store's word for what its tables and indexes do, and say nothing of how long a request takes, or of a call that panics. Settling is the work that follows END, which finds the renamed and missing files.

**Proved of every change to the tables,** including any that's added later:
- A main file is marked missing only by a sweep that has ended, that began after the copy was placed, and that found neither its name nor its checksum. A part is marked missing or elsewhere only by one that also began after its PART and didn't find its name, and elsewhere only if that found its checksum. These are also checked before each change is saved.
- No location is removed, and no sweep's number or count of reports goes back. A report is forgotten only when another sweep has ended without finding its file.

**Proved of RISKS and REPAIRS,** from the tables to the text of the reply:
- Each line of REPAIRS names a bad file and its condition, and every bad file has one, whatever any other file is like. After `from` comes the same file in one of the work's copies, and its latest report matches that file's record. It's the healthy one that was verified last, or a stale one if none is healthy. A line says `no_source` exactly when that file matches in no copy.
- A line never proposes restoring a file to a name that another file has at that location, in its own copy or another work's. It says `shares_name` exactly when there's a source and such a file, and gives the first of their works by name.
- Each line of RISKS names a work that's short of independent copies, and has its numbers right. `independent` is exactly the number of groups that have a copy whose files all recently matched at its location, where copies are in one group if a chain of their locations' shared points links them.
- The total is right, and the page has every line that falls on it, in order of urgency, unless it has reached 4 MiB.
- Each file's condition is the one in the table above, going by the latest report on its own name from its own location.

**Proved of the functions that carry out requests.** That each request reaches its function with the right arguments is only tested.
- A sweep begins exactly when the last is over, and only the open one can be abandoned. It takes its reports only in order, and ends only when the scanner's total is the number that arrived. The next report is always saved as it was parsed, quota permitting.
- When settling reaches a copy, each file that the sweep should have found and didn't shows as missing or elsewhere at once.
- A copy that was placed before the sweep began moves exactly when its main file's name has gone or holds another work's main file, and there's a name to move to. That's one outside the ignored folders, where the sweep found the main file's checksum and at least as many of the parts match, which can't be none if the work has parts. It takes the name where the most match.
- A sweep never moves a work that has parts to a name where it found none of them good.
- A sweep never moves a copy while it finds a file at the main file's name, even one that's damaged, unreadable or the same as a part, unless that has the checksum of another work's main file.
- A sweep never moves a main file into a folder that its location ignores at that moment, and no other location's ignored folders affect whether it moves.
- An IGNORE that's accepted saves just the folders that were given, each once and in order, and changes no copy, no report and no other location's folders.
- A copy's condition is the worst of its files'.
- A client is a curator or a scanner only if its token is in that list, and a scanner speaks only for its own location. Neither its requests nor the settling of its sweep change a deposit record, a part, points of failure, ignored folders, or anything at another location.
- A request that's rejected changes nothing in the tables.
- Only FILE writes a report. Apart from END, which settles a whole location, a request changes only the work, location or file that it names.
- DEPOSIT never changes a work's checksum, or gives a new work one that any file has. PART never changes a part's checksum, or gives a new part a main file's. Neither a new part nor a newly placed copy gets a name that another file has. PLACE and UNPLACE change neither the deposit record, the parts nor the copies at other locations, and WITHDRAW removes the work and its parts.

**Only tested, against a plain model** with five locations, three works of up to three parts and three folders to ignore, where requests also arrive between the steps of settling:
- That settling reaches every copy and file, and finishes.
- That carrying out every proposal in REPAIRS leaves those files healthy, and all others as they were.
- The replies to WORK, PARTS, IGNORED and STRAYS, including that STRAYS leaves out just its own location's ignored folders. Also the sweeps in LOCATIONS, that UNPLACE removes its copy, and how ties between sources or renamed files are broken.

**Only tested, on generated cases:** that the different ways to type a point of failure count as one point, that a list of them is refused if it has a comma, which paths PART refuses, and that a location within its quota can be swept however its files change between complete sweeps.

**Only tested, by example:** checking a token, the limit on wrong tries, that a good token or a curator's valid request is accepted, reading a request's words, the spelling of names, folders and checksums, the quotas, and that the recent period comes from the clock and `--recent-days`. Races, and that whatever was confirmed survives a crash, a power failure or a full disk, are tested on a simulated machine. test/library.py takes the built server through an audit of 20,000 works, one of 40 books of 500 files, a book with the most parts and copies, and a location that ignores the most folders. It also times END when identical parts are lost, for each order of PLACE, PART and the first sweep.

## The code
- **talk** handles a connection, with **access** for sign-in and **protocol** and **names** for parsing.
- **commands** carries out writes through **catalog** and **scanning**, and **settling** finishes a sweep. **state** has the tables, and the rules for every change. Its part **holders** finds which works have a file by some name, which **folders** gives each part. That also says whether a file is in an ignored folder.
- **reports** answers reads, with **census** to assess and rank works, and **listing** for pages. **replies** says what RISKS and REPAIRS have to contain, for the claims.
- The decisions are in **sweeps**, **copies**, **health**, **independence** and **repairs**, and the longer proofs in src/proofs/.
