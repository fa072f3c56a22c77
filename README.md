# Preserved Copy Census
This is a TCP server for a library that keeps each digitized work in several storage locations. It tells curators which works are short of recently verified, independent copies, and which copy to repair each bad file from.

A curator deposits each work's checksum, and says where its copies should be. A scanner at each location then reports the name and checksum of every file there, in a *sweep* that may take weeks. The server compares those reports with the deposit records, and follows files that have been renamed. It never touches the files themselves.

Start with the example below. The rest of this page covers [the protocol](#the-protocol), [running it for real](#running-it-for-real), [what's proved and what's only tested](#whats-proved-and-whats-only-tested), and [the code](#the-code). NOTES.md has the finer rules.

## A first audit
Build the server, and start it on an empty census, with one curator and two scanners:

```bash
stet build
CURATORS=ann:ann-0123456789abcdef \
SCANNERS=vault:vault-0123456789abcdef,annex:annex-0123456789abcdef \
tmp/main --listen 127.0.0.1:7400 --data "$(mktemp -d)"
```

Once it says that it's listening, run this in bash, in another terminal:

```bash
# Signs in under a name, sends its input, and prints the replies.
as() { (exec 3<>/dev/tcp/127.0.0.1/7400; { echo "AUTH $1-0123456789abcdef"; cat; } >&3; timeout 1 cat <&3); }

# The curator says that the atlas needs two copies, and where they are.
as ann <<END_OF_LINES
LOCATION vault main-building
LOCATION annex north-building
DEPOSIT atlas md5:9e107d9d 2
PLACE atlas vault maps/atlas.tar
PLACE atlas annex maps/atlas.tar
END_OF_LINES

# Each scanner sweeps its location. The vault's file is damaged, and the annex's has been renamed.
printf 'BEGIN\nFILE 1 1 md5:e4d909c2 maps/atlas.tar\nEND 1 1\n' | as vault
printf 'BEGIN\nFILE 1 1 md5:9e107d9d old%%20maps/atlas.tar\nEND 1 1\n' | as annex

# The curator asks what's at risk, and what to repair.
printf 'RISKS\nREPAIRS\n' | as ann
```

The last command prints:

    OK
    OK 1 1
    atlas independent=1 needed=2 intact=1
    OK 1 1
    atlas vault maps/atlas.tar damaged from annex old%20maps/atlas.tar healthy

So the atlas has one of the two copies that it needs, and the vault's file should be restored from the annex's, which the server has followed to its new name. Stop the server with Ctrl-C.

## The protocol
A request is one line of words in UTF-8, of up to 16,384 bytes, and the first must be `AUTH token`. A reply is `OK …` or `ERR reason`, and [src/rejection.stet](src/rejection.stet) explains each reason but `down`. A list is `OK n …` and then n lines. Requests may be sent without waiting for replies, which is much faster.

In a file's name, write `%`, spaces, control characters and bytes that aren't UTF-8 as `%XX`. A checksum is any word, and must be written as it was deposited, except that its case is ignored if it's all hex, or all hex after its last colon.

A rejected request changes nothing. After `ERR down` or a lost connection, those that weren't answered may or may not have been saved. The server closes the connection after `ERR denied`, `ERR syntax`, `ERR down`, and any error of a scanner's.

### Scanners
| Request | Reply | |
|-|-|-|
| `BEGIN` | `OK sweep` | Opens the location's next sweep |
| `FILE sweep n checksum name` | none, unless it's an error | The sweep's nth report, counting from 1. The checksum of a file that can't be read is `-`. A later report on a file replaces an earlier one |
| `SWEEP` | `OK sweep phase reports` | Confirms how many reports are safely on disk. The phase is `idle`, `open`, `abandoned`, `settling` or `complete` |
| `END sweep reports` | `OK` | Says that every file has been reported. The reply comes once the renamed and missing files are worked out. It may be repeated |
| `ABANDON sweep` | `OK` | Gives the sweep up. Its reports stand, but it declares nothing missing |

A sweep stays open through lost connections and restarts. To resume one, ask `SWEEP`, and go on from the next report. A scanner that can't tell which files it has reported must abandon the sweep. After an error, never END a sweep that has left files out, since those would be declared missing.

To confirm a repair without waiting for a whole sweep, report the file again in the open one, or in a new one that you then abandon. Only a sweep that ends follows a rename.

### Curators
| Request | |
|-|-|
| `LOCATION location point…` | Declares a location and its points of failure, such as a building or a tape robot, in place of those that it had. Put spaces between them, since a point with a comma gets `ERR bad` |
| `IGNORE location folder…` | Sets the location's ignored folders, in place of those that it had. With no folders, it clears them |
| `DEPOSIT work checksum needed` | Adds a deposit record, or changes how many independent copies the work needs |
| `PART work path checksum` | Adds another file to the work, before or after PLACE |
| `PLACE work location name` | Says that the location should have a copy, whose main file has that name, in place of any that it had |
| `UNPLACE work location`, `WITHDRAW work` | Forgets one copy, or the whole work and its parts |
| `LOCATIONS` | Lists `location sweep phase reports last-ended point…` |
| `IGNORED location` | Lists the location's ignored folders, by name |
| `WORK work` | Replies `OK n checksum independent=… needed=… intact=…`, and lists `location name condition [seen=time] [was=former-name]` |
| `PARTS work location [count [skip]]` | Lists `name checksum condition` for the copy's main file and then its parts, by path, with their deposited checksums |
| `RISKS [count [skip]]` | Lists `work independent=… needed=… intact=…` for each work with fewer independent copies than it needs |
| `REPAIRS [count [skip]]` | Lists `work location name condition` for each bad file, followed by `from location name condition`, `shares_name work` or `no_source` |
| `STRAYS location [count [skip]]` | Lists `name checksum [matches=work]` for each file that isn't in a work's copy or an ignored folder. The work is the first that has a file with that checksum |

The last four reply `OK n total`, and list 100 lines unless you ask for more, up to 10,000. A page ends early once it has 4 MiB.

`independent` counts healthy copies, and those that share a point of failure, even through a chain of other copies, as one. `intact` counts every healthy or stale copy. RISKS and REPAIRS put first the works with the fewest independent copies, then the fewest intact, and then the most needed. A work's lines in REPAIRS go by location, and then as in PARTS. The source is the same file in another copy, whatever that copy's other files are like: the healthy one that was verified last, or failing that a stale one.

`no_source` speaks only of placed copies, since a spare isn't a source until you PLACE it. So before you give a file up, look for a spare in STRAYS, and in the ignored folders, which STRAYS leaves out.

The server can't recognize a misspelled point of failure. `east-wing` and `eastwing` are two points, so copies that share that building would count as two. After a LOCATION, compare the spellings in LOCATIONS.

Each file has its own condition. A copy's, which WORK shows and the counts go by, is the first in this table that any of its files has.

| Condition | | In REPAIRS |
|-|-|-|
| `missing` | A complete sweep found neither its name nor its checksum | to repair |
| `damaged` | Its checksum is wrong | to repair |
| `unreadable` | The scanner couldn't read it | to repair |
| `misfiled` | Another deposited file has its name. Move that aside, and don't overwrite it | to repair |
| `elsewhere` | A complete sweep didn't find its name, but found its checksum under another | to repair |
| `unverified` | It hasn't been reported yet | no |
| `stale` | It matched, but not recently | as a last resort |
| `healthy` | It matched the deposit record recently | as a source |

### Works made of many files
The file that DEPOSIT and PLACE name, such as a manifest, is the work's main file, and WORK's `seen` and `was` are about that one. A work may also have 10,000 parts. A part's name at a location is the main file's through its last `/`, followed by the path, so this book has books/atlas/ocr/p1.txt:

    DEPOSIT atlas md5:9e107d9d 2
    PART atlas ocr/p1.txt md5:0cc175b9
    PLACE atlas vault books/atlas/mets.xml

A path gets `ERR bad` if it begins with `/`, or if a piece of it between slashes is just `.` or `..`, even when that's written with `%XX`. So write a manifest's `./p1` as `p1`. A path may have an empty piece, as `ocr//p1` does. It's kept as it's written, but a scanner of a disk will never report that name.

Repeating a PART changes nothing, and another checksum for that path gets `ERR deposited`. Only WITHDRAW removes parts. Parts may share a checksum, but a main file may not (`ERR duplicate`). A PART or PLACE that would give two files one name at a location gets `ERR taken`. A new part makes the work's copies `unverified` until it's reported.

### Renamed files
A sweep follows a copy by its main file, and never follows a part by itself. When a sweep finds the main file's name gone or holding another work's main file, and its checksum under other names that aren't in ignored folders, the copy moves to the one where the most parts match, or the first by name of those that tie. It stays if more parts match where it is, or if the work has parts and none of them matches at any of those names. A main file whose name has gone is then `elsewhere`. If its name holds any part's checksum, as when it's cut to nothing and some work has an empty part, the copy stays and the file is `misfiled`.

This has its limits:
- One matching part is enough, even a blank page that many books have. A copy that has moved doesn't go back when its old folder returns, so PLACE it again.
- A folder that moves with no part that matches, or with a damaged main file, isn't followed, and needs a PLACE.
- A main file that's both moved and damaged can still be followed to a spare, which in a work that has parts needs one of them beside it. The bad file is then only a stray.

### Ignored folders
Scanners report a disk's trash and snapshots too. A curator can have up to 32 folders ignored at each location:

    IGNORE vault .trash/ .snapshot/

A folder is written like a file's name and ends in `/`, and a file is in it if its name begins with it. So this ignores .trash/x, but not .trashcan/x or atlas/.trash/x. The folders all have to fit in one line.

STRAYS leaves those files out at once, though they're still stored, and count toward `--max-files`. No sweep follows a main file into an ignored folder, even one that was open when IGNORE was sent. If a file's name has gone, and its checksum is found only in such a folder, it's `elsewhere` and has its line in REPAIRS.

IGNORE moves no copy. One that's already in an ignored folder, or that you place there, stays placed, and its reports count as usual. So if a copy was followed into a snapshot before you ignored it, PLACE it where it should be.

### Files that share a name
If a main file is renamed over another file, or takes its parts into another book's folder, two files at that location then have one name. Restoring either could overwrite the other, and the server can't know which should keep the name. So a bad file's line names the other file's work in place of a source, or the first by name if there are several. That may be its own work:

    bible vault bible.tar misfiled shares_name atlas

If the bad file has no source, the line still ends `no_source`. A good file that shares its name still counts, and may be a source.

To clear it, decide which work keeps the name, and give the other copy a name of its own, as in `PLACE atlas vault atlas.tar`. If the file is that work's, move it there too, or the next complete sweep will follow it back. If it's not, restore that work there from a good copy, which `WORK atlas` shows: a copy whose new name has no report is `unverified`, and isn't in REPAIRS until a sweep finds it bad.

The ordinary proposal returns as soon as the name is one file's alone. That also happens if you UNPLACE the other copy or WITHDRAW its work, or if you only move its file and a complete sweep follows it. No sweep does while the shared name holds a part, so that needs the PLACE.

## Running it for real
`CURATORS` and `SCANNERS` are lists of `name:token`, with commas between them, and a scanner's name is its location's. A location that has a colon in its name needs the JSON form, which maps each token to its name, as in `SCANNERS='{"TOKEN":"s3:eu"}'`. Make real tokens from 16 random bytes. The protocol isn't encrypted, so use a private network or a tunnel between sites.

| Option | Default | |
|-|-|-|
| `--listen HOST:PORT` | | Where scanners and curators connect |
| `--data DIR` | `data` | Where the census is saved |
| `--recent-days N` | 90 | How long a verified copy counts for |
| `--max-files N` | 10,000,000 | How many files one location may have |

### Memory
The whole census is held in memory, and a million works with three copies each took 1.6 GB. `--max-files` counts names and not their bytes, so set it to fit the memory. If it's too large, one scanner can use up the memory, and only a complete sweep of its own frees what it stored.

A name that has gone is kept until a sweep ends. So a location that's at its quota may still add names in a sweep's first `--max-files` reports, up to twice that many names in all.

Once three quarters of the memory is in use, a write that adds data fails, whoever sent it, and a sweep that found renamed files stays `settling`. Restart with more memory, and sweeps go on from where they were. The same goes for `ERR quota` and a larger `--max-files`.

### Speed
With a million works, the server restarted in 13 s, and took 40,000 reports a second. RISKS and REPAIRS took 1 to 4 s, while other clients carried on. Books of 500 pages load and sweep about as fast as that many single files, and END settles about 90,000 lost parts a second, even if they're identical.

Where a location has more than 16 files with one checksum, the rest are reported about half as fast. Very deep folders are slow: placing 10,000 parts took 0.07 s under 20 folders, 1 s under 300 and a minute under 3,400, and other writes wait meanwhile.

### Upgrading
Data that any earlier build saved still opens, though the first sweep after an upgrade may take its reports half as fast. Back the data up first, since an earlier build may not open what this one has saved.

What was saved before it was refused keeps its meaning. A point of failure such as `west,robot-2` is still one point, so look for commas in LOCATIONS. A part whose path is `./p1` is still joined to its folder as it's written, and stays, though repeating its PART gets `ERR bad`.

## What's proved, and what's only tested
A proved rule holds for every input. The proofs take the store's word for what its tables and indexes do, and say nothing of how long a request takes, or of a call that panics. Those about requests start from the function that carries each one out, so reading a request's words and passing them on is only tested. *Settling* is the work that follows END.

| | Missing files |
|-|-|
| Proved | A file is marked missing only by a sweep that has ended, began after its PLACE (and its PART, if it's a part), and found neither its name nor its checksum. A part is marked elsewhere only if such a sweep found just its checksum. Both are also checked before each change is saved. |
| Proved | When settling reaches a copy, each file that the sweep should have found and didn't shows as missing or elsewhere at once. |
| Only tested | Settling reaches every copy and file, and finishes. |

| | Renamed files |
|-|-|
| Proved | A copy that was placed before the sweep began moves exactly when [the rule above](#renamed-files) says, to a name where the most parts match. |
| Proved | It never moves into an ignored folder, or to a name where none of its parts matches, if it has any. It never leaves a name that the sweep found, unless another work's main file has it. |
| Only tested | Of the names that tie, it takes the first. |

| | What curators are told |
|-|-|
| Proved | Each file's condition goes by the latest report on its own name from its own location, and a copy's is the worst of its files'. |
| Proved | RISKS lists just the works that are short of independent copies, with the right numbers. A copy counts only if all of its files recently matched, and copies that a chain of shared points links count as one. |
| Proved | REPAIRS lists just the bad files. A source matches that file's deposit record, and is the healthy one that was verified last, or a stale one if none is healthy. `no_source` means exactly that no placed copy of the file matches. |
| Proved | REPAIRS never proposes restoring to a name that another file has. It says `shares_name` and the first such work exactly when it would otherwise have done so. |
| Proved | Both lists have the right total, and a page has every line that falls on it, in order of urgency, up to 4 MiB. |
| Only tested | Carrying out every proposal leaves those files healthy, and all others as they were. Sources that tie go by location. |
| Only tested | The replies to WORK, PARTS, STRAYS, IGNORED and LOCATIONS are right. |
| Only tested | The recent period comes from the clock and `--recent-days`. |

| | Sweeps |
|-|-|
| Proved | A sweep begins exactly when the last is over, and only the open one can be abandoned. It takes each next report, quota permitting, and no other, and ends only if the scanner's total is right. |
| Proved | No location is removed, and no sweep's number or count goes back. Only FILE writes a report, which is forgotten only when another sweep has ended without finding its file. |
| Only tested | Whatever was confirmed survives a crash, a power failure or a full disk, and requests that race don't corrupt each other. |
| Only tested | The quotas hold, and a location within its quota can always be swept. |

| | The catalog |
|-|-|
| Proved | A rejected request changes nothing. Any other but END changes only the work, location or file that it names. |
| Proved | DEPOSIT and PART never change a file's checksum, or let a main file share one. No PART or PLACE gives a file a name that another has. |
| Proved | PLACE and UNPLACE leave the deposit record, the parts and the other copies alone. WITHDRAW removes the work and its parts, and IGNORE saves just the folders that were given. |
| Only tested | A curator's valid request is accepted, and UNPLACE removes its copy. |
| Only tested | Names, checksums and points of failure are spelled and compared as described, and a bad path or a comma in a point is refused. |

| | Access |
|-|-|
| Proved | A client is a curator or a scanner only if its token was found in that list. |
| Proved | A scanner speaks only for its own location. Neither it nor the settling of its sweep can change a deposit record, a part, points of failure, ignored folders or anything at another location. |
| Only tested | A good token is accepted, any other is refused, and wrong tries are limited. |

The tests compare the server with a plain model on generated histories, and run it on a simulated machine that crashes. They also take the built server through libraries of 20,000 files and the largest work.

## The code
To check a change, run `stet prove --thorough`, and then `stet test --thorough --scripts`. These are in src/:
- **main** reads the settings, and **talk** handles a connection, with **access** for sign-in, **protocol** and **names** for parsing, and **rejection** for the errors.
- **commands** carries out writes, through **catalog** for curators and **scanning** for scanners. **settling** finishes a sweep, and its `after_sweep` decides whether a copy moves.
- **queries** answers reads, with **census** to assess and rank works, and **listing** for pages. **health** gives a file its condition, **independence** counts copies, and **repairs** chooses a source.
- **state** has the tables. Its parts are **state/rules**, which every change has to follow, **state/lookups**, and **state/holders**, which finds the works that have a file by some name.
- **copies** and **sweeps** have the rows for works and sweeps, and **sightings** has the scanners' reports and their indexes. **folders** gives each part its name, and says whether a file is in a folder.
- **specs/** says what settling, RISKS and REPAIRS have to do, for the claims, and **proofs/** has the longer proofs.

A module's own tests are beside it, and queries.tests has the model. **scenes/** runs the real server on a simulated machine, with the helpers in main.tests. spellings.tests and saved_data.tests run it without a network or a disk, through in_memory.tests. Outside src/, test/library.py runs the built server.
