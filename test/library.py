#!/usr/bin/env python3
"""Takes the built server through an audit of a whole library, and prints how long each part took.

Usage: PROGRAM=… PORT=… library.py [WORKS], in an empty folder.
"""
import hashlib
import itertools
import os
import socket
import subprocess
import sys
import threading
import time
from concurrent.futures import ThreadPoolExecutor
from contextlib import contextmanager

WORKS = int(sys.argv[1]) if len(sys.argv) > 1 else 20_000
PORT = int(os.environ["PORT"])
LOCATIONS = ["annex", "cloud", "vault"]
EMPTY = "d41d8cd98f00b204e9800998ecf8427e"  # the MD5 of an empty file


def token(name):
    return f"{name}-0123456789abcdef"


def checksum(work):
    return "sha256:" + hashlib.sha256(str(work).encode()).hexdigest()


@contextmanager
def running(data, crashes=False):
    """Runs the server on a data folder. It has to shut down cleanly, unless it's to be killed."""
    scanners = ",".join(f"{name}:{token(name)}" for name in LOCATIONS)
    server = subprocess.Popen(
        [os.environ["PROGRAM"], "--listen", f"127.0.0.1:{PORT}", "--data", data],
        env={**os.environ, "CURATORS": f"ann:{token('ann')}", "SCANNERS": scanners},
        stdout=subprocess.PIPE,
    )
    try:
        assert server.stdout.readline().startswith(b"listening")
        yield
        if not crashes:
            server.terminate()
            assert server.wait(30) == 0
    finally:
        server.kill()
        server.wait()


class Client:
    def __init__(self, name):
        self.socket = socket.create_connection(("127.0.0.1", PORT), timeout=600)
        self.replies = self.socket.makefile("r")
        assert self.ask(f"AUTH {token(name)}") == "OK"

    def send(self, lines):
        self.socket.sendall("".join(f"{line}\n" for line in lines).encode())

    def reply(self):
        return self.replies.readline().rstrip("\n")

    def ask(self, line):
        self.send([line])
        return self.reply()

    def apply(self, lines):
        sender = threading.Thread(target=self.send, args=(lines,))
        sender.start()
        for line in lines:
            reply = self.reply()
            assert reply == "OK", (line[:80], reply)
        sender.join()

    def page(self, line):
        _, shown, total = self.ask(line).split()[:3]
        return [self.reply() for _ in range(int(shown))], total


def print_time(seconds, what):
    print(f"{seconds:7.2f} s  {what}", flush=True)


@contextmanager
def timed(what):
    began = time.monotonic()
    yield
    print_time(time.monotonic() - began, what)


def time_of(function, *arguments):
    began = time.monotonic()
    function(*arguments)
    return time.monotonic() - began


def sweep(location, files, patience=600):
    scanner = Client(location)
    scanner.socket.settimeout(patience)
    number = scanner.ask("BEGIN").split()[1]
    scanner.send(f"FILE {number} {i + 1} {file}" for i, file in enumerate(files))
    assert scanner.ask(f"END {number} {len(files)}") == "OK"


def files_in(folder):
    return [f"{checksum(work)} {folder}/{work}.tar" for work in range(WORKS)]


def audit():
    curator = Client("ann")
    with timed(f"deposit {WORKS} works, and place each three times"):
        lines = [f"LOCATION {name} {name}-building" for name in LOCATIONS]
        for work in range(WORKS):
            lines.append(f"DEPOSIT work-{work} {checksum(work)} 3")
            lines += [f"PLACE work-{work} {name} masters/{work}.tar" for name in LOCATIONS]
        curator.apply(lines)

    with timed("three sweeps at once"), ThreadPoolExecutor() as pool:
        list(pool.map(lambda name: sweep(name, files_in("masters")), LOCATIONS))
    with timed("a sweep that finds every file renamed"):
        sweep("cloud", files_in("moved"))
    assert curator.page("RISKS") == ([], "0")
    with timed("STRAYS"):
        assert curator.page("STRAYS cloud") == ([], "0")
    with timed("a sweep that finds nothing"):
        sweep("vault", [])


def check_lists():
    curator, bystander = Client("ann"), Client("annex")
    with timed("RISKS"):
        lines, total = curator.page("RISKS 10000")
    assert (lines[0], total) == ("work-0 independent=2 needed=3 intact=2", str(WORKS))

    longest_wait = 0
    with timed("the last page of REPAIRS"), ThreadPoolExecutor() as pool:
        page = pool.submit(curator.page, f"REPAIRS 10000 {WORKS - 1}")
        while not page.done():
            began = time.monotonic()
            assert bystander.ask("SWEEP") == f"OK 1 complete {WORKS}"
            longest_wait = max(longest_wait, time.monotonic() - began)
            time.sleep(0.01)
    print_time(longest_wait, "another client's longest wait meanwhile")
    last = max(map(str, range(WORKS)))
    proposal = f"work-{last} vault masters/{last}.tar missing from cloud moved/{last}.tar healthy"
    assert page.result() == ([proposal], str(WORKS))


def check_shared_names():
    curator, evens = Client("ann"), range(0, WORKS - 1, 2)
    with timed("a sweep that finds every other file renamed over the next"):
        sweep("annex", [f"{checksum(work)} masters/{work + 1}.tar" for work in evens])
    with timed("REPAIRS, with those names shared"):
        lines, _ = curator.page("REPAIRS 10000")
    expected = []
    for work in sorted((even + 1 for even in evens), key=str)[:5000]:
        expected += [
            f"work-{work} annex masters/{work}.tar misfiled shares_name work-{work - 1}",
            f"work-{work} vault masters/{work}.tar missing from cloud moved/{work}.tar healthy",
        ]
    assert lines == expected


def check_largest_work():
    curator = Client("ann")
    work, name = "w" * 200, "n" * 7000
    lines = [f"DEPOSIT {work} {'c' * 200} 64"]
    for place in range(64):
        points = " ".join(f"{place}-{point}".rjust(200, "p") for point in range(32))
        lines += [f"LOCATION {place:0200} {points}", f"PLACE {work} {place:0200} {name}"]
    with timed("a work with the most copies and the longest names"):
        curator.apply(lines)
        assert len(curator.page(f"WORK {work}")[0]) == 64
    assert curator.ask(f"PLACE {work} vault {name}n") == "ERR bad"
    assert curator.ask(f"PLACE {work} vault {name}") == "ERR quota"
    sweep("vault", [f"{'c' * 200} {name}"])
    assert curator.page("STRAYS vault") == ([f"{name} {'c' * 200} matches={work}"], "1")


def check_books():
    """As many files as the audit had, in books of 500 that all have the same blank pages."""
    curator, books = Client("ann"), range(WORKS // 500)
    pages = [f"p{page:03}.tif" for page in range(499)]

    def content(book, page):
        return checksum("blank" if page.endswith("0.tif") else (book, page))

    def shelved(shelf):
        files = [f"{checksum((book,))} {shelf}/{book}/mets.xml" for book in books]
        return files + [f"{content(b, p)} {shelf}/{b}/{p}" for b in books for p in pages]

    with timed(f"deposit {len(books)} books, and place each three times"):
        lines = [f"LOCATION {name} {name}-building" for name in LOCATIONS]
        for book in books:
            parts = [f"PART book-{book} {page} {content(book, page)}" for page in pages]
            places = [f"PLACE book-{book} {name} books/{book}/mets.xml" for name in LOCATIONS]
            lines.append(f"DEPOSIT book-{book} {checksum((book,))} 3")
            lines += parts + places if book % 2 else places + parts
        curator.apply(lines)

    with timed("three sweeps at once"), ThreadPoolExecutor() as pool:
        list(pool.map(lambda name: sweep(name, shelved("books")), LOCATIONS))
    with timed("a sweep that finds every folder moved"):
        sweep("cloud", shelved("moved"))
    with timed("RISKS"):
        assert curator.page("RISKS") == ([], "0")
    with timed("STRAYS"):
        assert curator.page("STRAYS cloud") == ([], "0")
    with timed("a sweep that finds nothing"):
        sweep("vault", [])
    with timed("the last page of REPAIRS"):
        lines, total = curator.page(f"REPAIRS 10000 {len(books) * 500 - 1}")
    last = max(map(str, books))
    bad, good = f"vault books/{last}/p498.tif", f"cloud moved/{last}/p498.tif"
    assert lines == [f"book-{last} {bad} missing from {good} healthy"]
    assert total == str(len(books) * 500)


def check_ignored_folders():
    """The most folders, as long as one line can hold, with a snapshot of every work in the last."""
    curator = Client("ann")
    folders = [f"{number:02}/".rjust(510, ".") for number in range(32)]
    with timed(f"deposit {WORKS} works, and ignore the most folders"):
        lines = ["LOCATION vault", "IGNORE vault " + " ".join(reversed(folders))]
        for work in range(WORKS):
            lines.append(f"DEPOSIT work-{work} {checksum(work)} 1")
            lines.append(f"PLACE work-{work} vault masters/{work}.tar")
        curator.apply(lines)
    assert curator.ask("IGNORED vault") == "OK 32"
    assert [curator.reply() for _ in folders] == folders
    with timed("a sweep that finds a snapshot of every file, and all but the first moved"):
        sweep("vault", files_in(f"{folders[-1]}mon") + files_in("moved")[1:])
    with timed("STRAYS"):
        assert curator.page("STRAYS vault") == ([], "0")
    lost = "work-0 vault masters/0.tar elsewhere no_source"
    assert curator.page("REPAIRS") == ([lost], "1")
    curator.apply([f"IGNORE vault {'x' * 6999}/"])
    with timed("STRAYS, once the snapshots aren't ignored"):
        first = f"{folders[-1]}mon/0.tar {checksum(0)} matches=work-0"
        assert curator.page("STRAYS vault 1") == ([first], str(WORKS))


def check_largest_book():
    curator, paths = Client("ann"), [f"{page:05}".rjust(200, "p") for page in range(10_000)]
    places = [f"shelf-{place}" for place in range(63)] + ["annex"]
    with timed("a book with the most parts and copies"):
        curator.apply(["DEPOSIT tome tome 64"] + [f"LOCATION {place}" for place in places[:-1]])
        curator.apply([f"PLACE tome {place} tome/mets.xml" for place in places[:32]])
        curator.apply([f"PART tome {path} blank" for path in paths])
        curator.apply([f"PLACE tome {place} tome/mets.xml" for place in places[32:]])
    assert curator.ask("PART tome more blank") == "ERR quota"
    with timed("a sweep that finds all but one of its parts moved, and 100 spare manifests"):
        spares = [f"tome {spare}/mets.xml" for spare in range(100)]
        sweep("annex", spares + ["tome x/mets.xml"] + [f"blank x/{path}" for path in paths[1:]])
    with timed("its WORK and PARTS"):
        assert curator.page("WORK tome")[0][0].startswith("annex x/mets.xml elsewhere ")
        lines, total = curator.page("PARTS tome annex 10000 1")
    expected = [f"x/{path} blank healthy" for path in paths]
    assert (lines, total) == ([f"x/{paths[0]} blank elsewhere"] + expected[1:], "10001")
    with timed("its WITHDRAW"):
        curator.apply(["WITHDRAW tome"])


class BlankBooks:
    """A library at vault, whose books each have 20 parts that are empty files."""

    def __init__(self, count):
        self.books = range(count)
        self.pages = [(book, f"p{page}.txt") for book in self.books for page in range(20)]
        self.main_files = [f"m{book} b{book}/mets.xml" for book in self.books]
        self.empty_files = [f"{EMPTY} b{book}/{path}" for book, path in self.pages]

    def build(self, order):
        """Does PLACE, PART and a sweep in the given order, and returns how long the sweep took."""
        curator = Client("ann")
        requests = {
            "PLACE": [f"PLACE b{book} vault b{book}/mets.xml" for book in self.books],
            "PART": [f"PART b{book} {path} {EMPTY}" for book, path in self.pages],
        }
        curator.apply(["LOCATION vault"] + [f"DEPOSIT b{book} m{book} 1" for book in self.books])
        for step in order:
            if step == "sweep":
                reporting = time_of(sweep, "vault", self.main_files + self.empty_files)
            else:
                curator.apply(requests[step])
        return reporting


def check_lost_empty_files(keeps_main_files):
    """1,000 books are swept before their parts are listed, and then lose their empty files."""
    library = BlankBooks(1_000)
    first, total = ("p0.txt", "20000") if keeps_main_files else ("mets.xml", "21000")
    with running(f"empty-{keeps_main_files}"):
        library.build(["PLACE", "sweep", "PART"])
        with timed(f"a sweep that has lost {total} files, of which 20000 are empty"):
            sweep("vault", library.main_files if keeps_main_files else [], patience=20)
        lost = f"b0 vault b0/{first} missing no_source"
        assert Client("ann").page("REPAIRS 1") == ([lost], total)


def check_settling_time(order, loss):
    """However a library was built, settling its losses costs about as much as reporting them did.

    The bound is loose, for a busy machine. Searching the old reports costs 200 times as much.
    """
    library, data = BlankBooks(500), f"{'-'.join(order)} {loss}"
    kept = {
        "every file": [],
        "the blank pages": library.main_files,
        "all but one book's blank pages": library.main_files + library.empty_files[-20:],
    }[loss]

    with running(data, crashes=True):
        reporting = library.build(order)

    with running(data):
        settling = time_of(sweep, "vault", kept)
        assert settling < 2 + 20 * reporting, (order, loss, settling, reporting)
        lost = len(library.main_files + library.empty_files) - len(kept)
        assert Client("ann").page("REPAIRS 1")[1] == str(lost)


with running("works", crashes=True):
    audit()

crashed = time.monotonic()
with running("works"):
    print_time(time.monotonic() - crashed, "a restart after a crash")
    check_lists()
    check_shared_names()
    check_largest_work()

with running("books"):
    check_books()
    check_largest_book()

with running("snapshots"):
    check_ignored_folders()

for keeps_main_files in [True, False]:
    check_lost_empty_files(keeps_main_files)

with timed("every order of building a library, with each loss"):
    for order in itertools.permutations(["PLACE", "PART", "sweep"]):
        for loss in ["every file", "the blank pages", "all but one book's blank pages"]:
            check_settling_time(order, loss)
