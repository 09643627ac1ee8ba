#!/usr/bin/env python3
"""Moves lists of 65,535 stations, in the shapes that would make a careless search quadratic."""
import os
import subprocess
import sys
import time
from pathlib import Path

sys.dont_write_bytecode = True
from lists import Station, revision1, revision2

NUMBERS = range(1, 65_536)
HALF = range(1, 32_768)


def run(*arguments):
    command = [os.environ["PROGRAM"], *arguments]
    return subprocess.run(command, check=True, stdout=subprocess.PIPE, timeout=30).stdout.decode()


def check(title, old, scan, new, kept, signals=len(NUMBERS), choices=None, arrivals_from=None):
    Path("old").write_bytes(old)
    Path("scan").write_bytes(scan)
    options = []
    if choices:
        Path("choices").write_text("".join(f"{number} = {pick}\n" for number, pick in choices))
        options = ["--choices", "choices"]
    if arrivals_from:
        options += ["--arrivals-from", str(arrivals_from)]
    started = time.monotonic()
    report = run("move", "--old", "old", "--scan", "scan", "--out", "new", *options)
    print(f"{title}: {time.monotonic() - started:.2f} s")
    assert report.startswith(f"Kept {kept:,} of 65,535 channels"), title
    assert Path("new").read_bytes() == new, title
    assert run("show", "new").count("MHz") == signals, title


def each(station, numbers=NUMBERS):
    """Gives each station a frequency of its own."""
    return [(number, 50, [station(number)]) for number in numbers]


def flipped(number):
    return 65_536 - number


def long_name(number):
    return f"{number} ".ljust(255, "x")


favorites = [list(reversed(NUMBERS))]
for write, lists in (revision1, 4), (revision2, 8):
    check(
        f"matched by name, {write.__name__}",
        write(each(lambda n: Station(n, n, long_name(n), locked=n % 2)), favorites * lists),
        write(each(lambda n: Station(flipped(n), n, long_name(n), network=8))),
        write(each(lambda n: Station(n, n, long_name(n), 0, n % 2, 8)), favorites * lists),
        kept=65_535,
    )


def accented(number, accent):
    return f"{number:05} T{accent}l{accent}vision ".ljust(120, "é")


def turkish(number, mark, letter):
    return f"{mark}{number:05} D{letter}z{letter} ".ljust(120, letter)


check(
    "matched by name, cut at another letter",
    revision1(each(lambda n: Station(n, n, accented(n, "e\u0301"), locked=n % 2))),
    revision2(each(lambda n: Station(flipped(n), n, accented(n, "É"), network=8))),
    revision2(each(lambda n: Station(n, n, accented(n, "É"), 0, n % 2, 8))),
    kept=65_535,
)

check(
    "matched by name, with invisible characters and Turkish capitals",
    revision1(each(lambda n: Station(n, n, turkish(n, "\u0086", "ı"), locked=n % 2))),
    revision2(each(lambda n: Station(flipped(n), n, turkish(n, "\u00ad", "İ"), network=8))),
    revision2(each(lambda n: Station(n, n, turkish(n, "\u00ad", "İ"), 0, n % 2, 8))),
    kept=65_535,
)


def edition(n):
    """Revision 1 keeps a space, a letter or nothing of each ending."""
    return f"Cartoon {n // 3:07}" + ("", " +1", "N+1")[n % 3]


check(
    "editions of one station that only differ at the cut",
    revision1(each(lambda n: Station(n, 1, edition(n)))),
    revision2(each(lambda n: Station(flipped(n), 1, edition(n)))),
    revision2(each(lambda n: Station(n, 1, edition(n)))),
    kept=65_535,
)


def greek(n):
    """Half of the names had room for the others' last letter, though it has many wider forms."""
    return f"{n // 2:014}" + "ά" * (n % 2)


check(
    "matched by name, beside a name that had room to go on",
    revision1(each(lambda n: Station(n, n, greek(n), locked=n % 2))),
    revision1(each(lambda n: Station(flipped(n), n, greek(n), network=8))),
    revision1(each(lambda n: Station(n, n, greek(n), 0, n % 2, 8))),
    kept=65_535,
)

check(
    "one station on every frequency",
    revision1(each(lambda n: Station(n, 1, "One", locked=n == 9))),
    revision2(each(lambda n: Station(flipped(n), 1, "One"))),
    revision2(each(lambda n: Station(flipped(n), 1, "One", locked=True))),
    kept=65_535,
)

check(
    "each station loses the edition on its lowest number",
    revision2(each(lambda n: Station(n, n // 2, "One", region=n % 2))),
    revision2(each(lambda n: Station(flipped(n), n, "One", region=1), HALF)),
    revision2(each(lambda n: Station(2 * n, n, "One", region=1), HALF)),
    kept=len(HALF),
    signals=len(HALF),
)

check(
    "all in doubt, with no unused number",
    revision2(each(lambda n: Station(n, n, "Shop", locked=n == 9)), favorites),
    revision1(each(lambda n: Station(n, n, "Shop", network=8))),
    revision1(each(lambda n: Station(n, n, "Shop", locked=True, network=8))),
    kept=0,
)

check(
    "one lock along a chain of duplicates",
    revision2(each(lambda n: Station(n, n // 2, f"{(n + 1) // 2}", locked=n == 65_535))),
    revision2(each(lambda n: Station(n, n // 2, f"{(n + 1) // 2}"))),
    revision2(each(lambda n: Station(n, n // 2, f"{(n + 1) // 2}", locked=True))),
    kept=65_535,
)

check(
    "one station split by a choice for every number",
    revision2(each(lambda n: Station(n, 1, "One", locked=n == 9)), favorites),
    revision2(each(lambda n: Station(n, n, long_name(n), network=8))),
    revision2(each(lambda n: Station(flipped(n), n, long_name(n), 0, True, 8)), favorites),
    kept=65_535,
    choices=[(n, flipped(n)) for n in NUMBERS],
)

check(
    "half of the stations joined, and the others gone",
    revision2(each(lambda n: Station(n, n, f"{n}"))),
    revision2(each(lambda n: Station(n, 1, "One"), HALF)),
    revision2(each(lambda n: Station(2 * n, 1, "One"), HALF)),
    kept=len(HALF),
    signals=len(HALF),
    choices=[(n, "none" if n % 2 else n // 2) for n in NUMBERS],
)

check(
    "every number follows one choice",
    revision2(each(lambda n: Station(n, 1, "One"))),
    revision2(each(lambda n: Station(n, 2, "First"))),
    revision2(each(lambda n: Station(n - 1 or 65_535, 2, "First"))),
    kept=65_535,
    choices=[(65_535, 1)],
)

check(
    "one choice, and the rest matched by name, cut at another letter",
    revision1(each(lambda n: Station(n, n, accented(n, "e\u0301"), locked=n % 2))),
    revision2(each(lambda n: Station(flipped(n), n, accented(n, "É"), network=8))),
    revision2(each(lambda n: Station(n, n, accented(n, "É"), 0, n % 2, 8))),
    kept=65_535,
    choices=[(1, 65_535)],
)

check(
    "arrivals from the middle, with no unused number",
    revision2(each(lambda n: Station(n, n, "Gone"))),
    revision2(each(lambda n: Station(n, n, long_name(n), network=8))),
    revision2(each(lambda n: Station((n + 39_998) % 65_535 + 1, n, long_name(n), network=8))),
    kept=0,
    arrivals_from=40_000,
)


def among_kept(n):
    """The even numbers are kept. The scan's 1, 5, 9 and so on arrive, and the rest are spares."""
    return Station(n, n, "One") if n % 2 == 0 else Station(n, n // 4, "New", network=8)


def placed(n):
    """Arrivals take the odd numbers of the upper half, and spares start again from 1."""
    return n if n % 2 == 0 else 32_769 + n // 2 if n % 4 == 1 else n // 2


check(
    "arrivals and spares between the kept numbers",
    revision2(each(lambda n: Station(n, n, "One"))),
    revision1(each(among_kept)),
    revision1(each(lambda n: among_kept(n)._replace(number=placed(n)))),
    kept=len(HALF),
    arrivals_from=32_768,
)
