#!/usr/bin/env python3
"""Moves between each pair of revisions, with every list of favorites different from the others.

A slip that the program's reader and writer shared would still read back, so the files on both
sides come from the second writer.
"""
import os
import subprocess
import sys
from itertools import product
from pathlib import Path

sys.dont_write_bytecode = True
from lists import Station, revision1, revision2

LIST_COUNTS = {revision1: 4, revision2: 8}
FAVORITES = [[1, 2], [2, 1], [300, 1], [2, 300, 1], [1], [2], [300], [1, 300, 2]]

# Two stations differ only in their networks, and trade names in the scan. The third has new
# identifiers, and a spelling that revision 1 cuts at another letter.
OLD = [
    Station(1, 5, "One", network=7),
    Station(2, 5, "Two", network=263),
    Station(300, 9, "Télévision d'été", region=258, locked=True),
]


def scanned(numbers, locked):
    return [
        Station(numbers[0], 10, " TE\u0301LE\u0301VISION D'E\u0301TE\u0301", 258, locked),
        Station(numbers[1], 5, "One", network=263),
        Station(numbers[2], 5, "Two", network=7),
    ]


for source, target in product(LIST_COUNTS, repeat=2):
    favorites = FAVORITES[: min(LIST_COUNTS[source], LIST_COUNTS[target])]
    Path("old").write_bytes(source([(474_000, 80, OLD)], favorites))
    Path("scan").write_bytes(target([(522_000, 60, scanned([1, 2, 3], locked=False))]))
    command = [os.environ["PROGRAM"], "move", "--old", "old", "--scan", "scan", "--out", "new"]
    subprocess.run(command, check=True, stdout=subprocess.DEVNULL)
    expected = target([(522_000, 60, scanned([300, 2, 1], locked=True))], favorites)
    assert Path("new").read_bytes() == expected, (source.__name__, target.__name__)
