#!/usr/bin/env python3
"""Spells out the lists in examples/, and checks the new lists that they give, byte for byte."""
import os
import subprocess
import sys
from pathlib import Path

sys.dont_write_bytecode = True
from lists import Station, revision1, revision2

OLD = revision1(
    [
        (474_000, 85, [Station(1, 101, "Harbor One", 3), Station(2, 102, "Harbor Two")]),
        (522_000, 70, [Station(3, 201, "Little Owls"), Station(4, 202, "Nature and Discovery")]),
        (618_000, 60, [Station(5, 301, "Silver Screen"), Station(7, 302, "Town News", 3)]),
        (650_000, 55, [Station(20, 401, "After Dark", locked=True)]),
    ],
    favorites=[[4, 5, 1], [3]],
)


def scanned(numbers, locked, favorites):
    def station(at, *fields):
        return Station(numbers[at], *fields, locked=numbers[at] in locked)

    frequencies = [
        (482_000, 95, [station(0, 101, "Harbor One", 4), station(1, 501, "Bargain Hour")]),
        (506_000, 75, [station(2, 101, "Harbor One", 3), station(3, 102, "Harbor Plus")]),
        (538_000, 80, [station(4, 201, "Little Owls"), station(5, 252, "Nature and Discovery")]),
        (562_000, 40, [station(6, 401, "After Dark"), station(7, 352, "Town News", 4)]),
        (690_000, 90, [station(8, 401, "After Dark")]),
    ]
    return revision2(frequencies, favorites)


SCAN = scanned(range(1, 10), locked=[], favorites=[])
NEW = scanned([23, 21, 1, 2, 3, 4, 24, 22, 20], locked=[20, 24], favorites=[[4, 1], [3]])

examples = Path(__file__).resolve().parent.parent / "examples"
assert (examples / "old.chl").read_bytes() == OLD
assert (examples / "scan.chl").read_bytes() == SCAN


def move(*options):
    inputs = ["--old", examples / "old.chl", "--scan", examples / "scan.chl"]
    command = [os.environ["PROGRAM"], "move", *inputs, "--out", "new.chl", *options]
    return subprocess.run(command, capture_output=True, text=True)


assert move().returncode == 0
assert Path("new.chl").read_bytes() == NEW

SETTLED = scanned([1, 21, 22, 2, 3, 4, 23, 7, 20], locked=[20, 23], favorites=[[4, 1], [3]])
REPORT = """\
Kept 6 of 7 channels on the same number.

Vanished:
  5  Silver Screen  region 0  was a favorite

Arrived:
  21  Bargain Hour  region 0  scan 2

Kept, with changes:
  1  Harbor One            region 4  by choice, was region 3, scan 1
  2  Harbor Plus           region 0  was named Harbor Two, scan 4
  4  Nature and Discovery  region 0  matched by name and region, scan 6
  7  Town News             region 4  by choice, was region 3, scan 8

Spare duplicates:
  22  Harbor One  region 3  scan 3
  23  After Dark  region 0  locked, scan 7
"""

settled = move("--choices", examples / "choices.txt")
assert (settled.returncode, settled.stdout) == (0, REPORT)
assert Path("new.chl").read_bytes() == SETTLED

for choice in "6 = 8", "7 = 10":
    Path("wrong.txt").write_text(choice)
    refused = move("--choices", "wrong.txt")
    assert (refused.returncode, refused.stdout) == (2, "")
    assert '"wrong.txt": line 1: ' in refused.stderr
    assert Path("new.chl").read_bytes() == SETTLED

PLACED = scanned([21, 10, 1, 2, 3, 4, 22, 11, 20], locked=[20, 22], favorites=[[4, 1], [3]])
PLACED_REPORT = """\
Kept 5 of 7 channels on the same number.

Vanished:
  5  Silver Screen  region 0  was a favorite

Not matched confidently:
  was      7  Town News  region 3
  may be  11  Town News  region 4  scan 8

Arrived:
  10  Bargain Hour  region 0  scan 2

Kept, with changes:
  2  Harbor Plus           region 0  was named Harbor Two, scan 4
  4  Nature and Discovery  region 0  matched by name and region, scan 6

Spare duplicates:
  21  Harbor One  region 4  scan 1
  22  After Dark  region 0  locked, scan 7
"""

placed = move("--arrivals-from", "10")
assert (placed.returncode, placed.stdout) == (0, PLACED_REPORT)
assert Path("new.chl").read_bytes() == PLACED

for wrong in "", " 10", "10 ":
    refused = move("--arrivals-from", wrong)
    assert (refused.returncode, refused.stdout) == (2, "")
    assert "--arrivals-from" in refused.stderr
    assert Path("new.chl").read_bytes() == PLACED

assert move("--choices", examples / "choices.txt", "--arrivals-from", "100").returncode == 0
assert Path("new.chl").read_bytes() == scanned(
    [1, 100, 101, 2, 3, 4, 102, 7, 20], locked=[20, 102], favorites=[[4, 1], [3]]
)

# 1 to 4 are kept, 5 has vanished and 7 is in doubt.
assert move("--arrivals-from", "1").returncode == 0
assert Path("new.chl").read_bytes() == scanned(
    [21, 6, 1, 2, 3, 4, 22, 8, 20], locked=[20, 22], favorites=[[4, 1], [3]]
)
