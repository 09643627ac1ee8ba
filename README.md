# chanmove
Carries a household's channel order, favorites and parental locks from a television's old channel list into a fresh scan. It reads both revisions of the file (FORMAT.md), and writes the new list in the scan's revision.

    stet build
    tmp/main move --old examples/old.chl --scan examples/scan.chl --out tmp/new.chl
    tmp/main show tmp/new.chl

The move prints this report:

    Kept 5 of 7 channels on the same number.

    Vanished:
      5  Silver Screen  region 0  was a favorite

    Not matched confidently:
      was      7  Town News  region 3
      may be  22  Town News  region 4  scan 8

    Arrived:
      21  Bargain Hour  region 0  scan 2

    Kept, with changes:
      2  Harbor Plus           region 0  was named Harbor Two, scan 4
      4  Nature and Discovery  region 0  matched by name and region, scan 6

    Spare duplicates:
      23  Harbor One  region 4  scan 1
      24  After Dark  region 0  locked, scan 7

It exits with 0 once the list is written, even if stations vanished or are in doubt. It exits with 1 for a list that's damaged or doesn't fit the scan's revision, with 2 for a wrong command line or a file that can't be read, and with 3 if the list or the report couldn't be written. If the report's reader closes the pipe, it exits with 141, and the list has been written.

## How it decides
- **Matching.** A station is matched by its network and service identifiers. Failing that, it's matched by its name and region, if those leave just one choice in both lists. If only doubtful stations have its name, the report lists them, and none gets its number.
- **Duplicates.** A station's old numbers choose among its signals in three rounds: the same region, preferring the same name; then the same name in another region; and then any that's left. At each step, the best quality wins. The other signals stay in the list as spares.
- **Numbers.** A matched station keeps its lowest number, and its others while it has signals for them. Arrivals follow the old list's highest number in the scan's order, and spares follow them.
- **Locks.** A lock goes to every signal with the station's identifiers or any of its names, and to their duplicates. The exception is another region's edition that has its own identifiers, and that the owner had left unlocked. Even that is locked if a locked station is in doubt, and may have become it.

NOTES.md has the finer rules.

## Limits
- Revision 1 keeps 16 bytes of a name. Where an invisible character, an İ or an ı moves that cut, a match may be missed. So may one where the cut falls in or just before a ligature, a phonetic letter, or a letter of polytonic Greek or pointed Hebrew, if the lists spell it differently. If such a station also gets new identifiers, it's reported as vanished, and loses its number and its lock.
- On a FAT stick, a power cut can lose the output file, both the new one and any that it was replacing. The old list and the scan are only read, so the move can be run again.

## What's proved and what's tested
These are proved of every list that the program saves (src/mover.stet has the claims):
- No two stations share a channel number.
- A station whose identifiers are still in the scan is matched by them. Any other is matched just if its name and region leave one choice among the stations whose identifiers are gone or new.
- A matched station is on its lowest old number, so no arrival displaces it. It only gives up another when each of its signals is on one of its old numbers. The signal on each is one of that station's, though it may be an edition with another name or region.
- An edition that's still on the air, with its region and name unchanged, only leaves its number for the station's lowest, or for a lower one that had the same region and name. For an edition with a blank name, that's only tested.
- No other signal gets a number from the old list, unless all the other numbers are in use.
- A station is in doubt just if it wasn't matched, and nor was a signal that has its name.
- A locked station's lock is on every signal of the station that it was matched with, on every signal with the same identifiers, or with a name and region that it had on any of its numbers, and on every signal that it may be if it's in doubt. No locked signal has an unlocked duplicate, and no lock in the scan is lifted.
- Nothing is locked without cause: the locks are exactly those that "How it decides" gives, the scan's own, and their duplicates.
- Each list of favorites has exactly the channels that its members were matched with, once each. Two that both keep their numbers never change places. One whose number is gone leads to its station's lowest, which takes the earliest such place unless the list already had it.
- Every frequency and station of the scan is there, with nothing changed but numbers and locks.

It's also proved that two lists which were read are never refused if the scan's revision has each list of favorites that's in use. And a move reads the lists that `--old` and `--scan` name, and saves only to `--out`, after the system has said that this is neither of them (src/main.stet).

A blank name, which has nothing but spaces and the invisible characters in NOTES.md, is never the same as another. For the rest, the proofs stop at the key that a name gets from `plain` (src/names.stet) and Stet's `unicode.name_key`. Names count as the same if they have one key. Between two lists of revision 2, no others do. If either is revision 1, so do names whose first 16 bytes have one key. Which further names the cut makes the same is only tested, so there "matched", "in doubt" and "without cause" are proved of whatever the program takes for the same name.

That the saved bytes read back as the list is checked on every run, before they're saved.

These are only tested:
- That case, spaces at either end and the encoding of accents make no difference, wherever revision 1's cut falls, and that other names stay apart. The tests write out each spelling by hand, and "Limits" names the exceptions.
- That invisible characters and the ways to write an i make no difference, short of those limits. So it's only tested that such a station keeps its lock under new identifiers.
- That a match by name rests on the two stations' own names, and not on a third that the cut makes the same as both.
- Which duplicate is chosen, apart from an edition that's unchanged, and which of the free numbers each arrival gets. Generated lists are compared with a plain model.
- The two file layouts, against files written by hand and by a second writer, and the refusal of damaged files.
- That the report says what the move did.
- That a link to an input is seen to be that input, and that a crash or a failing disk leaves no half-written list.
- That a move ends, and doesn't panic. Lists of 65,535 stations, the most that a file holds, each take a few seconds at most.
