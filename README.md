# chanmove
When a television scans for channels again, or is replaced, its owner loses the channel order, favorites and parental locks that they had set up. chanmove puts them back. It takes the old channel list and the list from the fresh scan, works out which stations are the same, writes a new list, and reports what changed.

It reads both revisions of the file (FORMAT.md), and writes the new list in the scan's revision.

## Moving a list
Run these commands in this folder. They build the program, move the sample list, and print the new one.

    stet build
    tmp/main move --old examples/old.chl --scan examples/scan.chl --out tmp/new.chl
    tmp/main show tmp/new.chl

The move prints this report:

    Kept 5 of 7 channels on the same number.

    Vanished:
      5  Silver Screen  region 0  was a favorite

    Not matched confidently:
      was      7  Town News  region 3
      may be  22  Town News  region 4  scan 8

    Arrived:
      21  Bargain Hour  region 0  scan 2

    Kept, with changes:
      2  Harbor Plus           region 0  was named Harbor Two, scan 4
      4  Nature and Discovery  region 0  matched by name and region, scan 6

    Spare duplicates:
      23  Harbor One  region 4  scan 1
      24  After Dark  region 0  locked, scan 7

Each row starts with a channel number. "scan 8" is the number that the scan gave that signal.

The program exits with 0 once the list is written, even if stations vanished or are in doubt. It exits with 1 for a list that's damaged or doesn't fit the scan's revision, with 2 for a wrong command line, a file that can't be read or choices that are refused, and with 3 if the list or the report couldn't be written. If the report's reader closes the pipe, it exits with 141, and the list has been written.

## Words used here
- A **signal** is one row of a channel list: something to watch, on one frequency. It has a channel number, a name, a region, a quality of reception, and two **identifiers** from the broadcaster, for its network and its service.
- A **station** is all the signals that have the same identifiers. They're **duplicates** of each other. The sample scan finds Harbor One twice, and an old list can have a station on several numbers too.
- An **edition** is a version of a station with its own region or name, such as Harbor One in region 3 and in region 4. Some editions share their identifiers, and some have their own.
- An **arrival** is the best signal of a station that the old list doesn't seem to have had.
- A **spare** is any other signal that gets none of the old numbers. It stays in the list, at the end.
- An old station is **in doubt** if it couldn't be matched, but an unmatched station of the scan has its name.
- **The cut** is where revision 1 ends a name, since it keeps only 16 bytes. It stores "Nature and Discovery" as "Nature and Disco". Wherever this page says "with revision 1", it means that either list has that revision.

## Saying where new channels go
New channels follow the old list's highest number, which may be far from where anyone looks. `--arrivals-from N` puts the first on N, the next on N + 1, and so on, in the scan's order. N is from 1 to 65535, and after 65535 comes 1.

    tmp/main move --old examples/old.chl --scan examples/scan.chl --out tmp/new.chl --arrivals-from 10

Now Bargain Hour is on 10, and the Town News that's in doubt is on 11. The spares are on 21 and 22.

- Arrivals skip the numbers of the old list, even one whose station has vanished or is in doubt. So `--arrivals-from 5` would give 6 and 8.
- Spare duplicates stay at the end, after the old list's highest number and the highest arrival, until 65535 is in use.
- It works with `--choices`, and never changes a lock or a favorite.

## Settling matches yourself
If you know better, say so in a file of choices. It's UTF-8 text, with one choice on a line, in any order:

    7 = 8      # my old channel 7 is the scan's channel 8
    5 = none   # my old channel 5 is gone

On the left is a number of the old list. On the right is a number of the scan, as in the report's "scan 8", or as `show` prints it for the scan. Blank lines and anything after `#` are ignored. Lines end in LF or CR LF, and a file whose lines end in a bare CR is refused.

**Choices fit only the scan that they were written for.** Another scan may number its signals differently, and the move can't tell: it would put whatever is now the scan's 8 on your 7.

    tmp/main move --old examples/old.chl --scan examples/scan.chl --out tmp/new.chl --choices examples/choices.txt

That file has `7 = 8` and `1 = 1`, so nothing is in doubt, and the report has:

    Kept, with changes:
      1  Harbor One            region 4  by choice, was region 3, scan 1
      2  Harbor Plus           region 0  was named Harbor Two, scan 4
      4  Nature and Discovery  region 0  matched by name and region, scan 6
      7  Town News             region 4  by choice, was region 3, scan 8

- A choice outranks identifiers, names, regions and quality. A station's numbers that have no choice go to the same station as its lowest number that was given a signal.
- The rest is decided as below, as though those numbers and the stations that they lead to weren't in the lists. So one choice can settle another station too.
- Old numbers that lead to one scanned station count as one station, so choices can split a station or join two.
- A choice never unlocks anything, and a lock also goes wherever your choices lead its station.
- The move is refused, and nothing is written, if a line is malformed, uses a number twice or has one that its list doesn't, or if the choices take all of a station's signals and leave its lowest number empty. The message names the line.

## How it decides
- **Names.** Case, spaces at either end, invisible characters and the encoding of accents make no difference to a name. With revision 1, two names also count as the same if the cut may hide that they are.
- **Matching.** A station is matched by its identifiers. Failing that, it's matched by its name and region, if those leave just one candidate in each list. If it's in doubt, the report lists the candidates, and none gets its number.
- **Duplicates.** A station's old numbers choose among its signals in three rounds. They look first in the same region, preferring the same name, then for the same name in another region, and then take any that's left. Among signals that fit equally well, the best quality wins. The signals that no number takes are spares.
- **Editions at the cut.** With revision 1, a number prefers a name that revision 1 would store just as it stores the old one, apart from case. Here even a space counts, so "Cartoon Network +1", which is stored with a space at its end, doesn't trade numbers with "Cartoon Network". After that, it prefers a name that's the same as a whole.
- **Numbers.** A matched station keeps its lowest number, and its others while it has signals for them. Arrivals follow the old list's highest number in the scan's order, unless `--arrivals-from` says where they start, and spares follow both.
- **Locks.** A lock goes to every signal with the station's identifiers or any of the names that it had, and to their duplicates. There's one exception. Another region's edition stays unlocked if it has its own identifiers, and you had left it unlocked under the same whole name, or with revision 1 the same first 16 bytes. Even that edition is locked if a locked station is in doubt, and may have become it.

NOTES.md has the finer rules.

## Limits
- **A locked station can still come back unlocked,** in three ways. Check the locks of the arrivals after a move, above all if the report says "was locked" under "Vanished".
  - **At the cut.** If the two lists spell a long name differently, revision 1 may cut it at another letter. The match may then be missed if an invisible character, an İ or an ı moved the cut. It may also be missed if the cut falls in or just before a ligature, a phonetic letter, a letter of polytonic Greek or pointed Hebrew, Arabic marks, or a rare form such as the ohm sign, an old Cyrillic letter or ≠. If such a station also gets new identifiers, it's reported as vanished, and loses its number and its lock.

    The cut can also hide that an edition is new. Say that "Cartoon Network +1" is locked in one region, and you left "Cartoon Network" unlocked in another. Their first 16 bytes read the same, so a new "Cartoon Network +1" in that second region arrives unlocked, with no warning.
  - **Under new identifiers, with another name or spelling.** "After Dark" isn't recognized as "After Dark HD", or with a no-break space or two spaces in it, and nor is "Σινεμά" as "ΣΙΝΕΜΑ".
  - **After a scan that missed it.** It isn't in the list that such a move writes, so the next move takes it for a new station, with no warning.
- With revision 1, a new station can take the place of one whose name begins like its own. If "Cartoon Network" closes as "Cartoon Network +1" arrives in its region, the newcomer gets its number and its place in the favorites. The report says "matched by name and region", and doesn't mention a change of name.
- With revision 1, editions of one station whose first 16 bytes are the same apart from case, such as "Regional Sport North" and "Regional Sport nord" in one region, may trade numbers. The report counts both as kept, and doesn't mention the trade.
- Once 65535 is in use, a spare duplicate can land on 1, or on the next number that's free.
- `--out` is only checked at the start, so if it becomes a link to an input during the move, that input is overwritten. It mustn't be standard output either, where the report would damage the list.
- On a FAT stick, a power cut can lose the output file, both the new one and any that it was replacing. The old list and the scan are only read, so the move can be run again.

## What's proved and what's tested
A rule that's proved holds for every possible input. A rule that's only tested holds for the cases that were tried. The proofs start from the lists, choices and options once they've been read, and end with the list that's saved. Their claims are in src/mover.stet and src/main.stet.

### Proved
**Numbers**
- No two signals share a channel number.
- Every frequency and signal of the scan is in the new list, and only its number and its lock can change.
- A matched station is on its lowest old number. It keeps its other numbers unless it has too few signals, though a number may get another of its editions.
- If a matched station still has an edition with the region and name that a number had, the number gets it. That edition can only go instead to the station's lowest number, or to a lower one that had it too. This leaves out blank names, and the numbers and signals that you chose.
- With revision 1, the cut may hide which edition a number had, so less is proved. The number may get another edition whose name fits as well or better, in the order that "Editions at the cut" gives. Its own edition may go to a number that it fits better, or to a lower one that it fits as well.
- No other signal gets an old number, unless all the other numbers are in use.
- With `--arrivals-from N`, arrivals count up from N in the scan's order, and skip only the old numbers.
- Spares come after the old numbers and the arrivals, unless either the old list or the new one uses 65535.

**Matching**
- Every choice is obeyed: the very signal that you chose for a number is on it, and a `none` has vanished. A station's other numbers follow its lowest number that was given a signal.
- The remaining stations are matched by their identifiers, or else by a name and region that leave just one candidate in each list, and in no other way. One that's still unmatched is in doubt just if an unmatched station of the scan has its name.
- Once its files have been read, a move is only refused if the scan's revision lacks a list of favorites that's in use, or if a choice has a number that its list doesn't, or leaves a lowest number empty.

**Locks**
- Without choices, the locks are exactly those that "How it decides" gives, the scan's own, and their duplicates.
- So a locked station is locked under its identifiers, under each name and region that it had, on the station that it was matched with, and on every station that it may be if it's in doubt. It's locked under those names in other regions too, unless you had left that name unlocked there.
- No locked signal has an unlocked duplicate.
- Choices never unlock anything. They only add locks on the stations that a locked one now leads to or may be, and on their duplicates.

**Favorites**
- Each list of favorites has exactly the channels that its members were matched with, once each. Two that both keep their numbers never change places.
- If a favorite's number is gone, its station's lowest number takes its place, unless the list already has that number. If that happens to several, the earliest place wins.
- `--arrivals-from` never changes the favorites, their order, or which signals are locked.

**Files**
- A move reads the files that you name, and saves only to `--out`, after the system has said that this is none of them.

### Partly proved
The rules above depend on which names are the same. Each name is first reduced to a standard spelling, and that step is only tested. It's proved that a blank name matches nothing, and that other names match if their standard spellings do. Between two lists of revision 2, no others match.

With revision 1, it's proved that names also match if their first 16 bytes have one standard spelling. But it isn't proved that any two names stay apart, so the proofs don't rule out a wrong match by name, or a needless doubt or lock.

### Checked on every run
Before the new list is saved, the program checks that its bytes read back as that list.

### Only tested
- The command line and the file of choices are read correctly, no option may be given twice, and a refusal names the right line.
- Files of both revisions are read and written as FORMAT.md says, and damaged ones are refused.
- The report says what the move did.
- The differences under "Names" are ignored wherever the cut falls, as are the ways to write an i, and other names stay apart. So it's only tested that a respelled station keeps its lock under new identifiers. "Limits" has the known exceptions.
- A match by name rests on the two stations' own names, and not on a third that resembles both.
- The right duplicate gets each number in the cases that aren't proved above, as when region codes change. Arrivals are told from spares, and each gets the right free number. These tests compare generated moves with a plain model.
- A link to an input is recognized as that input, and a crash or a failing disk leaves no half-written list.
- A move ends, and doesn't crash. Lists of 65,535 signals, the most that a file holds, take a few seconds at most, or up to three times as long with choices.
