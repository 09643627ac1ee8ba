# chanmove
Carries a household's channel order, favorites and parental locks from a television's old channel list into a fresh scan. It reads both revisions of the file (FORMAT.md), and writes the new list in the scan's revision.

    stet build
    tmp/main move --old examples/old.chl --scan examples/scan.chl --out tmp/new.chl
    tmp/main show tmp/new.chl

The move prints this report:

    Kept 5 of 7 channels on the same number.

    Vanished:
      5  Silver Screen  region 0  was a favorite

    Not matched confidently:
      was      7  Town News  region 3
      may be  22  Town News  region 4  scan 8

    Arrived:
      21  Bargain Hour  region 0  scan 2

    Kept, with changes:
      2  Harbor Plus           region 0  was named Harbor Two, scan 4
      4  Nature and Discovery  region 0  matched by name and region, scan 6

    Spare duplicates:
      23  Harbor One  region 4  scan 1
      24  After Dark  region 0  locked, scan 7

It exits with 0 once the list is written, even if stations vanished or are in doubt. It exits with 1 for a list that's damaged or doesn't fit the scan's revision, with 2 for a wrong command line, a file that can't be read or choices that are refused, and with 3 if the list or the report couldn't be written. If the report's reader closes the pipe, it exits with 141, and the list has been written.

## Saying where new channels go
New channels follow the old list's highest number, which may be far from where anyone looks. `--arrivals-from N` puts the first on N, the next on N + 1, and so on, in the scan's order. N is from 1 to 65535, and after 65535 comes 1.

    tmp/main move --old examples/old.chl --scan examples/scan.chl --out tmp/new.chl --arrivals-from 10

Now Bargain Hour is on 10, and the Town News that's in doubt is on 11. The spares are on 21 and 22.

- Arrivals skip the numbers of the old list, even one whose station has vanished or is in doubt. So `--arrivals-from 5` would give 6 and 8.
- Spare duplicates stay at the end, after the old list's highest number and the highest arrival, until 65535 is in use.
- It works with `--choices`, and never changes a lock or a favorite.

## Settling matches yourself
If you know better, say so in a file of choices. It's UTF-8 text, with one choice on a line, in any order:

    7 = 8      # my old channel 7 is the scan's channel 8
    5 = none   # my old channel 5 is gone

On the left is a number of the old list. On the right is a number of the scan, as in the report's "scan 8", or as `show` prints it for the scan. Blank lines and anything after `#` are ignored. Lines end in LF or CR LF, and a file whose lines end in a bare CR is refused.

**Choices fit only the scan that they were written for.** Another scan may number its signals differently, and the move can't tell: it would put whatever is now the scan's 8 on your 7.

    tmp/main move --old examples/old.chl --scan examples/scan.chl --out tmp/new.chl --choices examples/choices.txt

That file has `7 = 8` and `1 = 1`, so nothing is in doubt, and the report has:

    Kept, with changes:
      1  Harbor One            region 4  by choice, was region 3, scan 1
      2  Harbor Plus           region 0  was named Harbor Two, scan 4
      4  Nature and Discovery  region 0  matched by name and region, scan 6
      7  Town News             region 4  by choice, was region 3, scan 8

- A choice outranks identifiers, names, regions and quality. A station's numbers that have no choice go to the same station as its lowest number that was given a signal.
- The rest is decided as below, as though those numbers and the stations that they lead to weren't in the lists. So one choice can settle another station too.
- Old numbers that lead to one scanned station count as one station, so choices can split a station or join two.
- A choice never unlocks anything, and a lock also goes wherever your choices lead its station.
- The move is refused, and nothing is written, if a line is malformed, uses a number twice or has one that its list doesn't, or if the choices take all of a station's signals and leave its lowest number empty. The message names the line.

## How it decides
- **Matching.** A station is matched by its network and service identifiers. Failing that, it's matched by its name and region, if those leave just one choice in both lists. If only doubtful stations have its name, the report lists them, and none gets its number.
- **Duplicates.** A station's old numbers choose among its signals in three rounds: the same region, preferring the same name; then the same name in another region; and then any that's left. If either list is revision 1, a name that it stores alike comes first, where even a space before the cut counts. At each step, the best quality wins. The other signals stay in the list as spares.
- **Numbers.** A matched station keeps its lowest number, and its others while it has signals for them. Arrivals follow the old list's highest number in the scan's order, unless `--arrivals-from` says where they start, and spares follow both.
- **Locks.** A lock goes to every signal with the station's identifiers or any of its names, and to their duplicates. The exception is another region's edition that has its own identifiers, and that the owner had left unlocked under the same whole name, or with revision 1 the same first 16 bytes. Even that is locked if a locked station is in doubt, and may have become it.

NOTES.md has the finer rules.

## Limits
- **A locked station can still come back unlocked,** in three ways. Check the locks of the arrivals after a move, above all if the report says "was locked" under "Vanished".
  - **At the cut.** Revision 1 keeps 16 bytes of a name. If the two lists spell it differently, a match may be missed where an invisible character, an İ or an ı moves that cut. So may one where the cut falls in or just before a ligature, a phonetic letter, a letter of polytonic Greek or pointed Hebrew, Arabic marks, or a rare form such as the ohm sign, an old Cyrillic letter or ≠. If such a station also gets new identifiers, it's reported as vanished, and loses its number and its lock. And a new edition in another region arrives unlocked, with no warning, if you left a station unlocked there whose first 16 bytes are alike, as "Cartoon Network" is for "Cartoon Network +1".
  - **Under new identifiers, with another name or spelling.** "After Dark" isn't recognized as "After Dark HD", or with a no-break space or two spaces in it, and nor is "Σινεμά" as "ΣΙΝΕΜΑ".
  - **After a scan that missed it.** It isn't in the list that such a move writes, so the next move takes it for a new station, with no warning.
- With revision 1, a new station can take the place of one whose name begins like its own. If "Cartoon Network" closes as "Cartoon Network +1" arrives in its region, the newcomer gets its number and its place in the favorites, "matched by name and region".
- Editions of one station that revision 1 stores alike but for case, such as "Regional Sport North" and "Regional Sport nord" in one region, may trade numbers. The report doesn't say so.
- Once 65535 is in use, a spare duplicate can land on 1, or on the next number that's free.
- `--out` is only checked at the start, so if it becomes a link to an input during the move, that input is overwritten. It mustn't be standard output either, where the report would damage the list.
- On a FAT stick, a power cut can lose the output file, both the new one and any that it was replacing. The old list and the scan are only read, so the move can be run again.

## What's proved and what's tested
These are proved of every list that the program saves (src/mover.stet has the claims). The proofs start from the lists, the choices and the N that were read. Reading them is only tested, and so is the report.

**Numbers**
- No two stations share a channel number.
- Every frequency and station of the scan is there, with nothing changed but numbers and locks.
- A matched station is on its lowest old number, so no arrival displaces it. It only gives up another of its numbers when it has too few signals for them all. Each number that it keeps has one of its signals, though that may be an edition with another name or region.
- Between two lists of revision 2, if a matched station still has one of its editions, with the same region and name, that edition keeps its number. It only leaves for the station's lowest number, or for a lower one that had the same region and name. This leaves out a number or a signal that you chose, and is only tested for a blank name.
- If either list is revision 1, the same holds with three ranks of name: first one that revision 1 stores alike and that's the same as a whole, then one that's only stored alike, and then one that's only the same as a whole. A number gets the highest rank that's on the air, unless those signals went to numbers for which they rank higher, or as high and the number is lower. For a name of 13 bytes or more, "stored alike" means the same first 16 bytes but for case. That editions keep their numbers under new region codes is only tested.
- No other signal gets a number from the old list, unless all the other numbers are in use.
- With `--arrivals-from N`, arrivals count up from N in the scan's order, and skip only the old list's numbers. With or without it, every spare is above the old list's numbers and the arrivals, unless 65,535 is in either the old list or the new one. Telling an arrival from a spare is only tested.

**Matching**
- Every choice is obeyed. The very signal that was chosen for a number is on it, and a `none` has vanished. A station's numbers that have no choice go to the same station as its lowest that was given a signal.
- Of the stations that the choices leave, one whose identifiers are still in the scan is matched by them. An old station whose identifiers are gone is matched with one whose identifiers are new just if they share a name and region, and neither has another such candidate.
- A channel that's still unmatched, and has no choice, is in doubt just if an unmatched station of the scan has its name.

**Locks**
- A locked station's lock is on every signal with its identifiers, or with a name and region that it had on any of its numbers. It's also on every signal of a station that it was matched with or that a choice leads it to, and on every signal that it may be if it's in doubt.
- It's on every signal with one of its names in another region too, unless you had left a station with that signal's name unlocked there. Names count here if they're alike as a whole or, with revision 1, in their first 16 bytes.
- No locked signal has an unlocked duplicate, and no lock in the scan is lifted.
- Whatever would be locked without choices is locked with them.
- Without choices, the locks are exactly those that "How it decides" gives, the scan's own, and their duplicates. Choices add only the stations that a locked one now leads to or may be, and their duplicates.

**Favorites**
- Each list of favorites has exactly the channels that its members were matched with, once each. Two that both keep their numbers never change places.
- A favorite whose number is gone gives its place to its station's lowest number, unless the list already had that number. If several do, the earliest place wins.
- `--arrivals-from` never changes which signals are favorites, or their order, or which are locked.

**Which names are the same is only partly proved.** Each name is first reduced to a standard spelling, and that step is only tested. It's proved that a blank name is never the same as another, and that other names with one standard spelling are the same. Between two lists of revision 2, no others are.

If either list is revision 1, it's proved that names are also the same if their first 16 bytes have one standard spelling, but not that any two names stay apart. So there the proofs don't rule out a wrong match by name, or a needless doubt or lock.

It's also proved that two lists which were read are only refused if the scan's revision lacks a list of favorites that's in use, or if a choice has a number that its list doesn't, or leaves a lowest number empty. And a move reads the files that `--old`, `--scan` and `--choices` name, and saves only to `--out`, after the system has said that this is none of them (src/main.stet).

That the saved bytes read back as the list is checked on every run, before they're saved.

These are only tested:
- Reading the command line, in which no option may be given twice, and the file of choices, and which line a refusal names.
- That case, spaces at either end and the encoding of accents make no difference, wherever revision 1's cut falls, and that other names stay apart. The tests write out each spelling by hand, and "Limits" names the known exceptions.
- That invisible characters and the ways to write an i make no difference, short of those limits. So it's only tested that such a station keeps its lock under new identifiers.
- That a match by name rests on the two stations' own names, and not on a third that the cut makes the same as both.
- Which duplicate gets a number, apart from your own choices and an edition that's unchanged, and just which free number goes to each spare, to an arrival without `--arrivals-from`, or to either once only old numbers are left. Generated lists, with and without choices and `--arrivals-from`, are compared with a plain model.
- The two file layouts, against files written by hand and by a second writer, and the refusal of damaged files.
- That the report says what the move did.
- That a link to an input is seen to be that input, and that a crash or a failing disk leaves no half-written list.
- That a move ends, and doesn't panic. Lists of 65,535 stations, the most that a file holds, each take a few seconds at most, or up to three times as long with choices.
