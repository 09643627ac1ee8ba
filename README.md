# chanmove
Carries a household's channel order, favorites and parental locks from a television's old channel list into a fresh scan. It reads both revisions of the file (FORMAT.md), and writes the new list in the scan's revision.

    stet build
    tmp/main move --old examples/old.chl --scan examples/scan.chl --out tmp/new.chl
    tmp/main show tmp/new.chl

The move prints this report:

    Kept 5 of 7 channels on the same number.

    Vanished:
      5  Silver Screen  region 0  was a favorite

    Not matched confidently:
      was      7  Town News  region 3
      may be  22  Town News  region 4

    Arrived:
      21  Bargain Hour  region 0

    Kept, with changes:
      2  Harbor Plus           region 0  was named Harbor Two
      4  Nature and Discovery  region 0  matched by name and region

    Spare duplicates:
      23  Harbor One  region 4
      24  After Dark  region 0  locked

It exits with 0 once the list is written, even if stations vanished or are in doubt. It exits with 1 for a list that's damaged or doesn't fit the scan's revision, with 2 for a wrong command line or a file that can't be read, and with 3 if the list or the report couldn't be written.

## How it decides
- **Matching.** A station is matched by its network and service identifiers. Failing that, it's matched by its name and region, if those leave just one choice in both lists. If only doubtful stations have its name, the report lists them, and none gets its number.
- **Duplicates.** Among a station's signals, the owner's region comes first, then the same name within that region, and then the best quality. The other signals stay in the list as spares.
- **Numbers.** A matched station keeps its number. Arrivals follow the old list's highest number in the scan's order, and spares follow them.
- **Locks.** A lock goes to every signal with the station's identifiers or its name, and to their duplicates. The exception is another region's edition that has its own identifiers, and that the owner had left unlocked. Even that is locked if a locked station is in doubt, and may have become it.

NOTES.md has the finer rules.

## What's proved and what's tested
These are proved of every list that the program saves (src/mover.stet has the claims):
- No two stations share a channel number.
- Each old channel that was matched with a signal has that signal on its number, so no arrival displaces it.
- A locked station's lock is on the signal that it was matched with, and on every signal with the same identifiers, or the same name and region. No locked signal has an unlocked duplicate, and no lock in the scan is lifted.
- Each list of favorites has exactly its matched stations, once each and in their old order.
- Every frequency and station of the scan is there, with nothing changed but numbers and locks.

That the saved bytes read back as that list is checked on every run, before they're saved.

These are only tested:
- Which stations match, which duplicate is chosen, which numbers arrivals get, and that nothing is locked without cause. Generated lists are compared with a plain model.
- Which spellings count as the same name, for matching and for locks.
- The two file layouts, against files written by hand and by a second writer, and the refusal of damaged files.
- The report, that neither input is overwritten, and that a crash or a failing disk leaves no half-written list.
- Lists of 65,535 stations, the most that a file holds. Each takes under two seconds.
