# Reviews

## 2027-01-09, of 3b16a6c
Three bugs, all in how names are compared at revision 1's cut. None was found between two lists of revision 2.

### What was tried
- 24,000 random moves with short names, both revisions, choices and `--arrivals-from`, against a model written for this review. Lists, exit codes and the reports' words all agreed.
- Nearly every character with more than one spelling, at each byte around the cut, and 90,000 respelled names in several scripts. Then some names that should stay apart.
- 6,000 altered files with valid checksums, and a file of each revision cut short at every byte. Each was refused or carried over whole, with no panic.
- Odd values of N, empty lists, control characters in names, links and other paths to an input, pipes, and a report that can't be written.
- Lists of 65,535 stations. Ordinary names took under 2 s. Names of 255 bytes that are nearly all accents took 9 s, or 17 s with a choice.

### Bugs
Regions are 0 unless given. The lists were written with test/lists.py.

**1. Two different Cyrillic names count as one, which gives away a number or drops a lock.** Both lists are revision 1. "Охотник" has 14 bytes and "Охотники" has 16, so both are stored whole.

NOTES.md makes names the same only if their first 16 bytes are, or if one may be what revision 1 kept of the other. Neither is so here. The shorter name had room for "и", which takes two bytes in either case, even as й. So each move should go as it does in revision 2, where the program gives the right answer.

| Old list | Scan | Right answer | What it did |
|-|-|-|-|
| "Охотники" (region 1) locked on 5, and "Охотник" (region 2) on 6 | The same two, and "Охотники" (region 2) with new identifiers | The new edition arrives locked | It arrives on 7 **unlocked**, with no warning |
| "Охотник" on 5, a favorite | "Охотники", with new identifiers | 5 has vanished, and "Охотники" arrives on 6 | "Охотники" takes 5 and the favorite, "matched by name and region", with no change of name reported |
| "Охотник" on 5 and "Охотники" on 6, both favorites | The same names, with new identifiers | Both are kept | Both are in doubt, and lose their numbers and favorites |
| "Охотник" on 5, and "Охотники" locked on 6 | The same two | Only 6 is locked | 5 is "now locked" too |

"Планета" and "Планетарий" count as one name too.

**2. A name of 13 bytes is taken for a longer one whose next character would have fitted.** Old, in revision 1: "ช่อง7" on 7, a favorite. Scan, in revision 2: "ช่อง7กีฬา", with new identifiers.

Revision 1 keeps "ช่อง7ก" of the longer name, so by the same rule these are different names. 7 should have vanished, and the other should arrive on 8, as it does if the scan is revision 1. The program gave it 7 and the favorite, "matched by name and region", with no change of name reported. It does the same with "Zee खबर" and "Zee खबरें", and with "Kids Cartoons" and that name followed by U+2764 U+FE0F.

**3. A station loses its lock where the cut falls between two Arabic marks.** Old, in revision 1: "السعودي" followed by U+0651 U+064E U+0629, locked on 8, and a favorite. The file keeps it up to the U+0651. Scan, in revision 2: the same name in NFC, which has U+064E before U+0651, with new identifiers.

It should stay locked on 8, as it does if the old list is revision 2. NOTES.md's rule 3 keeps a lock however accents are encoded, short of README.md's "Limits", which don't name Arabic. The program reported 8 as vanished, and the station arrived on 9 **unlocked**.

A few rare characters outside "Limits" fail in the same way. "Midnight Radio" followed by U+2126 (the ohm sign) in revision 1 loses its lock to the same name with U+03A9. Matches are also missed at the cut for U+212A, U+212B, U+017F, U+1C80 to U+1C87, and ≠, ≮ and ≯.

### For the owner to decide
Each of these was seen, and could hurt a user, but the rules allow it or are silent.

- **Should the cut ever take a lock away?** Bug 1's first row also happens with "Sky Sports 1 HDR" and "Sky Sports 1 HD", which NOTES.md does count as the same. The unlocked "HD" passes for an edition of "HDR" that the owner had left unlocked, so the new "HDR" arrives unlocked. In revision 2 it's locked.
- **Should an option that's given twice be refused?** With `--choices a --choices b`, the choices in `a` are ignored without a word. With `--out a` as well, `a` is overwritten, and the exit code is 0.
- **Should a bare carriage return in the choices be refused?** `# mine<CR>7 = 8<CR>` is read as one comment, so the move succeeds and ignores the choice.
- **Should `--out /dev/stdout` be refused?** The report is written after the list, so `--out /dev/stdout > new.chl` exits with 0 and leaves a list that `show` calls damaged.
- **May a spare be on channel 1?** In the ticket's case 4, `--arrivals-from 65535` gives Shop 65535. With a second signal of "One" in place of Quiz, that spare goes on 1. NOTES.md says so, but the ticket and README.md say that spares stay at the end.
- **Should an edition keep its number when it gets identifiers of its own?** "One North" on 5 and "One South" on 6 shared identifiers, and only South's change. South arrives on 7, the report says that 6 is "still on 5", and a favorite on 6 now leads to North. The identifiers win, though NOTES.md's rule 2 reads as if South would stay.
- **Are the known ways to lose a lock acceptable?** In each, the station arrives unlocked, and the report says "was locked" under "Vanished":
  - Its identifiers and its name both change, as from "After Dark" to "After Dark HD".
  - Its identifiers change, and it meets README.md's limit on the cut. Ordinary Turkish does: "Gece Filmleri Kırmızı" in revision 1, and then "GECE FILMLERI KIRMIZI".
  - It's missing from one scan and back in the next. The second report has no warning.

## 2027-01-09, of 87298e8
A second look at the same code. Two more bugs, in which an upgrade from revision 1 swaps two editions of a station though nothing changed on the air. Neither loses a lock. Again, none was found between two lists of revision 2.

### What was tried
- 15,000 random cases with long names in several scripts, in both revisions. Each was moved to a scan with nothing changed, which found the bugs. Then it was moved to a changed scan: once, twice over, with the records shuffled, with one more lock, and with an unrelated station in both lists. Order never mattered, and no lock was lost. The unrelated station moved a number six times, each time with a list of revision 1.
- Files: names that are long, aren't UTF-8 or have a line break, `..` through a link, dangling links, closed standard streams, one pipe as two inputs, a list joined to itself, a report as the choices, and `--out` changed during the move.
- A limit on file size, and 60 runs that were sent SIGINT, SIGTERM or SIGKILL at different times. The output was always the earlier file or the whole new one, with nothing left beside it.
- Six more shapes of 65,535 stations, such as a region for each, or one cut name for all. Long Korean names with a choice took 5 s and 225 MB, and the others under 1 s.

### Bugs
In both, the old list is revision 1 and the scan is revision 2. Each has the same two signals, with one pair of identifiers and region 0. Channel 5 is a favorite.

Each edition should stay on its number, as it does if both lists are revision 2. NOTES.md's rule 2 never lets an unchanged edition leave for a higher number, and the cut leaves enough of these names to tell which was which. NOTES.md's finer rules on names do lead to what the program did, so they conflict with rule 2 here.

**1. Two editions trade numbers, and the report says that nothing changed.** "Cartoon Network +1" is on 5, and "Cartoon Network" is on 6. Revision 1 keeps "Cartoon Network " of the first, with the space, and the second whole.

The program put "Cartoon Network" on 5 and "Cartoon Network +1" on 6, whichever signal was stronger, so the favorite leads to the other edition. The whole report is "Kept 2 of 2 channels on the same number."

They also trade places between two lists of revision 1 if "Cartoon Network" is the stronger, and from revision 2 to revision 1 if it's the weaker.

**2. Two editions trade numbers, and are reported as renamed.** "Regional Sport North" (quality 50) is on 5, and "Regional Sport Österreich" (quality 90) is on 6. Revision 1 keeps "Regional Sport N" and "Regional Sport ".

The program put Österreich on 5, with the favorite, and North on 6. Its own report takes the names to be different, with "was named Regional Sport N" for 5. It does the same from revision 2 to revision 1.

An unrelated station can set this off. "Regional Sport North" on 5 and a stronger "Regional Sport South" on 6 stay where they are. Add "Regional Sport Österreich" to both lists, with its own identifiers and in region 3, and North and South trade places.

### For the owner to decide
Each of these was seen, and could hurt a user, but the rules allow it or are silent.

- **Should a renamed station's lock go to other regions under its new name?** "After Dark" (region 1) is locked, keeps its identifiers and becomes "Night Owl". A new "Night Owl" (region 2) with its own identifiers arrives unlocked, though a new "After Dark" there would be locked. README.md says that a lock goes to "any of its names".
- **Should more spellings count as one name?** Under new identifiers, a locked "Σινεμά" arrives unlocked as "ΣΙΝΕΜΑ", which is how Greek is written in capitals. So does "After Dark" with a no-break space or two spaces in the middle, with U+061C, or with the emphasis marks as U+E086 and U+E087. The report says "was locked" under "Vanished".
- **Should choosing a spare take the station off its own number?** In README.md's example, `5 = 1` puts Harbor One's spare on the empty 5. Channel 1 is then "Vanished", with no reason given, and leaves the favorites, while its own signal becomes a spare on 23.
- **May a spare be on channel 1?** The first review asked this, and it does more harm at the next move, when 1 has become the station's lowest number. With "One" on 5 and its weak spare on 1, the same scan gives 1 the strong signal and 5 the weak one, and reports no change. A scan with just one signal takes "One" and its favorite from 5 to 1.
- **Does it matter that `--out` is only checked at the start?** With the scan coming through a slow pipe, `--out` was made a link to the old list during the wait. The old list was overwritten, and the move reported success. That's against rule 6, but is hard to do by accident.
