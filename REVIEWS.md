# Reviews

## 2027-01-09, of 3b16a6c
Three bugs, all in how names are compared at revision 1's cut. None was found between two lists of revision 2.

### What was tried
- 24,000 random moves with short names, both revisions, choices and `--arrivals-from`, against a model written for this review. Lists, exit codes and the reports' words all agreed.
- Nearly every character with more than one spelling, at each byte around the cut, and 90,000 respelled names in several scripts. Then some names that should stay apart.
- 6,000 altered files with valid checksums, and a file of each revision cut short at every byte. Each was refused or carried over whole, with no panic.
- Odd values of N, empty lists, control characters in names, links and other paths to an input, pipes, and a report that can't be written.
- Lists of 65,535 stations. Ordinary names took under 2 s. Names of 255 bytes that are nearly all accents took 9 s, or 17 s with a choice.

### Bugs
Regions are 0 unless given. The lists were written with test/lists.py.

**1. Two different Cyrillic names count as one, which gives away a number or drops a lock.** Both lists are revision 1. "Охотник" has 14 bytes and "Охотники" has 16, so both are stored whole.

NOTES.md makes names the same only if their first 16 bytes are, or if one may be what revision 1 kept of the other. Neither is so here. The shorter name had room for "и", which takes two bytes in either case, even as й. So each move should go as it does in revision 2, where the program gives the right answer.

| Old list | Scan | Right answer | What it did |
|-|-|-|-|
| "Охотники" (region 1) locked on 5, and "Охотник" (region 2) on 6 | The same two, and "Охотники" (region 2) with new identifiers | The new edition arrives locked | It arrives on 7 **unlocked**, with no warning |
| "Охотник" on 5, a favorite | "Охотники", with new identifiers | 5 has vanished, and "Охотники" arrives on 6 | "Охотники" takes 5 and the favorite, "matched by name and region", with no change of name reported |
| "Охотник" on 5 and "Охотники" on 6, both favorites | The same names, with new identifiers | Both are kept | Both are in doubt, and lose their numbers and favorites |
| "Охотник" on 5, and "Охотники" locked on 6 | The same two | Only 6 is locked | 5 is "now locked" too |

"Планета" and "Планетарий" count as one name too.

**2. A name of 13 bytes is taken for a longer one whose next character would have fitted.** Old, in revision 1: "ช่อง7" on 7, a favorite. Scan, in revision 2: "ช่อง7กีฬา", with new identifiers.

Revision 1 keeps "ช่อง7ก" of the longer name, so by the same rule these are different names. 7 should have vanished, and the other should arrive on 8, as it does if the scan is revision 1. The program gave it 7 and the favorite, "matched by name and region", with no change of name reported. It does the same with "Zee खबर" and "Zee खबरें", and with "Kids Cartoons" and that name followed by U+2764 U+FE0F.

**3. A station loses its lock where the cut falls between two Arabic marks.** Old, in revision 1: "السعودي" followed by U+0651 U+064E U+0629, locked on 8, and a favorite. The file keeps it up to the U+0651. Scan, in revision 2: the same name in NFC, which has U+064E before U+0651, with new identifiers.

It should stay locked on 8, as it does if the old list is revision 2. NOTES.md's rule 3 keeps a lock however accents are encoded, short of README.md's "Limits", which don't name Arabic. The program reported 8 as vanished, and the station arrived on 9 **unlocked**.

A few rare characters outside "Limits" fail in the same way. "Midnight Radio" followed by U+2126 (the ohm sign) in revision 1 loses its lock to the same name with U+03A9. Matches are also missed at the cut for U+212A, U+212B, U+017F, U+1C80 to U+1C87, and ≠, ≮ and ≯.

### For the owner to decide
Each of these was seen, and could hurt a user, but the rules allow it or are silent.

- **Should the cut ever take a lock away?** Bug 1's first row also happens with "Sky Sports 1 HDR" and "Sky Sports 1 HD", which NOTES.md does count as the same. The unlocked "HD" passes for an edition of "HDR" that the owner had left unlocked, so the new "HDR" arrives unlocked. In revision 2 it's locked.
- **Should an option that's given twice be refused?** With `--choices a --choices b`, the choices in `a` are ignored without a word. With `--out a` as well, `a` is overwritten, and the exit code is 0.
- **Should a bare carriage return in the choices be refused?** `# mine<CR>7 = 8<CR>` is read as one comment, so the move succeeds and ignores the choice.
- **Should `--out /dev/stdout` be refused?** The report is written after the list, so `--out /dev/stdout > new.chl` exits with 0 and leaves a list that `show` calls damaged.
- **May a spare be on channel 1?** In the ticket's case 4, `--arrivals-from 65535` gives Shop 65535. With a second signal of "One" in place of Quiz, that spare goes on 1. NOTES.md says so, but the ticket and README.md say that spares stay at the end.
- **Should an edition keep its number when it gets identifiers of its own?** "One North" on 5 and "One South" on 6 shared identifiers, and only South's change. South arrives on 7, the report says that 6 is "still on 5", and a favorite on 6 now leads to North. The identifiers win, though NOTES.md's rule 2 reads as if South would stay.
- **Are the known ways to lose a lock acceptable?** In each, the station arrives unlocked, and the report says "was locked" under "Vanished":
  - Its identifiers and its name both change, as from "After Dark" to "After Dark HD".
  - Its identifiers change, and it meets README.md's limit on the cut. Ordinary Turkish does: "Gece Filmleri Kırmızı" in revision 1, and then "GECE FILMLERI KIRMIZI".
  - It's missing from one scan and back in the next. The second report has no warning.
