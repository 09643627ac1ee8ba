# Notes
README.md explains the words used here, and has the rules that this page leaves out.

## Rules that must always hold
1. No two stations share a channel number.
2. A station that was matched always keeps its lowest number, and no new arrival takes it. Unless I chose otherwise, an edition that's still on the air, with its region and name unchanged, keeps my number wherever the lists can tell which it is. It only leaves for that lowest one, for a lower number that had the same region and name, or for one whose name revision 1 stores alike.
3. A station that I locked is still locked, on every signal that carries it, and wherever my choices lead it. That holds when its name differs only in the ways that the rules ignore, short of README.md's "Limits". A choice never unlocks anything.
4. Two favorites that both keep their numbers never change places, and no matched station leaves a list of favorites.
5. Every station that the scan found is in the new list, tuned as the scan found it.
6. My old list, the scan and my choices are never changed, and the new list is never half written.
7. No option or choice of mine is silently dropped. Each is obeyed, or the move is refused and nothing is written.
8. `--arrivals-from` never changes which signals are locked, or which are favorites.

## Names
- The invisible characters are U+0086, U+0087, U+00AD, U+200B to U+200F, U+2060 and U+FEFF. They're dropped first, and then any spaces at either end. A name with nothing else is blank, even if revision 1 cut it down to that, and matches nothing.
- I, i, İ and ı are one letter, however İ is encoded.
- Names are saved exactly as scanned. `show` and the report leave out U+0086 and U+0087, and print any blank name as "(no name)".

## Revision 1's cut
If either list is revision 1, two names are also the same if their first 16 bytes are, or if one may be what revision 1 kept of the other in some spelling. A name that had room for the other's next character in every spelling is a different name, as "Охотник" is from "Охотники". A mark after that character only counts if the two can be written as one. The longer name's last letter may itself have lost accents, if there was no room for one. So "Sky Sports 1 HD" and "Sky Sports 1 HDR" are the same, since both could be what's left of "Sky Sports 1 HDŘ".

Each decision takes its own view of that rule:

| Decision | Which names are the same |
|-|-|
| A match by name, or a reported change of name | Those above, going by the two stations' own names. |
| A doubt, or the spread of a lock | Those above, and two that are each the same as a third. A lock on "Northern Sports 1" goes to "Northern Sports 2", even if that has its own identifiers and was left unlocked. |
| Whether an unlocked edition excuses a signal from a lock | Only those whose whole names or first 16 bytes are the same, even if that costs a lock too many. |
| The choice among duplicates, in the owner's region and again in others | First those that are stored alike and are the same as a whole, then those that are only stored alike, then those that are only the same as a whole, and then as for a doubt. "Stored alike" is for names of 13 bytes or more, and ignores only case: an invisible character or the encoding of an accent counts. Shorter names that are the same as a whole come first too. |

## Matching and numbers
- If identifiers and names disagree, and no choice settles it, the identifiers win, and the report shows the change of name.
- A station that's in doubt leaves the favorites, and its number stays empty.
- At each step of the choice among duplicates, the lowest old number chooses first. Two blank names count as the same there, but only within the owner's region. Between signals of equal quality, the one with the lower number in the scan is chosen. Numbers that are left empty are reported as duplicates that are gone.
- If a station's lowest number ends up empty, it takes the signal that it would have chosen as the station's only number. The number that had that signal is then gone, and no other moves.
- Arrivals and spares both skip every number of the old list, and past 65,535 they fill the gaps from 1. Only if no other is left do they go around again, and take the old numbers that are empty.

## Locks and favorites
- For a lock, signals with the same name and region are duplicates too, since a lock too many costs a PIN and a lock too few doesn't protect a child.
- A lock on any one of a station's old numbers counts for the whole station, even if that number is chosen as `none`.
- The scan's own favorites are replaced by the owner's.
- A move from revision 2 to revision 1 is refused if favorites E to H still have a matched station.

## Choices
- A chosen signal never moves. A station's unchosen numbers share its unchosen signals, and only its one lowest number may take a signal from another.
- `5 = none` leaves 5 out of matching and doubts. It has vanished and leaves the favorites, even if its station is still on another number.
- The names of the numbers and stations that choices settle no longer link two others in a match or a doubt, though they still do for locks and in the choice among duplicates.
- A kept number that was chosen, or that followed a chosen one, is under "Kept, with changes", and a `none` is under "Vanished". Their first note is "by choice", which replaces "matched by name and region".
- `none` is in lower case. A line that isn't UTF-8 is malformed, even in its comment. So is one with a carriage return anywhere but just before a line feed, or at the file's very end. A file with no choices in it is the same as no file.
- A refusal names the first line that's malformed or repeats a number, and failing that the first with a number that its list doesn't have. If a lowest number is left empty, it names the line of the choice that the number followed.

## The command line and the report
- A number, in the choices or after `--arrivals-from`, may have leading zeros but no sign. After `--arrivals-from` it may have no spaces either.
- An option of `move` that's given twice, even with the same value, is a wrong command line. No file is read or written, and the message gives the option's long name. `-o` and `--out` are one option.
- `--out` replaces an existing file, unless that's one of the inputs.
- Each row of "may be", "Arrived", "Kept, with changes" and "Spare duplicates" ends with that signal's number in the scan.
