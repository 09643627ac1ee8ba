# Notes

## Rules that must always hold
1. No two stations share a channel number.
2. A station that was matched always keeps its lowest number, and no new arrival takes it. Unless I chose otherwise, an edition that's still on the air, with its region and name unchanged, keeps my number wherever the lists can tell which it is. It only leaves for that lowest one, for a lower number that had the same region and name, or for one whose name revision 1 stores alike. Old numbers that lead to one scanned station count as one station, so choices can split a station or join two.
3. A station that I locked is still locked, on every signal that carries it. That holds when its name differs only in the ways that the rules below ignore, short of README.md's "Limits".
4. Two favorites that both keep their numbers never change places, and no matched station leaves a list of favorites.
5. Every station that the scan found is in the new list, tuned as the scan found it.
6. My old list, the scan and my choices are never changed, and the new list is never half written.
7. Every choice is obeyed, or the move is refused and nothing is written.
8. A choice never unlocks anything, and a station that I locked is locked wherever my choices lead it.
9. With no choices, or a file that has none, the new list is the one that the other rules give.
10. `--arrivals-from` never changes which signals are locked, or which are favorites.
11. No option or choice of mine is silently dropped.

## Other rules
- For choosing a signal, a duplicate is one with the same identifiers. For a lock, it's also one with the same name and region, since a lock too many costs a PIN and a lock too few doesn't protect a child.
- If identifiers and names disagree, and no choice settles it, the identifiers win, and the report shows the change of name. If the station was locked, both its identifiers and its name are locked.
- A doubt is never guessed. The station's number stays empty and it leaves the favorites, but its lock goes to every candidate, even in a region whose edition the owner had left unlocked.
- Wherever names are compared, U+0086, U+0087, U+00AD, U+200B to U+200F, U+2060 and U+FEFF are ignored, and then any spaces at either end. A name with nothing else is blank, even if revision 1 cut it down to that, and matches nothing.
- Case and the encoding of accents make no difference either, and I, i, İ and ı are one letter, however İ is encoded. Names are saved exactly as scanned.
- `show` and the report leave out U+0086 and U+0087, and print any blank name as "(no name)".
- If either list is revision 1, names are also the same if their first 16 bytes are, or if one may be what revision 1 kept of the other in some spelling. For locks, doubts and the choice among duplicates, names that are the same as a third are the same as each other. So long names that begin alike can be in doubt, and can share a lock. A match by name, or a reported change of name, rests on the two stations' own names.
- Names that the cut may hide count as the same. In revision 1, "Sky Sports 1 HD" and "Sky Sports 1 HDR" could both be what's left of "Sky Sports 1 HDŘ". So they're in doubt if both get new identifiers, and if one closes as the other arrives, the arrival gets its number and favorites.
- A name that had room for the other's next character, in any spelling, is a different name, as "Охотник" is from "Охотники". A mark after that character only counts if the two can be written as one. The longer name's last letter may itself have lost accents, if revision 1 left no room for one.
- Names that the cut may hide share a lock even where their identifiers differ. If "Northern Sports 1" was locked in revision 1, "Northern Sports 2" is locked too, even if the owner had left it unlocked.
- An edition that the owner left unlocked only excuses a signal from a lock if their whole names are alike, or, where either list is revision 1, their first 16 bytes. It isn't enough that one may have been cut from the other, or that a third name links them, even if that costs a lock too many.
- No further guess is made about the cut for the sake of an invisible character, an İ, an ı, the order of Arabic marks, or a rare form of a letter, such as the ohm sign.
- If either list is revision 1, the choice among duplicates goes first by what revision 1 keeps of their names, in the owner's region and again in others. For names of 13 bytes or more, which may have been cut, only case is ignored there: a space, an invisible character or the encoding of an accent tells two editions apart.
- Among duplicates that revision 1 stores alike, and then among the rest, one with the very same name comes before one whose name is only the same because of the cut. Two blank names count as the same there, but only within the owner's region. Between duplicates that are otherwise equal, the one with the lower number in the scan is chosen.
- A station's signals are shared among all of its old numbers, in the steps that README.md gives. At each step the lowest number chooses first. Numbers that are left empty are reported as duplicates that are gone.
- If a station's lowest number ends up empty, it takes the signal that it would have chosen as the station's only number. The number that had that signal is then gone, and no other moves.
- A favorite whose number is kept holds its own place. One whose number is gone moves to its station's lowest number if that list didn't already have that number, and is otherwise dropped. If several move to one number, the earliest place wins.
- A lock on any one of a station's old numbers counts for the whole station, under each name and region that it had.
- The scan's own favorites are replaced by the owner's. Its own locks stay, and go to their duplicates.
- Arrivals count up from `--arrivals-from`, or else from just past the old list's highest number. Spares count up from just past that highest number, or the highest arrival if that's higher. Past channel 65,535, both fill the gaps from 1.
- Both skip every number of the old list, even N itself, and even one that's now empty. Only if no other is left do they go around again, and take the old numbers that are empty.
- `--arrivals-from` takes a number with or without leading zeros, but with no sign or spaces.
- A vanished station isn't in the new list, so its lock isn't remembered if it comes back in a later scan. The report says that it was locked.
- A move from revision 2 to revision 1 is refused if favorites E to H still have a matched station.
- An option of `move` that's given twice, even with the same value, is a wrong command line. No file is read or written, and the message gives the option's long name. `-o` and `--out` are one option.
- `--out` replaces an existing file, unless that's the old list, the scan or the choices.

## Rules for choices
- Choices outrank identifiers, names, regions and quality. `7 = 8` puts that very signal on 7, and leads 7 to that signal's station. A chosen signal never moves.
- `5 = none` leaves 5 out of matching and doubts. It has vanished and leaves the favorites, even if its station is still on another number. A lock on it still counts for its station.
- A station's numbers that have no choice go to the same station as its lowest number that was given a signal, if any was.
- Everything else is matched or doubted as though those old numbers, and the scanned stations that they lead to, weren't in the lists. So their names no longer link two others there, though they still do for locks and in the choice among duplicates.
- A station's unchosen numbers share its unchosen signals, and only its one lowest number may take a signal from another. If choices take all of its signals and leave that number empty, they're refused, at the line of the choice that it followed.
- Whatever would be locked without choices is still locked. A locked old station's lock also goes to every station that any of its numbers now leads to or may be, and to their duplicates. Nothing else is locked.
- A kept number that was chosen, or that followed a chosen one, is under "Kept, with changes", and a `none` is under "Vanished". Their first note is "by choice", which replaces "matched by name and region".
- With or without choices, each row of "may be", "Arrived", "Kept, with changes" and "Spare duplicates" ends with that signal's number in the scan.
- In the file, a number may have leading zeros but no sign, and `none` is in lower case. A line that isn't UTF-8 is malformed, even in its comment. So is one with a carriage return anywhere but just before a line feed, or at the file's very end.
- A refusal names the first line that's malformed or repeats a number, and failing that the first with a number that its list doesn't have.
