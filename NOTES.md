# Notes

## Open questions about the spec
- **What is a duplicate?** For choosing a signal, it's one with the same identifiers. For a lock, it's also one with the same name and region, since a lock too many costs a PIN and a lock too few doesn't protect a child.
- **What if identifiers and names disagree?** The identifiers win, as the spec orders them, and the report shows the change of name. If the station was locked, both its identifiers and its name are locked.
- **What happens to a station that can't be matched confidently?** Nothing is guessed. Its number stays empty and it leaves the favorites, but its lock goes to the stations that it may have become.

## Rules that must always hold
1. No two stations share a channel number.
2. A station that was matched stays on my number, and no new arrival takes it.
3. A station that I locked is still locked, on every signal that carries it.
4. My favorites stay in my order, and none that was matched is dropped.
5. Every station that the scan found is in the new list, tuned as the scan found it.
6. My old list and the scan are never changed, and the new list is never half written.
