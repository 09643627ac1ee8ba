// Decides which names are the same. Revision 1 cuts a name at a count of bytes, so how much of it
// is left depends on how it was spelled, and no name can be judged without the others.
import graph { UnionFind }
import unicode
import ./channels { Revision }

const cut_bytes = Revision.one.name_bytes

// A key is at most three times the size of its name, so this much of one reaches past any cut.
const reach = 4 * cut_bytes

// A name as a list of this revision holds it.
pub data Stored { text: Str, revision: Revision }

// Names that are the same have the same tag.
pub type Tag = Size

// Returns a tag for each name, or none if it's blank. `is_cut` says that either list is revision 1.
pub fn tags(names: [Stored], is_cut: Bool) -> List<Tag?> {
  keys = names.map(name => unicode.name_key(name.text))
  var same = UnionFind.new()
  join_equal(edit same, keys)
  if is_cut {
    join_equal(edit same, names.map(name => unicode.name_key(name.text.first_bytes(cut_bytes))))
    for (short, long) in continuations(names, keys) { _ = same.union(short, long) }
  }

  roots = same.labels(names.size)
  List.filled_by(names.size, at => if keys[at].is_empty() { none } else { roots[at] })
}

fn join_equal(edit same: UnionFind, keys: [Text]) {
  var first_with = Map<Text, Size>()
  for at, key in keys {
    if not key.is_empty() { _ = same.union(first_with.get_or_insert(key, at), at) }
  }
}

// Returns how many bytes were to spare, if so few that a next character may not have fitted.
fn Stored.room(self) -> Int? {
  room = cut_bytes - @text.size
  if @revision == :one and room < 4 { room } else { none }
}

// A name that may have been cut short, by its position, and the room that it had to spare.
data Stump { at: Size, room: Int }

// Returns the positions of each name that may have been cut short, and of one that it may have been
// cut from. Accents are split off their letters, since the cut can fall between the two.
fn continuations(names: [Stored], keys: [Text]) -> List<(Size, Size)> {
  stumps = stumps_by_spelling(names, keys)
  sizes = Set.of(stumps.map((spelling, _) => spelling.size))

  var pairs = List<(Size, Size)>()
  for at, key in keys {
    spelling = unicode.nfd(key.first_bytes(reach))
    for size in sizes {
      if size >= spelling.size { continue }
      start = spelling.first_bytes(size)
      stump = stumps.get(start) else continue
      if stump.room < widest_next(spelling[start.size..], names[at]) { pairs.push((stump.at, at)) }
    }
  }

  pairs
}

// Of the stumps that are spelled alike, this keeps the one that had the least room.
fn stumps_by_spelling(names: [Stored], keys: [Text]) -> Map<Text, Stump> {
  var stumps = Map<Text, Stump>()
  for at, name in names {
    room = name.room() else continue
    if keys[at].is_empty() { continue }

    // Spaces before the cut count, or "News" padded with them would be the start of "Newsround".
    (_, spaces) = unicode.split_suffix_where(name.text, char => char.is_space())
    edit stump = stumps.get_or_insert(unicode.nfd(keys[at] + spaces), Stump { at, room })
    if room < stump.room { stump = Stump { at, room } }
  }

  stumps
}

// Returns the most bytes that the first character of `rest`, which ends `name`, could have taken in
// another spelling.
fn widest_next(rest: Str, name: Stored) -> Int {
  if rest.starts_with("ss") { return "ẞ".size }
  next = unicode.first_graphemes(rest, 1)
  size = unicode.nfc(next).size

  // The last letter of a name that was cut short may have lost its accents.
  may_lack_accents = next == rest and name.room() is not none and next.chars.any(unicode.is_letter)
  if may_lack_accents { max(size, "ế".size) } else { size }
}
