// Decides which names are the same. Revision 1 cuts a name at a count of bytes, so how much of it
// is left depends on how it was spelled, and no name can be judged without the others.
import graph { UnionFind }
import unicode
import ./channels { Revision }

const cut_bytes = Revision.one.name_bytes

// A character has at most four bytes, so a name that was cut short still has this many.
const shortest_cut = cut_bytes - 3

// A key is at most three times the size of its name, so this much of one reaches past any cut.
const reach = 4 * cut_bytes

// A name as a list of this revision holds it.
pub data Stored { text: Str, revision: Revision }

// Returns whether names have to be compared as revision 1 would cut them. Wherever there's an
// `is_cut`, it's this.
pub fn is_cut_between(a: Revision, b: Revision) -> Bool {
  claim result == has_revision_1(a, b)

  a == :one or b == :one
}

pub spec fn has_revision_1(a: Revision, b: Revision) -> Bool { a == :one or b == :one }

// Names that are the same have the same tag.
pub type Tag = Size

// A name's tag in each sense of "the same". A name's "start" is its first 16 bytes, and has no tags
// between two lists of revision 2.
pub data Tags {
  // The widest sense, by which locks spread. It takes in both spellings below, whatever the cut may
  // hide, and the names that a third one links. It's none for a blank name.
  loose: Tag?,
  // The standard spelling of all of the name. It's none for a blank name.
  whole_spelling: Tag?,
  // The standard spelling of its start, by which an unlocked edition can excuse a signal from a
  // lock. It's none if the start is blank.
  start_spelling: Tag?,
  // The very bytes of its start, but for case, by which a number chooses among editions. It's none
  // if the name is too short to have been cut, and not if it's only blank.
  start_bytes: Tag?,
}

// It has nothing but spaces and invisible characters.
spec fn is_blank(text: Str) -> Bool {
  every char in text.chars.remaining() {
    char.is_space() or u32(char) is 0x86 | 0x87 | 0xad | 0x200b..=0x200f | 0x2060 | 0xfeff
  }
}

spec fn is_name(text: Str) -> Bool {
  not is_blank(text) and unicode.name_key(plain(text)).size > 0
}

// Neither is blank, and their plain spellings differ only in case, in spaces at either end, or in
// how an accent is encoded.
pub spec fn have_same_whole_spelling(a: Str, b: Str) -> Bool {
  is_name(a) and is_name(b) and unicode.name_key(plain(a)) == unicode.name_key(plain(b))
}

// The same is true of their first 16 bytes.
pub spec fn have_same_start_spelling(a: Str, b: Str) -> Bool {
  is_name(a) and is_name(b) and have_same_whole_spelling(a.first_bytes(16), b.first_bytes(16))
}

// They're the same with no guess about what was cut off, and no third name to link them.
pub spec fn have_same_whole_or_start_spelling(a: Str, b: Str, is_cut: Bool) -> Bool {
  have_same_whole_spelling(a, b) or (is_cut and have_same_start_spelling(a, b))
}

// What's proved of two names' tags. Which other names a cut makes the same is only tested.
pub spec fn are_tagged_rightly(a: Str, a_tag: Tag?, b: Str, b_tag: Tag?, is_cut: Bool) -> Bool {
  opaque

  is_same = a_tag is not none and a_tag == b_tag
  if is_cut {
    if is_same {
      is_name(a) and is_name(b)
    } else {
      not (have_same_whole_spelling(a, b) or have_same_start_spelling(a, b))
    }
  } else {
    is_same == have_same_whole_spelling(a, b)
  }
}

// What's proved of two names' tags, in all four senses.
pub spec fn have_right_tags(a: Str, a_tags: Tags, b: Str, b_tags: Tags, is_cut: Bool) -> Bool {
  are_tagged_rightly(a, a_tags.loose, b, b_tags.loose, is_cut)
    and are_tagged_rightly(a, a_tags.whole_spelling, b, b_tags.whole_spelling, is_cut: false)
    and if is_cut {
      have_start_spellings_tagged(a, a_tags.start_spelling, b, b_tags.start_spelling)
        and have_start_bytes_tagged(a, a_tags.start_bytes, b, b_tags.start_bytes)
    } else {
      not a_tags.have_start() and not b_tags.have_start()
    }
}

spec fn Tags.have_start(self) -> Bool { @start_spelling is not none or @start_bytes is not none }

// What the tags make of `have_same_whole_or_start_spelling`.
pub spec fn Tags.share_whole_or_start_spelling(self, other: Tags) -> Bool {
  @loose is not none
    and @loose == other.loose
    and (@whole_spelling == other.whole_spelling
      or (@start_spelling is not none and @start_spelling == other.start_spelling))
}

pub fn tag_in_each_sense(names: [Stored], is_cut: Bool) -> List<Tags> {
  claim result.size == names.size
  claim every a in 0..names.size {
    every b in 0..names.size {
      have_right_tags(names[a].text, result[a], names[b].text, result[b], is_cut)
    }
  }

  whole = tags(names, is_cut: false)
  if not is_cut {
    return whole.map(tag => {
      Tags { loose: tag, whole_spelling: tag, start_spelling: none, start_bytes: none }
    })
  }

  (loose, spellings, bytes) =
    (tags(names, is_cut), start_spelling_tags(names), start_byte_tags(names))
  List.filled_by(names.size, at => Tags {
    loose: loose[at],
    whole_spelling: whole[at],
    start_spelling: spellings[at],
    start_bytes: bytes[at],
  })
}

// Returns each name's loose tag. Without the cut, that's the tag of its whole spelling.
fn tags(names: [Stored], is_cut: Bool) -> List<Tag?> {
  claim result.size == names.size
  claim every a in 0..names.size {
    every b in 0..names.size {
      are_tagged_rightly(names[a].text, result[a], names[b].text, result[b], is_cut)
    }
  }

  keys = names.map(name => key_of(name.text))
  var same = UnionFind.new()
  join_equal(edit same, keys)
  if is_cut {
    join_equal(edit same, names.map(name => key_of(name.text.first_bytes(cut_bytes))))
    join_pairs(edit same, cut_pairs(names, keys))
  }

  roots = same.labels(names.size)
  List.filled_by(names.size, at => if keys[at].is_empty() { none } else { roots[at] })
}

fn start_spelling_tags(names: [Stored]) -> List<Tag?> {
  claim result.size == names.size
  claim every a in 0..names.size {
    every b in 0..names.size {
      have_start_spellings_tagged(names[a].text, result[a], names[b].text, result[b])
    }
  }

  tags(names.map(name => Stored { ..name, text: name.text.first_bytes(cut_bytes) }), is_cut: false)
}

spec fn have_start_spellings_tagged(a: Str, a_tag: Tag?, b: Str, b_tag: Tag?) -> Bool {
  are_tagged_rightly(a.first_bytes(16), a_tag, b.first_bytes(16), b_tag, is_cut: false)
}

// Both are long enough to have been cut, and what revision 1 keeps of them differs only in case.
// Any space or invisible character counts here, since it says where the cut fell.
pub spec fn have_same_start_bytes(a: Str, b: Str) -> Bool {
  a.size >= 13
    and b.size >= 13
    and unicode.fold_simple(a.first_bytes(16)) == unicode.fold_simple(b.first_bytes(16))
}

spec fn have_start_bytes_tagged(a: Str, a_tag: Tag?, b: Str, b_tag: Tag?) -> Bool {
  opaque

  (a_tag == b_tag) == (have_same_start_bytes(a, b) or (a.size < 13 and b.size < 13))
    and (a_tag is none) == (a.size < 13)
}

fn start_byte_tags(names: [Stored]) -> List<Tag?> {
  claim result.size == names.size
  claim every a in 0..names.size {
    every b in 0..names.size {
      have_start_bytes_tagged(names[a].text, result[a], names[b].text, result[b])
    }
  }

  keys = names.map(name => unicode.fold_simple(name.text.first_bytes(cut_bytes)))
  tag_of = Map.of(channels.positions(keys), at => (keys[at], at))
  List.filled_by(names.size, at => {
    if names[at].text.size < shortest_cut { none } else { tag_of.get(keys[at]) }
  })
}

// Returns loose tags for the included names, as though the others weren't there. Those get none.
pub fn tags_among(names: [Stored], included: [Bool], is_cut: Bool) -> List<Tag?> {
  require included.size == names.size
  claim result.size == names.size
  claim every a in 0..names.size {
    every b in 0..names.size {
      if included[a] and included[b] {
        are_tagged_rightly(names[a].text, result[a], names[b].text, result[b], is_cut)
      }
    }
  }

  var tagged = List<Tag?>()
  tagged.grow_to(names.size, none)
  members = channels.positions(names).filter(at => included[at])
  put_at(edit tagged, members, tags(members.map(at => names[at]), is_cut))
  tagged
}

// Like `tags_among`, for each group by itself. A tag only means something within its group.
pub fn tags_by_group(names: [Stored], groups: [u16?], is_cut: Bool) -> List<Tag?> {
  require groups.size == names.size
  claim result.size == names.size
  claim every a in 0..names.size {
    every b in 0..names.size {
      if groups[a] is not none and groups[a] == groups[b] {
        are_tagged_rightly(names[a].text, result[a], names[b].text, result[b], is_cut)
      }
    }
  }

  var tagged = List<Tag?>()
  tagged.grow_to(names.size, none)
  by_group = channels.positions(names).group_by(at => groups[at])
  prove every group, members in by_group {
    members.all_distinct(at => at)
      and every at in members { at < names.size and groups[at] == group }
  }

  prove every at in 0..names.size {
    by_group.get(groups[at]) is some(members) and members.has(at)
  }

  for group, members in by_group {
    invariant tagged.size == names.size
    invariant every a in 0..names.size {
      every b in 0..names.size {
        if groups[a] is not none and groups[a] == groups[b] and not _rest.has(groups[a]) {
          are_tagged_rightly(names[a].text, tagged[a], names[b].text, tagged[b], is_cut)
        }
      }
    }

    if group is none { continue }
    put_at(edit tagged, members, tags(members.map(at => names[at]), is_cut))
  }

  tagged
}

fn put_at(edit all: List<Tag?>, places: [Size], values: [Tag?]) {
  proved require places.all_distinct(at => at) and values.size == places.size
  proved require every at in places { at < all.size }
  claim all.size == old all.size
  claim every place, at in places { all[at] == values[place] }
  claim every at in 0..all.size { places.has(at) or all[at] == (old all)[at] }

  for place, at in places { all[at] = values[place] }
}

// Returns whether two names are the same, with no third one to link them.
pub fn are_same(a: Stored, b: Stored) -> Bool {
  both = tags([a, b], is_cut_between(a.revision, b.revision))
  both[0] == both[1]
}

// A blank name's key is empty.
fn key_of(name: Str) -> Text {
  claim result == if is_blank(name) { "" } else { unicode.name_key(plain(name)) }

  if has_nothing_to_see(name) { "" } else { unicode.name_key(plain(name)) }
}

pub fn has_nothing_to_see(name: Str) -> Bool {
  claim result == is_blank(name)

  name.chars.all(char => char.is_space() or is_invisible(char))
}

// Broadcasters' emphasis marks, the soft hyphen, and the zero-width characters and direction marks.
fn is_invisible(char: Char) -> Bool {
  char is '\u{86}' | '\u{87}' | '\u{ad}' | '\u{200b}'..='\u{200f}' | '\u{2060}' | '\u{feff}'
}

const dot_above = '\u{307}'

fn needs_respelling(char: Char) -> Bool {
  is_invisible(char) or char is 'İ' | 'ı' or char == dot_above
}

// Returns a spelling with no invisible characters, and with i for İ and ı.
fn plain(name: Str) -> Text {
  if name.is_ascii() or not name.chars.any(needs_respelling) { return name }

  var visible = ""
  for char in name.chars {
    if not is_invisible(char) { visible.push_char(char) }
  }

  // Each İ is now an i and a dot, though an accent below the letter comes between the two.
  var spelling = "", is_on_i = false
  for char in unicode.fold_full(unicode.nfd(visible)).replace("ı", "i").chars {
    if is_on_i and char == dot_above { continue }
    is_on_i = char == 'i' or (is_on_i and comes_before_dot(char))
    spelling.push_char(char)
  }

  spelling
}

// Returns whether this is an accent that Unicode puts before a dot above.
fn comes_before_dot(char: Char) -> Bool {
  unicode.nfd("{dot_above}{char}").chars.first() != dot_above
}

spec fn are_joined(same: UnionFind, a: Int, b: Int) -> Bool {
  same.smallest_in_set(a) == same.smallest_in_set(b)
}

spec fn keeps_joined(before: UnionFind, after: UnionFind) -> Bool {
  every a: Size {
    every b: Size {
      if are_joined(before, a, b) { are_joined(after, a, b) }
    }
  }
}

spec fn joins_only_equal(same: UnionFind, keys: [Text]) -> Bool {
  every a in 0..keys.size {
    every b in 0..keys.size {
      if are_joined(same, a, b) { keys[a] == keys[b] }
    }
  }
}

fn join_equal(edit same: UnionFind, keys: [Text]) {
  claim keeps_joined(old same, same)
  claim every a in 0..keys.size {
    every b in 0..keys.size {
      if keys[a].size > 0 and keys[a] == keys[b] { are_joined(same, a, b) }
    }
  }

  claim if joins_only_equal(old same, keys) { joins_only_equal(same, keys) }

  var first_with = Map<Text, Size>()
  for at, key in keys {
    invariant every each, first in first_with { first < at and keys[first] == each }
    invariant every earlier in 0..at {
      keys[earlier].size == 0
        or (first_with.get(keys[earlier]) is some(first) and are_joined(same, first, earlier))
    }

    if not key.is_empty() { _ = same.union(first_with.get_or_insert(key, at), at) }
  }
}

fn join_pairs(edit same: UnionFind, pairs: [(Size, Size)]) {
  claim keeps_joined(old same, same)

  for (a, b) in pairs { _ = same.union(a, b) }
}

// Returns how many bytes were to spare, if so few that a next character may not have fitted.
fn Stored.room(self) -> Int? {
  if @revision == :one and @text.size >= shortest_cut { cut_bytes - @text.size } else { none }
}

// A way to spell a name, with its key, and the room that the name had as it was stored.
data Spelled { text: Text, key: Text, room: Int? }

// Returns the positions of each name that may have been cut short, and of one that it may have been
// cut from. A plain spelling doesn't show that the character at the cut was an İ, an ı or an
// invisible one, which need more room, so the names are tried as they stand too.
fn cut_pairs(names: [Stored], keys: [Text]) -> List<(Size, Size)> {
  plainly = List.filled_by(names.size, at => {
    Spelled { text: plain(names[at].text), key: keys[at], room: names[at].room() }
  })

  as_stored = List.filled_by(names.size, at => {
    text = names[at].text
    if keys[at].is_empty() or text == plainly[at].text { return plainly[at] }
    Spelled { text, key: unicode.name_key(text), room: plainly[at].room }
  })

  pairs = continuations(plainly)
  if as_stored == plainly { pairs } else { pairs + continuations(as_stored) }
}

// A name that may have been cut short, by its position, and the room that it had to spare.
data Stump { at: Size, room: Int }

// Pairs each stump with the names that begin with it, and whose next character had no room. Accents
// are split off their letters, since the cut can fall between the two.
fn continuations(names: [Spelled]) -> List<(Size, Size)> {
  stumps = stumps_by_spelling(names)
  sizes = Set.of(stumps.map((spelling, _) => spelling.size))

  var pairs = List<(Size, Size)>()
  for at, name in names {
    for spelling in [unicode.nfd(name.key.first_bytes(reach))] + with_lost_accent(name) {
      for size in sizes {
        if size > spelling.size { continue }
        start = spelling.first_bytes(size)
        stump = stumps.get(start) else continue
        rest = spelling[start.size..]
        if rest.is_empty() or may_not_fit(rest, name, stump.room) { pairs.push((stump.at, at)) }
      }
    }
  }

  pairs
}

// Of the stumps that are spelled alike, this keeps the one that had the least room.
fn stumps_by_spelling(names: [Spelled]) -> Map<Text, Stump> {
  var stumps = Map<Text, Stump>()
  for at, name in names {
    room = name.room else continue
    if name.key.is_empty() { continue }

    // Spaces before the cut count, or "News" padded with them would be the start of "Newsround".
    (_, spaces) = unicode.split_suffix_where(name.text, char => char.is_space())
    edit stump = stumps.get_or_insert(unicode.nfd(name.key + spaces), Stump { at, room })
    if room < stump.room { stump = Stump { at, room } }
    for spelling in with_lost_accent(name) { stumps[spelling] = Stump { at, room: 0 } }
  }

  stumps
}

const accent_bytes = 2

fn is_accent(char: Char) -> Bool { char is '\u{300}'..='\u{36f}' }

// The horn, the dot below, the cedilla and the ogonek.
const early_accents: List<Text> = ["\u{31b}", "\u{323}", "\u{327}", "\u{328}"]

// Unicode puts some accents before a letter's others, whichever was stored first. So "Viê" can be
// what's left of "Việt", and yet not be its start. This returns the name's spellings with each such
// accent that had no room.
fn with_lost_accent(name: Spelled) -> List<Text> {
  room = name.room else return []
  last = unicode.nfd(name.text).char_list().last() else return []
  if room >= accent_bytes or not is_accent(last) { return [] }
  early_accents.filter_map(accent => {
    spelling = unicode.nfd(unicode.name_key(name.text + accent))
    if spelling.ends_with(accent) { none } else { spelling }
  })
}

// Returns whether the first character of `rest`, which ends `name`, could have taken more than
// `room` bytes in some spelling. Revision 1 cuts between characters, even before a letter's marks,
// so those only count where they can be joined into one with it.
fn may_not_fit(rest: Str, name: Spelled, room: Int) -> Bool {
  first = rest.chars.first() else panic("the name goes on")
  if first.utf8_size() > room or (rest.starts_with("ss") and "ẞ".size > room) { return true }

  next = unicode.first_graphemes(rest, 1)
  may_lack_accents = next == rest and unicode.is_letter(first) and name.may_have_lost_accent()
  if next.size == first.utf8_size() and not may_lack_accents { return false }

  forms = joined_forms.get(first) else return false
  forms.any(form => form.size > room and form.can_begin(next, may_lack_accents))
}

// It was cut too close to its last character for an accent to fit.
fn Spelled.may_have_lost_accent(self) -> Bool {
  @room is some(room) and room < accent_bytes and @text.chars.last()?.is_space() == false
}

// One character that stands for another and its marks, and the bytes that it takes.
data Joined { apart: Text, size: Int }

// The joined forms of each character of one or two bytes. A longer one's are no wider than it is.
const joined_forms: Map<Char, List<Joined>> = find_joined_forms()

fn find_joined_forms() -> Map<Char, List<Joined>> {
  var forms = Map<Char, List<Joined>>()

  // Latin, Greek, Cyrillic and Arabic, signs such as ≠, and pointed Hebrew.
  for (low, high) in [(0xc0, 0x6ff), (0x1e00, 0x22ff), (0xfb1d, 0xfb4e)] {
    for code in low..=high {
      form = "{Char.of(u32(code)) else continue}"
      apart = unicode.nfd(unicode.name_key(form))
      [first, _, ..] = apart.char_list() else continue

      // No guess is made for a rare twin of another character, such as the angstrom sign.
      usual = unicode.nfc(form)
      if usual != form and usual.char_count() == 1 { continue }
      forms.get_or_insert(first, []).push_unique(Joined { apart, size: form.size })
    }
  }

  forms
}

// Returns whether some spelling of `letter`, which has its marks apart, begins with this form.
fn Joined.can_begin(self, letter: Str, may_lack_accents: Bool) -> Bool {
  lacking = without(@apart, letter)
  (lacking.is_empty() or (may_lack_accents and lacking.chars.all(is_accent)))
    and unicode.nfd(@apart + without(letter, @apart)) == unicode.nfd("{letter}{lacking}")
}

// Returns `text` with one of its characters left out for each that's the same in `other`.
fn without(text: Str, other: Str) -> Text {
  var left: Text = text
  for char in other.chars {
    if left.cut_text("{char}") is (before, some(after)) { left = "{before}{after}" }
  }

  left
}
