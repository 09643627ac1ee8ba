// Guesses what revision 1's cut may have hidden. Nothing here is proved: src/names.tests tries it
// on spellings that are written out by hand.
import unicode
import ./channels { Revision }
import ./spelling { plain }

pub const cut_bytes = Revision.one.name_bytes

// A character has at most four bytes, so a name that was cut short still has this many.
pub const shortest_cut = cut_bytes - 3

// A key is at most three times the size of its name, so this much of one reaches past any cut.
const reach = 4 * cut_bytes

// A name as a list of this revision holds it.
pub data Stored { text: Str, revision: Revision }

// Returns how many bytes were to spare, if so few that a next character may not have fitted.
fn Stored.room(self) -> Int? {
  if @revision == :one and @text.size >= shortest_cut { cut_bytes - @text.size } else { none }
}

// A way to spell a name, with its key, and the room that the name had as it was stored.
data Spelled { text: Text, key: Text, room: Int? }

// Returns the positions of each name that may have been cut short, and of one that it may have been
// cut from. A plain spelling doesn't show that the character at the cut was an İ, an ı or an
// invisible one, which need more room, so the names are tried as they stand too.
pub fn cut_pairs(names: [Stored], keys: [Text]) -> List<(Size, Size)> {
  plainly = List.filled_by(names.size, at => {
    Spelled { text: plain(names[at].text), key: keys[at], room: names[at].room() }
  })

  as_stored = List.filled_by(names.size, at => {
    text = names[at].text
    if keys[at].is_empty() or text == plainly[at].text { return plainly[at] }
    Spelled { text, key: unicode.name_key(text), room: plainly[at].room }
  })

  pairs = continuations(plainly)
  if as_stored == plainly { pairs } else { pairs + continuations(as_stored) }
}

// A name that may have been cut short, by its position, and the room that it had to spare.
data Stump { at: Size, room: Int }

// Pairs each stump with the names that begin with it, and whose next character had no room. Accents
// are split off their letters, since the cut can fall between the two.
fn continuations(names: [Spelled]) -> List<(Size, Size)> {
  stumps = stumps_by_spelling(names)
  sizes = Set.of(stumps.map((spelling, _) => spelling.size))

  var pairs = List<(Size, Size)>()
  for at, name in names {
    for spelling in [unicode.nfd(name.key.first_bytes(reach))] + with_lost_accent(name) {
      for size in sizes {
        if size > spelling.size { continue }
        start = spelling.first_bytes(size)
        stump = stumps.get(start) else continue
        rest = spelling[start.size..]
        if rest.is_empty() or may_not_fit(rest, name, stump.room) { pairs.push((stump.at, at)) }
      }
    }
  }

  pairs
}

// Of the stumps that are spelled alike, this keeps the one that had the least room.
fn stumps_by_spelling(names: [Spelled]) -> Map<Text, Stump> {
  var stumps = Map<Text, Stump>()
  for at, name in names {
    room = name.room else continue
    if name.key.is_empty() { continue }

    // Spaces before the cut count, or "News" padded with them would be the start of "Newsround".
    (_, spaces) = unicode.split_suffix_where(name.text, char => char.is_space())
    edit stump = stumps.get_or_insert(unicode.nfd(name.key + spaces), Stump { at, room })
    if room < stump.room { stump = Stump { at, room } }
    for spelling in with_lost_accent(name) { stumps[spelling] = Stump { at, room: 0 } }
  }

  stumps
}

const accent_bytes = 2

fn is_accent(char: Char) -> Bool { char is '\u{300}'..='\u{36f}' }

// The horn, the dot below, the cedilla and the ogonek.
const early_accents: List<Text> = ["\u{31b}", "\u{323}", "\u{327}", "\u{328}"]

// Unicode puts some accents before a letter's others, whichever was stored first. So "Viê" can be
// what's left of "Việt", and yet not be its start. This returns the name's spellings with each such
// accent that had no room.
fn with_lost_accent(name: Spelled) -> List<Text> {
  room = name.room else return []
  last = unicode.nfd(name.text).char_list().last() else return []
  if room >= accent_bytes or not is_accent(last) { return [] }
  early_accents.filter_map(accent => {
    spelling = unicode.nfd(unicode.name_key(name.text + accent))
    if spelling.ends_with(accent) { none } else { spelling }
  })
}

// Returns whether the first character of `rest`, which ends `name`, could have taken more than
// `room` bytes in some spelling. Revision 1 cuts between characters, even before a letter's marks,
// so those only count where they can be joined into one with it.
fn may_not_fit(rest: Str, name: Spelled, room: Int) -> Bool {
  first = rest.chars.first() else panic("the name goes on")
  if first.utf8_size() > room or (rest.starts_with("ss") and "ẞ".size > room) { return true }

  next = unicode.first_graphemes(rest, 1)
  may_lack_accents = next == rest and unicode.is_letter(first) and name.may_have_lost_accent()
  if next.size == first.utf8_size() and not may_lack_accents { return false }

  forms = joined_forms.get(first) else return false
  forms.any(form => form.size > room and form.can_begin(next, may_lack_accents))
}

// It was cut too close to its last character for an accent to fit.
fn Spelled.may_have_lost_accent(self) -> Bool {
  @room is some(room) and room < accent_bytes and @text.chars.last()?.is_space() == false
}

// One character that stands for another and its marks, and the bytes that it takes.
data Joined { apart: Text, size: Int }

// The joined forms of each character of one or two bytes. A longer one's are no wider than it is.
const joined_forms: Map<Char, List<Joined>> = find_joined_forms()

fn find_joined_forms() -> Map<Char, List<Joined>> {
  var forms = Map<Char, List<Joined>>()

  // Latin, Greek, Cyrillic and Arabic, signs such as ≠, and pointed Hebrew.
  for (low, high) in [(0xc0, 0x6ff), (0x1e00, 0x22ff), (0xfb1d, 0xfb4e)] {
    for code in low..=high {
      form = "{Char.of(u32(code)) else continue}"
      apart = unicode.nfd(unicode.name_key(form))
      [first, _, ..] = apart.char_list() else continue

      // No guess is made for a rare twin of another character, such as the angstrom sign.
      usual = unicode.nfc(form)
      if usual != form and usual.char_count() == 1 { continue }
      forms.get_or_insert(first, []).push_unique(Joined { apart, size: form.size })
    }
  }

  forms
}

// Returns whether some spelling of `letter`, which has its marks apart, begins with this form.
fn Joined.can_begin(self, letter: Str, may_lack_accents: Bool) -> Bool {
  lacking = without(@apart, letter)
  (lacking.is_empty() or (may_lack_accents and lacking.chars.all(is_accent)))
    and unicode.nfd(@apart + without(letter, @apart)) == unicode.nfd("{letter}{lacking}")
}

// Returns `text` with one of its characters left out for each that's the same in `other`.
fn without(text: Str, other: Str) -> Text {
  var left: Text = text
  for char in other.chars {
    if left.cut_text("{char}") is (before, some(after)) { left = "{before}{after}" }
  }

  left
}
