// Guesses what revision 1's cut may have hidden. Nothing here is proved: src/names.tests tries it
// on spellings that are written out by hand.
import unicode
import ./channels { Revision }
import ./spelling { plain }

pub const cut_bytes = Revision.one.name_bytes

const widest_char = 4

// A name that was cut short still has this many bytes.
pub const shortest_cut = cut_bytes - widest_char + 1

// A key is at most three times the size of its name, so this much of one reaches past any cut.
const reach = 4 * cut_bytes

// A name as a list of this revision holds it.
pub data Stored { text: Str, revision: Revision }

// One way to spell the name at this position, with its key. `room` is how many bytes were to spare
// after the name as it was stored.
data Reading { at: Size, text: Str, key: Str, room: Int }

// A name in revision 2 is taken to be whole, so any character would have fitted after it.
fn room_after(name: Stored) -> Int {
  if name.revision == :one { cut_bytes - name.text.size } else { widest_char }
}

// Returns the positions of each name that may have been cut short, and of one that it may have been
// cut from. A plain spelling doesn't show that the character at the cut was an İ, an ı or an
// invisible one, which need more room, so the names are tried as they stand too.
pub fn hidden_pairs(names: [Stored], keys: [Text]) -> List<(Size, Size)> {
  texts = names.map(name => plain(name.text))
  plainly = List.filled_by(names.size, at => {
    Reading { at, text: texts[at], key: keys[at], room: room_after(names[at]) }
  })

  // Only a name that differs from its plain spelling has a key of its own.
  own_keys: List<Text?> = List.filled_by(names.size, at => {
    text = names[at].text
    if keys[at].is_empty() or text == texts[at] { none } else { unicode.name_key(text) }
  })

  pairs = continuations(plainly)
  if own_keys.all(key => key is none) { return pairs }

  as_stored = List.filled_by(names.size, at => {
    if own_keys[at] is some(key) {
      Reading { ..plainly[at], text: names[at].text, key }
    } else {
      plainly[at]
    }
  })

  pairs + continuations(as_stored)
}

// A "stump" is a name that may have been cut short. This pairs each with the names that begin with
// it, and whose next character had no room. Accents are split off their letters, since the cut can
// fall between the two.
fn continuations(names: [Reading]) -> List<(Size, Size)> {
  stumps = stumps_by_spelling(names)
  sizes = Set.of(stumps.map((spelling, _) => spelling.size))

  var pairs = List<(Size, Size)>()
  for name in names {
    for spelling in [unicode.nfd(name.key.first_bytes(reach))]
        + name.spellings_with_early_accent() {
      for size in sizes {
        if size > spelling.size { continue }
        start = spelling.first_bytes(size)
        stump = stumps.get(start) else continue
        rest = spelling[start.size..]
        if rest.is_empty() or may_not_fit(rest, name, stump.room) {
          pairs.push((stump.at, name.at))
        }
      }
    }
  }

  pairs
}

// Of the stumps that are spelled alike, this keeps the one that had the least room.
fn stumps_by_spelling(names: [Reading]) -> Map<Text, Reading> {
  var stumps = Map<Text, Reading>()
  for name in names {
    if name.room >= widest_char or name.key.is_empty() { continue }

    // Spaces before the cut count, or "News" padded with them would be the start of "Newsround".
    (_, spaces) = unicode.split_suffix_where(name.text, char => char.is_space())
    edit stump = stumps.get_or_insert(unicode.nfd("{name.key}{spaces}"), name)
    if name.room < stump.room { stump = name }

    // The cut fell before the accent, so anything may have come after it.
    for spelling in name.spellings_with_early_accent() {
      stumps[spelling] = Reading { ..name, room: 0 }
    }
  }

  stumps
}

const accent_bytes = 2

fn is_accent(char: Char) -> Bool { char is '\u{300}'..='\u{36f}' }

// The horn, the dot below, the cedilla and the ogonek.
const early_accents: List<Text> = ["\u{31b}", "\u{323}", "\u{327}", "\u{328}"]

// Unicode puts some accents before a letter's others, whichever was stored first. So "Viê" can be
// what's left of "Việt", and yet not be its start. This returns the name's spellings with each such
// accent that had no room.
fn Reading.spellings_with_early_accent(self) -> List<Text> {
  if @room >= accent_bytes { return [] }
  last = unicode.nfd(@text).char_list().last() else return []
  if not is_accent(last) { return [] }
  early_accents.filter_map(accent => {
    spelling = unicode.nfd(unicode.name_key("{@text}{accent}"))
    if spelling.ends_with(accent) { none } else { spelling }
  })
}

// Returns whether the first character of `rest`, which ends `name`, could have taken more than
// `room` bytes in some spelling. Revision 1 cuts between characters, even before a letter's marks,
// so those only count where they can be joined into one with it.
fn may_not_fit(rest: Str, name: Reading, room: Int) -> Bool {
  first = rest.chars.first() else panic("the name goes on")
  if first.utf8_size() > room { return true }

  // A key has "ss" for ß and for its wider capital. That's two letters, and the search below only
  // looks at one.
  if rest.starts_with("ss") and "ẞ".size > room { return true }

  next = unicode.first_graphemes(rest, 1)
  may_lack_accents = next == rest and unicode.is_letter(first) and name.ends_at_the_cut()
  if next.size == first.utf8_size() and not may_lack_accents { return false }

  forms = joined_forms.get(first) else return false
  forms.any(form => form.size > room and form.can_begin(next, may_lack_accents))
}

// Its last character isn't a space, and is too close to the cut for an accent to fit after it.
fn Reading.ends_at_the_cut(self) -> Bool {
  @room < accent_bytes and @text.chars.last()?.is_space() == false
}

// One character that stands for another and its marks, and the bytes that it takes.
data Joined { apart: Text, size: Int }

// The joined forms of each character of one or two bytes. A longer one's are no wider than it is.
const joined_forms: Map<Char, List<Joined>> = find_joined_forms()

fn find_joined_forms() -> Map<Char, List<Joined>> {
  var forms = Map<Char, List<Joined>>()

  // Latin, Greek, Cyrillic and Arabic, signs such as ≠, and pointed Hebrew.
  for (low, high) in [(0xc0, 0x6ff), (0x1e00, 0x22ff), (0xfb1d, 0xfb4e)] {
    for code in low..=high {
      form = "{Char.of(u32(code)) else continue}"
      apart = unicode.nfd(unicode.name_key(form))
      [first, _, ..] = apart.char_list() else continue

      // No guess is made for a rare twin of another character, such as the angstrom sign.
      usual = unicode.nfc(form)
      if usual != form and usual.char_count() == 1 { continue }
      forms.get_or_insert(first, []).push_unique(Joined { apart, size: form.size })
    }
  }

  forms
}

// Returns whether some spelling of `letter`, which has its marks apart, begins with this form.
fn Joined.can_begin(self, letter: Str, may_lack_accents: Bool) -> Bool {
  lacking = without(@apart, letter)
  (lacking.is_empty() or (may_lack_accents and lacking.chars.all(is_accent)))
    and unicode.nfd(@apart + without(letter, @apart)) == unicode.nfd("{letter}{lacking}")
}

// Returns `text` with one of its characters left out for each that's the same in `other`.
fn without(text: Str, other: Str) -> Text {
  var left: Text = text
  for char in other.chars {
    if left.cut_text("{char}") is (before, some(after)) { left = "{before}{after}" }
  }

  left
}
