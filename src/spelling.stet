// A name's standard spelling, its "key", which leaves out the differences that don't count: case,
// spaces at either end, invisible characters, the encoding of accents and the ways to write an i.
import unicode

// It has nothing but spaces and invisible characters.
spec fn is_blank(text: Str) -> Bool {
  every char in text.chars.remaining() {
    char.is_space() or u32(char) is 0x86 | 0x87 | 0xad | 0x200b..=0x200f | 0x2060 | 0xfeff
  }
}

pub spec fn is_name(text: Str) -> Bool {
  not is_blank(text) and unicode.name_key(plain(text)).size > 0
}

// Neither is blank, and their plain spellings differ only in case, in spaces at either end, or in
// how an accent is encoded.
pub spec fn have_same_whole_spelling(a: Str, b: Str) -> Bool {
  is_name(a) and is_name(b) and unicode.name_key(plain(a)) == unicode.name_key(plain(b))
}

// A blank name's key is empty.
pub fn key_of(name: Str) -> Text {
  claim result == if is_blank(name) { "" } else { unicode.name_key(plain(name)) }

  if has_nothing_to_see(name) { "" } else { unicode.name_key(plain(name)) }
}

pub fn has_nothing_to_see(name: Str) -> Bool {
  claim result == is_blank(name)

  name.chars.all(char => char.is_space() or is_invisible(char))
}

// Broadcasters' emphasis marks, the soft hyphen, and the zero-width characters and direction marks.
fn is_invisible(char: Char) -> Bool {
  char is '\u{86}' | '\u{87}' | '\u{ad}' | '\u{200b}'..='\u{200f}' | '\u{2060}' | '\u{feff}'
}

const dot_above = '\u{307}'

fn needs_respelling(char: Char) -> Bool {
  is_invisible(char) or char is 'İ' | 'ı' or char == dot_above
}

// Returns a spelling with no invisible characters, and with i for İ and ı.
pub fn plain(name: Str) -> Text {
  if name.is_ascii() or not name.chars.any(needs_respelling) { return name }

  var visible = ""
  for char in name.chars {
    if not is_invisible(char) { visible.push_char(char) }
  }

  // Each İ is now an i and a dot, though an accent below the letter comes between the two.
  var spelling = "", is_on_i = false
  for char in unicode.fold_full(unicode.nfd(visible)).replace("ı", "i").chars {
    if is_on_i and char == dot_above { continue }
    is_on_i = char == 'i' or (is_on_i and comes_before_dot(char))
    spelling.push_char(char)
  }

  spelling
}

// Returns whether this is an accent that Unicode puts before a dot above.
fn comes_before_dot(char: Char) -> Bool {
  unicode.nfd("{dot_above}{char}").chars.first() != dot_above
}
