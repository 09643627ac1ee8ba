import ./channels { ChannelList, Station }
import ./moves { Moved, run_move }
import ./samples { Name, list_of, station }

// Moves a locked station to new identifiers, so that only its name can carry its number and lock.
fn is_same(was: Str, from: Revision, now: Str, to: Revision) -> Bool {
  previous = list_of([station(5, 10, was, is_locked: true)], [], from)
  scan = list_of([station(1, 11, now)], [], to)
  moved = run_move(previous, scan)
  heir = moved.list.stations[0]
  expect heir.is_locked == (heir.number == 5)
  heir.is_locked
}

test "a name is the same wherever its spelling moves the cut" {
  (was, now) = each(
    ("Télévision d'été", "Te\u{301}le\u{301}vision d'e\u{301}te\u{301}"),
    ("Télé Ciné Été", " TE\u{301}LE\u{301} CINE\u{301} E\u{301}TE\u{301} "),
    ("Midnight Movies Plus", "  MIDNIGHT MOVIES PLUS"),
    ("Nachtkanal Südfuß", "NACHTKANAL SU\u{308}DFUSS"),
    ("Phim Truyen Việt", "Phim Truyen Viê\u{323}t"),
    ("드라마 플러스", unicode.nfd("드라마 플러스")),
  )

  (from, to) = (each(Revision.all), each(Revision.all))
  expect is_same(was, from, now, to)
  expect is_same(now, from, was, to)
}

test "a name that had room to go on isn't the start of a longer one" {
  (short, long) = each(
    ("News", "News 24"),
    ("News            ", "Newsround"),
    ("Discovery Kids", "Discovery Kids 2"),
    ("Discovery Kids", "Discovery KidsTV"),
    ("Discovery Sport", "Discovery Sport2"),
    ("Discovery Sport", "Discovery Sport+1"),
    ("Northern Sports ", "Northern Sportsman"),
    ("Discovery Cafe", "Discovery Café"),
    ("KBS 드라마", "KBS 드라마플러스"),
  )

  (from, to) = (each(Revision.all), each(Revision.all))
  expect not is_same(short, from, long, to)
  expect not is_same(long, from, short, to)
}

test "accents count, and so does every byte that both lists have room for" {
  (from, to) = (each(Revision.all), each(Revision.all))
  expect not is_same("Tele", from, "Télé", to)
  expect not is_same("Phim Truyen Viê", from, each("Phim Truyen Vié", "Phim Truyen Viet"), to)
  expect not is_same("Kenh Phim Viê", from, "Kenh Phim Việt", to)
  expect not is_same("Northern Sport 1", from, "Northern Sport 2", to)
  expect is_same("Northern Sports 1", from, "Northern Sports 2", to) == (from == :one or to == :one)
}

test "a last letter that may have lost its accent at the cut doesn't tell two names apart" {
  expect is_same("Sky Sports 1 HD", :one, "Sky Sports 1 HDR", :one)
  expect not is_same("Sky Sports 1 HD", :one, "Sky Sports 1 HDR", :two)
}

test "a shorter name that had room for the next character doesn't give its number away" {
  (short, long) = each(
    ("Охотник", "Охотники"),
    ("Планета", "Планетарий"),
    ("Zee खबर", "Zee खबरें"),
    ("ช่อง7", "ช่อง7กีฬา"),
    ("Kids Cartoons", "Kids Cartoons\u{2764}\u{fe0f}"),
  )

  revision = each(Revision.all)
  arrival = station(1, 11, long)
  previous = list_of([station(5, 10, short)], [[5]], :one)
  moved = run_move(previous, list_of([arrival], [], revision))
  expect moved.matches.fates == [:vanished]
  expect moved.list == list_of([Station { ..arrival, number: 6 }], [], revision)
}

test "two such names are each matched under new identifiers, and share no lock" {
  is_locked = each(false, true)
  known = [station(5, 10, "Охотник"), station(6, 20, "Охотники", is_locked: is_locked)]
  previous = list_of(known, [[6, 5]], :one)
  scan = list_of([station(1, 21, "Охотники"), station(2, 11, "Охотник")], [], :one)
  moved = run_move(previous, scan)
  expected = [station(6, 21, "Охотники", is_locked: is_locked), station(5, 11, "Охотник")]
  expect moved.list == list_of(expected, [[6, 5]], :one)
  expect moved.report == """
    Kept 2 of 2 channels on the same number.

    Kept, with changes:
      5  Охотник   region 0  matched by name and region, scan 2
      6  Охотники  region 0  matched by name and region, scan 1

    """
}

test "a name that's cut down to spaces matches nothing" {
  padded = " ".repeat(16) + "Late"
  expect not is_same(padded, :one, each(copy padded, "Late", ""), each(Revision.all))
}

test "two spellings in the scan share a lock, though revision 1 would cut them differently" {
  found = [
    station(1, 10, "Télévision d'été", is_locked: true),
    station(2, 11, "Te\u{301}le\u{301}vision d'e\u{301}te\u{301}"),
  ]

  moved = run_move(list_of([], [], :one), list_of(found))
  expect moved.list.stations.all(each => each.is_locked)
}

// Returns whether channel 5 kept its number, and whether a change of name was reported.
fn kept_and_renamed(moved: Moved) -> (Bool, Bool) {
  (moved.list.stations.any(each => each.number == 5), moved.report.contains("was named"))
}

test "a station that can't be confused with it has no say in whether a name has changed" {
  (from, to, service) = (each(Revision.all), each(Revision.all), each(u16(10), 11))
  was = station(5, 10, each(Name.all).text)
  now = station(1, service, each(Name.all).text)
  alone = run_move(list_of([was], [], from), list_of([now], [], to))
  for name in Name.all {
    // One is in both lists, whole in each, and the other was in another region.
    stays = station(2, 20, name.text.first_bytes(16))
    leaves = station(2, 20, name.text, region: 1)
    beside_stays = run_move(list_of([was, stays], [], from), list_of([now, stays], [], to))
    beside_leaves = run_move(list_of([was, leaves], [], from), list_of([now], [], to))
    expect kept_and_renamed(beside_stays) == kept_and_renamed(alone)
    expect kept_and_renamed(beside_leaves) == kept_and_renamed(alone)
  }
}

// The ways to write a character, by hand, so that they don't come from the library that the code
// uses.
table Letter | lower: Str | upper: Str | lower_apart: Str  | upper_apart: Str {
  plain      | "e"        | "E"        | "e"               | "E"
  digit      | "4"        | "4"        | "4"               | "4"
  space      | " "        | " "        | " "               | " "
  acute      | "é"        | "É"        | "e\u{301}"        | "E\u{301}"
  two_marks  | "ế"        | "Ế"        | "e\u{302}\u{301}" | "Ê\u{301}"
  dot_below  | "ệ"        | "Ệ"        | "ê\u{323}"        | "E\u{323}\u{302}"
  horn       | "ờ"        | "Ờ"        | "ò\u{31b}"        | "O\u{31b}\u{300}"
  horn_dot   | "ự"        | "Ự"        | "ụ\u{31b}"        | "U\u{31b}\u{323}"
  cedilla    | "ḉ"        | "Ḉ"        | "ć\u{327}"        | "C\u{327}\u{301}"
  ogonek     | "ǭ"        | "Ǭ"        | "ō\u{328}"        | "O\u{328}\u{304}"
  sharp_s    | "ß"        | "ẞ"        | "ss"              | "SS"
  dotted_i   | "i\u{307}" | "İ"        | "i\u{307}"        | "I\u{307}"
  cyrillic   | "й"        | "Й"        | "и\u{306}"        | "И\u{306}"
  sigma      | "σ"        | "Σ"        | "ς"               | "Σ"
  kana       | "が"       | "が"       | "か\u{3099}"      | "か\u{3099}"
  emoji      | "📺"       | "📺"       | "📺"              | "📺"
}

type Form = lower | upper | lower_apart | upper_apart

fn Letter.written(self, form: Form) -> Str {
  match form {
    :lower => @lower
    :upper => @upper
    :lower_apart => @lower_apart
    :upper_apart => @upper_apart
  }
}

test "every two ways to write a letter are the same, at each byte around the cut" {
  (letter, from, to) = (each(Letter.all), each(Revision.all), each(Revision.all))
  for before in 10..=16 {
    start = "x".repeat(before)
    for ours in Form.all {
      for theirs in Form.all {
        was = "{start}{letter.written(ours)} TV"
        now = "{start}{letter.written(theirs)} TV"
        expect is_same(was, from, now, to)
      }
    }
  }
}

// What a name may go on with. `widest` is the most bytes that its first character takes in any
// spelling, and `accented` is the same if it may have had more accents than two bytes of it show.
table Next     | text: Str           | widest: Int | accented: Int {
  digit        | "4"                 | 1           | 1
  keycap       | "4\u{fe0f}\u{20e3}" | 1           | 1
  equals       | "="                 | 1           | 1
  not_equal    | "≠"                 | 3           | 3
  q            | "q"                 | 1           | 1
  q_acute      | "q\u{301}"          | 1           | 1
  j            | "J"                 | 1           | 2
  e            | "e"                 | 1           | 3
  b_acute      | "b\u{301}"          | 1           | 3
  acute        | "é"                 | 2           | 3
  acute_twice  | "é\u{301}"          | 2           | 3
  caron        | "č"                 | 2           | 2
  caron_apart  | "c\u{30c}"          | 2           | 3
  ogonek_tilde | "ą\u{303}"          | 2           | 3
  ogonek_dot   | "ą\u{323}"          | 3           | 3
  two_marks    | "e\u{302}\u{301}"   | 3           | 3
  o_slash      | "ø"                 | 2           | 2
  sharp_s      | "ß"                 | 3           | 3
  cyrillic     | "и"                 | 2           | 2
  cyrillic_o   | "о"                 | 2           | 2
  short_i      | "и\u{306}"          | 2           | 2
  stressed     | "и\u{301}"          | 2           | 2
  sigma        | "σ"                 | 2           | 2
  alpha        | "α"                 | 2           | 3  // As in polytonic Greek.
  hebrew       | "ש"                 | 2           | 2
  pointed      | "ש\u{5c1}"          | 3           | 2
  arabic       | "ي\u{651}\u{64e}"   | 2           | 2
  devanagari   | "रें"                 | 3           | 3
  thai         | "กี"                 | 3           | 3
  hangul       | "한"                | 3           | 3
  kana         | "か\u{3099}"        | 3           | 3
  heart        | "\u{2764}\u{fe0f}"  | 3           | 3
  emoji        | "📺"                | 4           | 4
}

test "a name is the start of a longer one just if the next character may not have fitted" {
  (next, revision, ending) = (each(Next.all), each(Revision.all), each("", "4", " TV"))
  for room in 0..=5 {
    short = "x".repeat(16 - room)
    long = "{short}{next.text}{ending}"
    stored = list_of([station(1, 10, long)], [], revision).stations[0].name

    // An accent takes two bytes.
    may_lack_accents =
      revision == :one and stored.size > 14 and "{short}{next.text}".starts_with(stored)
    is_hidden = room < if may_lack_accents { next.accented } else { next.widest }
    expect is_same(short, :one, long, revision) == is_hidden
    expect is_same(long, revision, short, :one) == is_hidden
  }
}

type Padding = Int where 0 <= it <= 3
type Filler = Int where 1 <= it <= 16
type Letters = List<(Letter, Form, Form)> where it.size <= 20

data Spelling { revision: Revision, leading: Padding, trailing: Padding }

fn Spelling.around(self, name: Str) -> Text {
  "{" ".repeat(@leading)}{name}{" ".repeat(@trailing)}"
}

test "case, spaces and accents make no difference, in any mix and either revision" (
  filler: Filler,
  letters: Letters,
  ours: Spelling,
  theirs: Spelling,
) {
  var was = "x".repeat(filler), now = "X".repeat(filler)
  for (letter, our_form, their_form) in letters {
    was.add(letter.written(our_form))
    now.add(letter.written(their_form))
  }

  expect is_same(ours.around(was), ours.revision, theirs.around(now), theirs.revision)
}

table Invisible | text: Str {
  emphasis_on   | "\u{86}"
  emphasis_off  | "\u{87}"
  soft_hyphen   | "\u{ad}"
  zero_width    | "\u{200b}"
  non_joiner    | "\u{200c}"
  joiner        | "\u{200d}"
  left_to_right | "\u{200e}"
  right_to_left | "\u{200f}"
  word_joiner   | "\u{2060}"
  byte_order    | "\u{feff}"
}

table LetterI   | text: Str {
  small         | "i"
  capital       | "I"
  dotless       | "ı"
  dotted        | "İ"
  dotted_apart  | "I\u{307}"
  lowered_apart | "i\u{307}"
}

// The same letter, as each of two lists writes it.
type Pair = letter(Letter, Form, Form) | i(LetterI, LetterI)
type Pairs = List<Pair> where it.size <= 12
type Insertions = List<(u8, Invisible)> where it.size <= 6

fn with_invisible(name: Str, insertions: Insertions) -> Text {
  var pieces = name.char_list().map(char => "{char}")
  for (place, invisible) in insertions {
    pieces.insert(Int(place) % (pieces.size + 1), invisible.text)
  }

  pieces.join("")
}

test "names that read the same are the same, in any list that holds them whole" (
  pairs: Pairs,
  ours: Spelling,
  theirs: Spelling,
  our_insertions: Insertions,
  their_insertions: Insertions,
) {
  var was = "x", now = "X"
  for pair in pairs {
    (our_letter, their_letter) = match pair {
      :letter(letter, a, b) => (letter.written(a), letter.written(b))
      :i(a, b) => (a.text, b.text)
    }

    was.add(our_letter)
    now.add(their_letter)
  }

  was = with_invisible(ours.around(was), our_insertions)
  now = with_invisible(theirs.around(now), their_insertions)
  from = if was.size <= 16 { ours.revision } else { :two }
  expect is_same(was, from, now, if now.size <= 16 { theirs.revision } else { :two })
}

test "each invisible character is ignored, and is no name by itself" {
  (mark, from, to) = (each(Invisible.all).text, each(Revision.all), each(Revision.all))
  expect is_same("Télé", from, "{mark} Te{mark}\u{301}lé", to)
  expect not is_same("{mark} {mark}", from, "{mark} {mark}", to)
  expect not is_same(mark.repeat(8), from, "{mark.repeat(8)}Late", to)
}

test "every way to write an i is one letter, whatever other accent it has" {
  (ours, theirs) = (each(LetterI.all).text, each(LetterI.all).text)
  for accent in ["", "\u{301}", "\u{323}", "\u{328}\u{301}"] {
    expect is_same("D{ours}{accent}z", :two, "D{theirs}{accent}z", :two)
    expect is_same("D{ours}{accent}z", :two, "D{theirs}z", :two) == accent.is_empty()
  }
}

test "a dot above still counts on another letter, or over another accent" {
  (dotted, bare) = each(("iż", "iz"), ("iz\u{307}", "iz"), ("í\u{307}", "í"))
  expect not is_same(dotted, :two, bare, :two)
}

test "these characters don't hide a cut that an accent has moved" {
  (was, now) = each(
    ("Tıélévision d'été", "Tİe\u{301}le\u{301}vision d'e\u{301}te\u{301}"),
    ("\u{86}Télé Ciné Été", "\u{ad}Te\u{301}le\u{301} Cine\u{301} E\u{301}te\u{301}"),
  )

  (from, to) = (each(Revision.all), each(Revision.all))
  expect is_same(was, from, now, to)
  expect is_same(now, from, was, to)
}

test "a name may have been cut before one of these characters, if the other name has it there" {
  next = each("ı", "İ", "\u{ad}", "\u{200b}")
  expect is_same(" Discovery Kids{next}TV", :one, "Discovery Kids{next}TV", :two)
}

test "no cut is guessed from one of these characters that neither name has there" {
  (short, long) = each(
    ("Discovery Sport", "Discovery Sporti"),
    ("Dıscovery Kids", "Dıscovery Kidsi"),
    ("Discovery Kidİ", "Discovery KidİX"),
    ("Discovery Ki\u{ad}", "Discovery Ki\u{ad}ds"),
  )

  // In revision 1, the longer name's last letter could have lost an accent.
  revision = each(Revision.all)
  expect not is_same(short, revision, long, :two)
  expect not is_same(long, :two, short, revision)
}

test "a name that's shown as no name matches nothing" {
  expect not is_same("\u{200b}", each(Revision.all), "\u{200b}", each(Revision.all))
}

test "invisible characters don't cost a station its number, lock or favorite" {
  known = [station(8, 80, "After Dark", is_locked: true), station(9, 90, "Late", is_locked: true)]
  (dark, late) = ("\u{86}After\u{87} Dark", "Late \u{200b}")
  previous = list_of(known, [[9, 8]])
  scan = list_of([station(1, 81, dark), station(2, 91, late)])
  moved = run_move(previous, scan)
  expected = [station(8, 81, dark, is_locked: true), station(9, 91, late, is_locked: true)]
  expect moved.list == list_of(expected, [[9, 8]])

  lines = moved.report.lines()
  expect lines[..3] == ["Kept 2 of 2 channels on the same number.", "", "Kept, with changes:"]
  expect lines.count(line => line.contains("  region 0  matched by name and region, scan ")) == 2
}

test "Turkish capitals make no difference, but another accent on an i does" {
  previous = list_of([station(8, 80, "Kırmızı", is_locked: true), station(9, 90, "Dizi")], [], :one)
  found = [station(1, 81, "KIRMIZI"), station(2, 91, "DİZİ"), station(3, 92, "Dízi")]
  expected = [
    station(8, 81, "KIRMIZI", is_locked: true),
    station(9, 91, "DİZİ"),
    station(10, 92, "Dízi"),
  ]

  expect run_move(previous, list_of(found)).list == list_of(expected)
}

test "a name with nothing but emphasis marks is blank" {
  previous = list_of([station(9, 90, "\u{86}\u{87}")])
  moved = run_move(previous, list_of([station(1, 91, "\u{86}\u{87}")]))
  expect moved.matches.fates == [:vanished] and moved.matches.roles == [:arrival]
  expect moved.list == list_of([station(10, 91, "\u{86}\u{87}")])
}
