// What an old number looks for among its station's signals, and in which order.
import ./channels { Ids }
import ./identity { Identity }
import ./names { Tag, Tags }

// The region counts for more than the name or the quality, since another region's edition has other
// programs. So each test of the name is tried in the owner's region before any is tried elsewhere.
pub type Likeness = in_region(NameTest) | anywhere(NameTest)

// Which of two names' tags have to be the same, in the order in which that's tried. `rank` is how
// close that makes two editions in one region.
pub table NameTest | rank: Int {
  start_and_whole  | 3
  start_bytes      | 2
  whole_spelling   | 1
  loose            | 0
  any_name         | 0
}

// The closest editions are given out first, and no rank is left out.
claim every name_test: NameTest {
  name_test.rank == max(NameTest.all[0].rank - Int(name_test), 0)
}

// How surely two are one edition, from 0 to 3. What revision 1 keeps of the names counts for more
// than the whole names, since a name that was cut can read like another edition's. Between two
// lists of revision 2, this is 3 for the same region and name, and otherwise 0.
pub spec fn closeness(a: Identity, b: Identity) -> Int {
  if a.region != b.region { return 0 }
  if a.name.whole_spelling == b.name.whole_spelling {
    return if a.name.start_bytes == b.name.start_bytes { 3 } else { 1 }
  }

  if a.name.start_bytes is not none and a.name.start_bytes == b.name.start_bytes { 2 } else { 0 }
}

// In the owner's region, a test finds every edition of its rank, and none that's less close.
pub proof fn rank_is_closeness(name_test: NameTest, station: Ids, was: Identity, now: Identity) {
  require name_test.rank > 0
  claim if Likeness.in_region(name_test).holds(station, was, now) {
    closeness(was, now) >= name_test.rank
  } else {
    closeness(was, now) != name_test.rank
  }
}

// What an entry and a signal must have in common. A likeness leaves none in what it doesn't ask
// for.
pub data Traits {
  station: Ids,
  region: u16? = none,
  loose: Tag? = none,
  whole_spelling: Tag? = none,
  start_bytes: Tag? = none,
}

pub spec fn Likeness.holds(self, station: Ids, was: Identity, now: Identity) -> Bool {
  @traits(station, was) is not none and @traits(station, now) == @traits(station, was)
}

// Returns none if nothing can have this likeness with `each`.
pub fn Likeness.traits(self, station: Ids, each: Identity) -> Traits? {
  match self {
    :in_region(name_test) => name_test.added_to(Traits { station, region: each.region }, each.name)
    :anywhere(:any_name) => Traits { station }
    // With only the name to go by, that has to be loosely the same too, and can't be blank.
    :anywhere(name_test) =>
      name_test.added_to(Traits { station, loose: some(try each.name.loose) }, each.name)
  }
}

// Two names that are too short to have been cut don't have the same start for that alone.
fn NameTest.added_to(self, traits: Traits, name: Tags) -> Traits? {
  match self {
    :start_and_whole => Traits {
      ..traits,
      start_bytes: name.start_bytes,
      whole_spelling: name.whole_spelling,
    }
    :start_bytes => Traits { ..traits, start_bytes: some(try name.start_bytes) }
    :whole_spelling => Traits { ..traits, whole_spelling: name.whole_spelling }
    :loose => Traits { ..traits, loose: name.loose }
    :any_name => traits
  }
}
