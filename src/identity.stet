// What a station is recognized by, and which station of a scan an old one has become.
import ./channels { ChannelList, Ids, Station }
import ./names { Stored, Tag }

// `name` is none if the station's is blank.
pub data Identity { ids: Ids, name: Tag?, region: u16 }

// A name and a region.
pub type Label = (Tag, u16)

// Two stations aren't alike just because neither has a name.
pub fn Identity.label(self) -> Label? { (try @name, @region) }

// The identity of each station of the old list, and of the scan.
pub data Identities { known: List<Identity>, found: List<Identity> }

// The identities have the stations' identifiers and regions, and tags that agree with their names.
pub spec fn are_faithful(
  known: [Identity],
  found: [Identity],
  previous: ChannelList,
  scan: ChannelList,
) -> Bool {
  is_cut = previous.revision == :one or scan.revision == :one
  have_ids_and_regions(known, previous.stations)
    and have_ids_and_regions(found, scan.stations)
    and have_names(known, previous.stations, known, previous.stations, is_cut)
    and have_names(known, previous.stations, found, scan.stations, is_cut)
    and have_names(found, scan.stations, found, scan.stations, is_cut)
}

spec fn have_ids_and_regions(these: [Identity], stations: [Station]) -> Bool {
  these.size == stations.size and every at, station in stations {
    these[at].ids == station.ids and these[at].region == station.region
  }
}

spec fn have_names(
  ours: [Identity],
  our_stations: [Station],
  theirs: [Identity],
  their_stations: [Station],
  is_cut: Bool,
) -> Bool {
  ours.size == our_stations.size
    and theirs.size == their_stations.size
    and every a in 0..ours.size {
      every b in 0..theirs.size {
        names.are_tagged_rightly(
          our_stations[a].name,
          ours[a].name,
          their_stations[b].name,
          theirs[b].name,
          is_cut,
        )
      }
    }
}

pub fn identify(previous: ChannelList, scan: ChannelList) -> Identities {
  claim are_faithful(result.known, result.found, previous, scan)

  is_cut = previous.revision == :one or scan.revision == :one
  tags = names.tags(stored_names(previous) + stored_names(scan), is_cut)
  Identities {
    known: identities(previous.stations, tags[..previous.stations.size]),
    found: identities(scan.stations, tags[previous.stations.size..]),
  }
}

fn stored_names(list: ChannelList) -> List<Stored> {
  list.stations.map(station => Stored { text: station.name, revision: list.revision })
}

fn identities(stations: [Station], tags: [Tag?]) -> List<Identity> {
  List.filled_by(stations.size, at => {
    Identity { ids: stations[at].ids, name: tags[at], region: stations[at].region }
  })
}

// Maps the identifiers of each old station that's recognized with confidence to those that it has
// in the scan.
pub fn successors(known: [Identity], found: [Identity]) -> Map<Ids, Ids> {
  known_ids = Set.of(known.map(each => each.ids))
  found_ids = Set.of(found.map(each => each.ids))
  missing = known.filter(each => not found_ids.has(each.ids))
  unfamiliar = found.filter(each => not known_ids.has(each.ids))

  var successor_of = Map<Ids, Ids>()
  for ids in known_ids.intersection(found_ids) { successor_of[ids] = ids }

  // A name and a region only count if they leave no choice, in either direction.
  backward = namesakes(unfamiliar, missing)
  for ids, namesake in namesakes(missing, unfamiliar) {
    if namesake is :only(new_ids) and backward.get(new_ids) == :only(ids) {
      successor_of[ids] = new_ids
    }
  }

  successor_of
}

type Namesake = only(Ids) | several

// Maps each station in `ours` to the stations in `theirs` that share a label with it, if any do.
fn namesakes(ours: [Identity], theirs: [Identity]) -> Map<Ids, Namesake> {
  var by_label = Map<Label, Namesake>()
  for each in theirs {
    note(edit by_label, each.label() else continue, :only(each.ids))
  }

  var by_ids = Map<Ids, Namesake>()
  for each in ours {
    label = each.label() else continue
    note(edit by_ids, each.ids, by_label.get(label) else continue)
  }

  by_ids
}

fn note<K: Key + Copy>(edit seen: Map<K, Namesake>, key: K, namesake: Namesake) {
  from key

  edit noted = seen.get_or_insert(key, namesake)
  if noted != namesake { noted = :several }
}
