// What a station is recognized by, and which station of a scan an old one has become.
import ./channels { ChannelList, Ids, Station }
import ./cut { Stored }
import ./names { Tag, Tags }
import ./verdicts { Verdicts, is_spoken_for }

// A station is "open" if the choices leave it to be recognized, which is done as though the others
// weren't in the lists. A "stray" is an open station whose identifiers are then in just one of
// them. A third name can link two others, so those stations' names get loose tags of their own.
pub data Identity {
  ids: Ids,
  region: u16,
  name: Tags,  // Among all stations, for locks and for the choice among duplicates.
  is_open: Bool,
  open_name: Tag?,   // Among the open stations, for doubts.
  stray_name: Tag?,  // Among the region's strays, for a match by name.
} where is_open or (open_name is none and stray_name is none)

// A name and a region.
pub type Label = (Tag, u16)

// Two stations aren't alike just because neither has a name.
pub fn Identity.label(self) -> Label? { (try @name.loose, @region) }

fn Identity.stray_label(self) -> Label? { (try @stray_name, @region) }

// The identity of each station of the old list, and of the scan.
pub data Identities { known: List<Identity>, found: List<Identity> }

// The identities have the stations' identifiers and regions, and tags that agree with their names.
pub spec fn are_faithful(
  known: [Identity],
  found: [Identity],
  previous: ChannelList,
  scan: ChannelList,
) -> Bool {
  is_cut = names.has_revision_1(previous.revision, scan.revision)
  have_ids_and_regions(known, previous.stations)
    and have_ids_and_regions(found, scan.stations)
    and have_names(known, previous.stations, known, previous.stations, is_cut)
    and have_names(known, previous.stations, found, scan.stations, is_cut)
    and have_names(found, scan.stations, found, scan.stations, is_cut)
    and have_open_and_stray_names(known, previous.stations, found, scan.stations, is_cut)
}

pub spec fn have_ids_and_regions(these: [Identity], stations: [Station]) -> Bool {
  these.size == stations.size and every at, station in stations {
    these[at].ids == station.ids and these[at].region == station.region
  }
}

// The open ones are the entries that have no verdict, and the stations that none leads to.
pub spec fn are_open(
  known: [Identity],
  found: [Identity],
  verdicts: Verdicts,
  scan: ChannelList,
) -> Bool {
  (every entry, was in known { was.is_open == not verdicts.has(entry) })
    and every now in found { now.is_open == not is_spoken_for(now.ids, verdicts, scan) }
}

spec fn have_names(
  ours: [Identity],
  our_stations: [Station],
  theirs: [Identity],
  their_stations: [Station],
  is_cut: Bool,
) -> Bool {
  ours.size == our_stations.size
    and theirs.size == their_stations.size
    and every a, our in our_stations {
      every b, their in their_stations {
        names.have_right_tags(our.name, ours[a].name, their.name, theirs[b].name, is_cut)
      }
    }
}

// These tags only have to be right for an entry and a signal that were tagged together.
spec fn have_open_and_stray_names(
  known: [Identity],
  old_stations: [Station],
  found: [Identity],
  new_stations: [Station],
  is_cut: Bool,
) -> Bool {
  opaque

  known.size == old_stations.size
    and found.size == new_stations.size
    and every entry, was in known {
      every signal, now in found {
        (a, b) = (old_stations[entry], new_stations[signal])
        are_both_open = was.is_open and now.is_open
        are_strays_together = a.region == b.region and is_stray(was, found) and is_stray(now, known)
        (not are_both_open
            or names.are_tagged_rightly(a.name, was.open_name, b.name, now.open_name, is_cut))
          and (not are_strays_together
            or names.are_tagged_rightly(a.name, was.stray_name, b.name, now.stray_name, is_cut))
      }
    }
}

spec fn is_stray(each: Identity, others: [Identity]) -> Bool {
  each.is_open and not has_station(others, each.ids)
}

pub fn identify(
  previous: ChannelList,
  scan: ChannelList,
  verdicts: Verdicts = Map(),
) -> Identities {
  claim are_faithful(result.known, result.found, previous, scan)
  claim are_open(result.known, result.found, verdicts, scan)

  is_cut = names.is_cut_between(previous.revision, scan.revision)
  stations = previous.stations + scan.stations
  stored = stored_names(previous) + stored_names(scan)
  tags = names.tag_in_each_sense(stored, is_cut)

  (old_ids, new_ids) = (open_entries(previous, verdicts), open_signals(scan, verdicts))
  open = (old_ids + new_ids).map(ids => ids is not none)
  open_tags = if verdicts.is_empty() {
    tags.map(each => each.loose)
  } else {
    names.tags_among(stored, open, is_cut)
  }

  regions = stray_regions(previous, old_ids, new_ids) + stray_regions(scan, new_ids, old_ids)
  stray_tags = names.tags_by_group(stored, regions, is_cut)
  all = List.filled_by(stations.size, at => {
    Identity {
      ids: stations[at].ids,
      region: stations[at].region,
      name: tags[at],
      is_open: open[at],
      open_name: open_tags[at],
      stray_name: stray_tags[at],
    }
  })

  (known, found) = (all[..previous.stations.size], all[previous.stations.size..])
  Identities { known, found }
}

fn stored_names(list: ChannelList) -> List<Stored> {
  list.stations.map(station => Stored { text: station.name, revision: list.revision })
}

// Returns each entry's identifiers, if it's open.
fn open_entries(previous: ChannelList, verdicts: Verdicts) -> List<Ids?> {
  List.filled_by(previous.stations.size, entry => {
    if verdicts.has(entry) { none } else { previous.stations[entry].ids }
  })
}

// Returns each signal's identifiers, if it's open.
fn open_signals(scan: ChannelList, verdicts: Verdicts) -> List<Ids?> {
  claim result.size == scan.stations.size
  claim every signal, now in scan.stations {
    result[signal] == if is_spoken_for(now.ids, verdicts, scan) { none } else { some(now.ids) }
  }

  leads = Set.of(verdicts.values().map(verdict => verdict.lead(scan)))
  scan.stations.map(now => if leads.has(now.ids) { none } else { now.ids })
}

// Returns the region of each open station whose identifiers aren't open in the other list.
fn stray_regions(list: ChannelList, ours: [Ids?], theirs: [Ids?]) -> List<u16?> {
  proved require ours.size == list.stations.size
  claim result.size == ours.size
  claim every at, ids in ours {
    result[at] == if ids is none or theirs.has(ids) { none } else { some(list.stations[at].region) }
  }

  other_ids = Set.of(theirs)
  List.filled_by(ours.size, at => {
    if ours[at] is none or other_ids.has(ours[at]) { none } else { list.stations[at].region }
  })
}

pub spec fn has_station(these: [Identity], ids: Ids) -> Bool {
  any each in these { each.is_open and each.ids == ids }
}

spec fn are_namesakes(a: Identity, b: Identity) -> Bool {
  a.stray_name is not none and a.stray_name == b.stray_name and a.region == b.region
}

// The two stations have the same name and region, on some signal of each.
spec fn share_label(ours: [Identity], our_ids: Ids, theirs: [Identity], their_ids: Ids) -> Bool {
  any a in ours {
    any b in theirs {
      a.ids == our_ids and b.ids == their_ids and are_namesakes(a, b)
    }
  }
}

// One station's identifiers are gone, the other's are new, and they share a name and a region.
spec fn may_have_become(known: [Identity], was: Ids, found: [Identity], now: Ids) -> Bool {
  not has_station(found, was)
    and not has_station(known, now)
    and share_label(known, was, found, now)
}

// The rule for recognizing a station: by its identifiers, or else by a name and a region that fit
// no other station, in either list.
pub spec fn has_become(known: [Identity], was: Ids, found: [Identity], now: Ids) -> Bool {
  if was == now { return has_station(known, was) and has_station(found, now) }
  may_have_become(known, was, found, now)
    and (every other: Ids {
      other == now or not may_have_become(known, was, found, other)
    })
    and (every other: Ids {
      other == was or not may_have_become(known, other, found, now)
    })
}

// Maps the identifiers of each open station that's recognized with confidence to those that it has
// in the scan.
pub fn successors(known: [Identity], found: [Identity]) -> Map<Ids, Ids> {
  claim every was: Ids {
    every now: Ids {
      (result.get(was) == now) == has_become(known, was, found, now)
    }
  }

  known_ids = Set.of(known.filter(each => each.is_open).map(each => each.ids))
  found_ids = Set.of(found.filter(each => each.is_open).map(each => each.ids))
  missing = known.filter(each => not found_ids.has(each.ids))
  unfamiliar = found.filter(each => not known_ids.has(each.ids))

  prove every was: Ids {
    every now: Ids {
      share_label(missing, was, unfamiliar, now) == may_have_become(known, was, found, now)
    }
  }

  prove every was: Ids {
    every now: Ids {
      share_label(unfamiliar, now, missing, was) == may_have_become(known, was, found, now)
    }
  }

  var successor_of = Map<Ids, Ids>()
  unchanged = known_ids.intersection(found_ids)
  for ids in unchanged {
    invariant every was: Ids {
      every now: Ids {
        (successor_of.get(was) == now)
          == (was == now and known_ids.has(was) and found_ids.has(was) and not _rest.has(was))
      }
    }

    successor_of[ids] = ids
  }

  // A name and a region only count if they leave no choice, in either direction.
  backward = namesakes(unfamiliar, missing)
  forward = namesakes(missing, unfamiliar)
  prove every was: Ids {
    every now: Ids {
      (forward.get(was) == :only(now) and backward.get(now) == :only(was))
        == (was != now and has_become(known, was, found, now))
    }
  }

  for ids, namesake in forward {
    invariant every was: Ids {
      every now: Ids {
        (successor_of.get(was) == now)
          == (has_become(known, was, found, now) and (was == now or not _rest.has(was)))
      }
    }

    if namesake is :only(new_ids) and backward.get(new_ids) == :only(ids) {
      successor_of[ids] = new_ids
    }
  }

  successor_of
}

type Namesake = only(Ids) | several

// `noted` sums up the stations that pass a test: that there's none, or only this one, or several.
spec fn sums_up(noted: Namesake?, passes: fn(Ids) -> Bool) -> Bool {
  match noted {
    none => every ids: Ids { not passes(ids) }
    some(:only(one)) => passes(one) and every ids: Ids { ids == one or not passes(ids) }
    some(:several) => any a: Ids {
      any b: Ids { a != b and passes(a) and passes(b) }
    }
  }
}

spec fn has_label(these: [Identity], ids: Ids, label: Label) -> Bool {
  any each in these {
    each.ids == ids and each.stray_name == label.0 and each.region == label.1
  }
}

// Maps each station in `ours` to the stations in `theirs` that share a label with it, if any do.
fn namesakes(ours: [Identity], theirs: [Identity]) -> Map<Ids, Namesake> {
  claim every ids: Ids {
    sums_up(result.get(ids), other => share_label(ours, ids, theirs, other))
  }

  var by_label = Map<Label, Namesake>()
  for at, each in theirs {
    invariant every label: Label {
      sums_up(by_label.get(label), other => has_label(theirs[..at], other, label))
    }

    note(edit by_label, each.stray_label() else continue, :only(each.ids))
  }

  var by_ids = Map<Ids, Namesake>()
  for at, each in ours {
    invariant every ids: Ids {
      sums_up(by_ids.get(ids), other => share_label(ours[..at], ids, theirs, other))
    }

    label = each.stray_label() else continue
    note(edit by_ids, each.ids, by_label.get(label) else continue)
  }

  by_ids
}

fn note<K: Key + Copy>(edit seen: Map<K, Namesake>, key: K, namesake: Namesake) {
  from key

  edit noted = seen.get_or_insert(key, namesake)
  if noted != namesake { noted = :several }
}
