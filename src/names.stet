// Decides which names are the same, and gives those one tag. Revision 1 cuts a name at a count of
// bytes, so how much of it is left depends on how it was spelled, and no name can be judged without
// the others.
import graph { UnionFind }
import unicode
import ./channels { Revision }
import ./cut { Stored, cut_bytes, shortest_cut }
import ./spelling { have_same_whole_spelling, is_name, key_of }
import ./slices

// Returns whether names have to be compared as revision 1 would cut them. Wherever there's an
// `is_cut`, it's this.
pub fn is_cut_between(a: Revision, b: Revision) -> Bool {
  claim result == has_revision_1(a, b)

  a == :one or b == :one
}

pub spec fn has_revision_1(a: Revision, b: Revision) -> Bool { a == :one or b == :one }

// Names that are the same have the same tag.
pub type Tag = Size

// A name's tag in each sense of "the same". A name's "start" is its first 16 bytes, and has no tags
// between two lists of revision 2.
pub data Tags {
  // The widest sense, by which locks spread. It takes in both spellings below, whatever the cut may
  // hide, and the names that a third one links. It's none for a blank name.
  loose: Tag?,
  // The standard spelling of all of the name. It's none for a blank name.
  whole_spelling: Tag?,
  // The standard spelling of its start, by which an unlocked edition can excuse a signal from a
  // lock. It's none if the start is blank.
  start_spelling: Tag?,
  // The very bytes of its start, but for case, by which a number chooses among editions. It's none
  // if the name is too short to have been cut, and not if it's only blank.
  start_bytes: Tag?,
}

// Their first 16 bytes have one standard spelling.
pub spec fn have_same_start_spelling(a: Str, b: Str) -> Bool {
  is_name(a) and is_name(b) and have_same_whole_spelling(a.first_bytes(16), b.first_bytes(16))
}

// They're the same with no guess about what was cut off, and no third name to link them.
pub spec fn have_same_whole_or_start_spelling(a: Str, b: Str, is_cut: Bool) -> Bool {
  have_same_whole_spelling(a, b) or (is_cut and have_same_start_spelling(a, b))
}

// What's proved of two names' tags. Which other names a cut makes the same is only tested.
pub spec fn are_tagged_rightly(a: Str, a_tag: Tag?, b: Str, b_tag: Tag?, is_cut: Bool) -> Bool {
  opaque

  is_same = a_tag is not none and a_tag == b_tag
  if is_cut {
    if is_same {
      is_name(a) and is_name(b)
    } else {
      not (have_same_whole_spelling(a, b) or have_same_start_spelling(a, b))
    }
  } else {
    is_same == have_same_whole_spelling(a, b)
  }
}

// What's proved of two names' tags, in all four senses.
pub spec fn have_right_tags(a: Str, a_tags: Tags, b: Str, b_tags: Tags, is_cut: Bool) -> Bool {
  are_tagged_rightly(a, a_tags.loose, b, b_tags.loose, is_cut)
    and are_tagged_rightly(a, a_tags.whole_spelling, b, b_tags.whole_spelling, is_cut: false)
    and if is_cut {
      have_start_spellings_tagged(a, a_tags.start_spelling, b, b_tags.start_spelling)
        and have_start_bytes_tagged(a, a_tags.start_bytes, b, b_tags.start_bytes)
    } else {
      not a_tags.have_start() and not b_tags.have_start()
    }
}

spec fn Tags.have_start(self) -> Bool { @start_spelling is not none or @start_bytes is not none }

// What the tags make of `have_same_whole_or_start_spelling`.
pub spec fn Tags.share_whole_or_start_spelling(self, other: Tags) -> Bool {
  @loose is not none
    and @loose == other.loose
    and (@whole_spelling == other.whole_spelling
      or (@start_spelling is not none and @start_spelling == other.start_spelling))
}

pub fn tag_in_each_sense(names: [Stored], is_cut: Bool) -> List<Tags> {
  claim result.size == names.size
  claim every a in 0..names.size {
    every b in 0..names.size {
      have_right_tags(names[a].text, result[a], names[b].text, result[b], is_cut)
    }
  }

  whole = tags(names, is_cut: false)
  if not is_cut {
    return whole.map(tag => {
      Tags { loose: tag, whole_spelling: tag, start_spelling: none, start_bytes: none }
    })
  }

  (loose, spellings, bytes) =
    (tags(names, is_cut), start_spelling_tags(names), start_byte_tags(names))
  List.filled_by(names.size, at => Tags {
    loose: loose[at],
    whole_spelling: whole[at],
    start_spelling: spellings[at],
    start_bytes: bytes[at],
  })
}

// Returns each name's loose tag. Without the cut, that's the tag of its whole spelling.
fn tags(names: [Stored], is_cut: Bool) -> List<Tag?> {
  claim result.size == names.size
  claim every a in 0..names.size {
    every b in 0..names.size {
      are_tagged_rightly(names[a].text, result[a], names[b].text, result[b], is_cut)
    }
  }

  keys = names.map(name => key_of(name.text))
  var same = UnionFind.new()
  join_equal(edit same, keys)
  if is_cut {
    join_equal(edit same, names.map(name => key_of(name.text.first_bytes(cut_bytes))))
    join_pairs(edit same, cut.hidden_pairs(names, keys))
  }

  roots = same.labels(names.size)
  List.filled_by(names.size, at => if keys[at].is_empty() { none } else { roots[at] })
}

fn start_spelling_tags(names: [Stored]) -> List<Tag?> {
  claim result.size == names.size
  claim every a in 0..names.size {
    every b in 0..names.size {
      have_start_spellings_tagged(names[a].text, result[a], names[b].text, result[b])
    }
  }

  tags(names.map(name => Stored { ..name, text: name.text.first_bytes(cut_bytes) }), is_cut: false)
}

spec fn have_start_spellings_tagged(a: Str, a_tag: Tag?, b: Str, b_tag: Tag?) -> Bool {
  are_tagged_rightly(a.first_bytes(16), a_tag, b.first_bytes(16), b_tag, is_cut: false)
}

// Both are long enough to have been cut, and what revision 1 keeps of them differs only in case.
// Any space or invisible character counts here, since it says where the cut fell.
pub spec fn have_same_start_bytes(a: Str, b: Str) -> Bool {
  a.size >= 13
    and b.size >= 13
    and unicode.fold_simple(a.first_bytes(16)) == unicode.fold_simple(b.first_bytes(16))
}

spec fn have_start_bytes_tagged(a: Str, a_tag: Tag?, b: Str, b_tag: Tag?) -> Bool {
  opaque

  (a_tag == b_tag) == (have_same_start_bytes(a, b) or (a.size < 13 and b.size < 13))
    and (a_tag is none) == (a.size < 13)
}

fn start_byte_tags(names: [Stored]) -> List<Tag?> {
  claim result.size == names.size
  claim every a in 0..names.size {
    every b in 0..names.size {
      have_start_bytes_tagged(names[a].text, result[a], names[b].text, result[b])
    }
  }

  keys = names.map(name => unicode.fold_simple(name.text.first_bytes(cut_bytes)))
  tag_of = Map.of(slices.positions(keys), at => (keys[at], at))
  List.filled_by(names.size, at => {
    if names[at].text.size < shortest_cut { none } else { tag_of.get(keys[at]) }
  })
}

// Returns loose tags for the included names, as though the others weren't there. Those get none.
pub fn tags_among(names: [Stored], included: [Bool], is_cut: Bool) -> List<Tag?> {
  require included.size == names.size
  claim result.size == names.size
  claim every a in 0..names.size {
    every b in 0..names.size {
      if included[a] and included[b] {
        are_tagged_rightly(names[a].text, result[a], names[b].text, result[b], is_cut)
      }
    }
  }

  var tagged = List<Tag?>()
  tagged.grow_to(names.size, none)
  members = slices.positions(names).filter(at => included[at])
  put_at(edit tagged, members, tags(members.map(at => names[at]), is_cut))
  tagged
}

// Like `tags_among`, for each group by itself. A tag only means something within its group.
pub fn tags_by_group(names: [Stored], groups: [u16?], is_cut: Bool) -> List<Tag?> {
  require groups.size == names.size
  claim result.size == names.size
  claim every a in 0..names.size {
    every b in 0..names.size {
      if groups[a] is not none and groups[a] == groups[b] {
        are_tagged_rightly(names[a].text, result[a], names[b].text, result[b], is_cut)
      }
    }
  }

  var tagged = List<Tag?>()
  tagged.grow_to(names.size, none)
  by_group = slices.positions(names).group_by(at => groups[at])
  prove every group, members in by_group {
    members.all_distinct(at => at)
      and every at in members { at < names.size and groups[at] == group }
  }

  prove every at in 0..names.size {
    by_group.get(groups[at]) is some(members) and members.has(at)
  }

  for group, members in by_group {
    invariant tagged.size == names.size
    invariant every a in 0..names.size {
      every b in 0..names.size {
        if groups[a] is not none and groups[a] == groups[b] and not _rest.has(groups[a]) {
          are_tagged_rightly(names[a].text, tagged[a], names[b].text, tagged[b], is_cut)
        }
      }
    }

    if group is none { continue }
    put_at(edit tagged, members, tags(members.map(at => names[at]), is_cut))
  }

  tagged
}

fn put_at(edit all: List<Tag?>, places: [Size], values: [Tag?]) {
  proved require places.all_distinct(at => at) and values.size == places.size
  proved require every at in places { at < all.size }
  claim all.size == old all.size
  claim every place, at in places { all[at] == values[place] }
  claim every at in 0..all.size { places.has(at) or all[at] == (old all)[at] }

  for place, at in places { all[at] = values[place] }
}

// Returns whether two names are the same, with no third one to link them.
pub fn are_same(a: Stored, b: Stored) -> Bool {
  both = tags([a, b], is_cut_between(a.revision, b.revision))
  both[0] == both[1]
}

spec fn are_joined(same: UnionFind, a: Int, b: Int) -> Bool {
  same.smallest_in_set(a) == same.smallest_in_set(b)
}

spec fn keeps_joined(before: UnionFind, after: UnionFind) -> Bool {
  every a: Size {
    every b: Size {
      if are_joined(before, a, b) { are_joined(after, a, b) }
    }
  }
}

spec fn joins_only_equal(same: UnionFind, keys: [Text]) -> Bool {
  every a in 0..keys.size {
    every b in 0..keys.size {
      if are_joined(same, a, b) { keys[a] == keys[b] }
    }
  }
}

fn join_equal(edit same: UnionFind, keys: [Text]) {
  claim keeps_joined(old same, same)
  claim every a in 0..keys.size {
    every b in 0..keys.size {
      if keys[a].size > 0 and keys[a] == keys[b] { are_joined(same, a, b) }
    }
  }

  claim if joins_only_equal(old same, keys) { joins_only_equal(same, keys) }

  var first_with = Map<Text, Size>()
  for at, key in keys {
    invariant every each, first in first_with { first < at and keys[first] == each }
    invariant every earlier in 0..at {
      keys[earlier].size == 0
        or (first_with.get(keys[earlier]) is some(first) and are_joined(same, first, earlier))
    }

    if not key.is_empty() { _ = same.union(first_with.get_or_insert(key, at), at) }
  }
}

fn join_pairs(edit same: UnionFind, pairs: [(Size, Size)]) {
  claim keeps_joined(old same, same)

  for (a, b) in pairs { _ = same.union(a, b) }
}
