// Revision 2 of the file: stations inside their frequencies, and favorites in a pool of nodes.
import crc
import cursor { Cursor }
import ./channels { ChannelList, Damage, Frequency, Ids, Revision, Station }
import ./fields

const end_of_list: u32 = 0xffff_ffff

data Ends { first: Size?, last: Size? }
data Node { station: Size, previous: Size?, next: Size? }

// Reads a file whose magic and revision have been checked.
pub fn decode(file: [u8]) -> ChannelList {
  (covered, stored_checksum) = fields.split_checksum(file, 4)
  if stored_checksum.be32(0) != crc.crc32(0, covered) { fail Damage.bad_checksum }
  read_body(covered[fields.header_bytes..]) catch cursor.Error(_) { fail Damage.truncated }
}

fn read_body(body: [u8]) -> ChannelList {
  var input = cursor.new(body)
  var frequencies = List<Frequency>(), stations = List<Station>()
  frequency_count = input.be16()
  for frequency in 0..Int(frequency_count) {
    frequencies.push(Frequency { kilohertz: input.be32(), quality: fields.quality(input.u8()) })
    station_count = input.be16()
    for _ in 0..station_count { stations.push(read_station(edit input, frequency)) }
  }

  favorites = read_favorites(edit input)
  if not input.is_at_end() { fail Damage.trailing_bytes }
  ChannelList(:two, frequencies, stations, favorites)
}

fn read_station(edit input: Cursor, frequency: Size) -> Station {
  Station {
    frequency,
    ids: Ids { network: input.be16(), service: input.be16() },
    region: input.be16(),
    number: fields.number(input.be16()),
    is_locked: fields.is_locked(input.u8()),
    name: read_name(edit input),
  }
}

fn read_name(edit input: Cursor) -> Text {
  size = input.u8()
  fields.name(input.bytes(size))
}

fn read_favorites(edit input: Cursor) -> List<List<Size>> {
  var lists = List<Ends>(), nodes = List<Node>()
  for _ in 0..Revision.two.favorite_lists {
    lists.push(Ends { first: read_link(edit input), last: read_link(edit input) })
  }

  node_count = input.be32()
  for _ in 0..node_count {
    station = input.be16()
    nodes.push(Node { station, previous: read_link(edit input), next: read_link(edit input) })
  }

  var favorites = List<List<Size>>(), used = Set<Size>()
  for list, ends in lists {
    forward = fields.follow_links(list, ends.first, nodes.size, at => nodes[at].next)
    backward = fields.follow_links(list, ends.last, nodes.size, at => nodes[at].previous)
    if backward.reversed() != forward or forward.any(at => used.has(at)) {
      fail Damage.broken_favorites(list)
    }

    used.extend(forward)
    favorites.push(forward.map(at => nodes[at].station))
  }

  favorites
}

fn read_link(edit input: Cursor) -> Size? {
  link = input.be32()
  if link == end_of_list { none } else { Int(link) }
}

pub fn encode(list: ChannelList) -> List<u8> {
  require list.revision == :two

  var file = copy fields.magic.bytes
  file.push(u8(list.revision.number))
  file.put_be16(u16(list.frequencies.size))

  var written = 0
  for at, count in list.station_counts() {
    file.put_be32(list.frequencies[at].kilohertz)
    file.push(u8(list.frequencies[at].quality))
    file.put_be16(u16(count))
    for station in list.stations[written..written + count] { put_station(edit file, station) }
    written += count
  }

  put_favorites(edit file, list.favorites)
  file.put_be32(crc.crc32(0, file))
  file
}

fn put_station(edit file: List<u8>, station: Station) {
  file.put_be16(station.ids.network)
  file.put_be16(station.ids.service)
  file.put_be16(station.region)
  file.put_be16(u16(station.number))
  file.push(fields.flags(station.is_locked))
  file.push(u8(station.name.size))
  file.extend(station.name)
}

fn put_favorites(edit file: List<u8>, favorites: [List<Size>]) {
  var nodes = List<Node>()
  for members in favorites {
    var ends = Ends { first: none, last: none }
    for station in members {
      added = nodes.size
      nodes.push(Node { station, previous: ends.last, next: none })
      if ends.last is some(last) { nodes[last].next = added } else { ends.first = added }
      ends.last = added
    }

    put_link(edit file, ends.first)
    put_link(edit file, ends.last)
  }

  file.put_be32(u32(nodes.size))
  for node in nodes {
    file.put_be16(u16(node.station))
    put_link(edit file, node.previous)
    put_link(edit file, node.next)
  }
}

fn put_link(edit file: List<u8>, link: Size?) {
  file.put_be32(if link is some(node) { u32(node) } else { end_of_list })
}
