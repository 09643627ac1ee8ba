// Revision 1 of the file: fixed records, with the favorites linked through the stations.
import cursor { Cursor }
import ./channels { ChannelList, Damage, Frequency, Ids, Revision, Station }
import ./fields

const name_bytes = Revision.one.name_bytes
const list_count = Revision.one.favorite_lists
const end_of_list: u16 = 0xffff

// A link for each list of favorites.
type Links = [u16; 4]

// Reads a file whose magic and revision have been checked.
pub fn decode(file: [u8]) -> ChannelList {
  (covered, stored_checksum) = fields.split_checksum(file, 2)
  if stored_checksum.le16(0) != checksum(covered) { fail Damage.bad_checksum }
  read_body(covered[fields.header_bytes..]) catch cursor.Error(_) { fail Damage.truncated }
}

fn read_body(body: [u8]) -> ChannelList {
  var input = cursor.new(body)
  frequency_count = input.le16()
  heads = read_links(edit input)

  var frequencies = List<Frequency>(), station_counts = List<u16>()
  for _ in 0..frequency_count {
    frequencies.push(Frequency { kilohertz: input.le32(), quality: fields.quality(input.u8()) })
    station_counts.push(input.le16())
  }

  var stations = List<Station>(), links = List<Links>()
  for frequency, count in station_counts {
    for _ in 0..count {
      stations.push(read_station(edit input, frequency))
      links.push(read_links(edit input))
    }
  }

  if not input.is_at_end() { fail Damage.trailing_bytes }

  var favorites = List<List<Size>>()
  for list, head in heads {
    favorites.push(
      fields.follow_links(list, target(head), links.size, at => target(links[at][list]))
    )
  }

  ChannelList(:one, frequencies, stations, favorites)
}

fn read_station(edit input: Cursor, frequency: Size) -> Station {
  Station {
    frequency,
    ids: Ids { network: input.le16(), service: input.le16() },
    region: input.le16(),
    number: fields.number(input.le16()),
    is_locked: fields.is_locked(input.u8()),
    name: fields.name(without_padding(input.bytes(name_bytes))),
  }
}

fn without_padding(field: [u8]) -> [u8] {
  last = field.find_last_where(byte => byte != 0) else return []
  field[..last + 1]
}

fn read_links(edit input: Cursor) -> Links {
  [input.le16(), input.le16(), input.le16(), input.le16()]
}

fn target(link: u16) -> Size? {
  if link == end_of_list { none } else { Int(link) }
}

pub fn encode(list: ChannelList) -> List<u8> {
  require list.revision == :one

  var heads: Links = [end_of_list; 4], links = List.filled(list.stations.size, heads)
  for which in 0..list_count {
    for member in reverse list.favorites[which] {
      links[member][which] = replace(edit heads[which], u16(member))
    }
  }

  var file = copy fields.magic.bytes
  file.push(u8(list.revision.number))
  file.put_le16(u16(list.frequencies.size))
  for head in heads { file.put_le16(head) }

  station_counts = list.station_counts()
  for at, frequency in list.frequencies {
    file.put_le32(frequency.kilohertz)
    file.push(u8(frequency.quality))
    file.put_le16(u16(station_counts[at]))
  }

  for at, station in list.stations {
    put_station(edit file, station)
    for link in links[at] { file.put_le16(link) }
  }

  file.put_le16(checksum(file))
  file
}

fn put_station(edit file: List<u8>, station: Station) {
  file.put_le16(station.ids.network)
  file.put_le16(station.ids.service)
  file.put_le16(station.region)
  file.put_le16(u16(station.number))
  file.push(fields.flags(station.is_locked))
  file.extend(station.name)
  file.grow_by(name_bytes - station.name.size, 0)
}

fn checksum(covered: [u8]) -> u16 {
  var sum: u16 = 0
  for byte in covered { sum = sum +% u16(byte) }
  sum
}
