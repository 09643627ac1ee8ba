// Turns a file of either revision into a channel list, and back.
import ./channels { ChannelList, Damage }
import ./fields
import ./revision1
import ./revision2

pub fn decode(file: [u8]) -> ChannelList {
  rest = file.strip_prefix(fields.magic) else fail Damage.not_a_list
  revision = rest.first() else fail Damage.truncated
  match revision {
    1 => revision1.decode(file)
    2 => revision2.decode(file)
    else => fail Damage.unknown_revision(revision)
  }
}

pub fn encode(list: ChannelList) -> List<u8> {
  // The file reads back as this very list. That's checked on every call, so that what's proved of a
  // list also holds for what a television is given.
  claim decode(result) == list

  file = match list.revision {
    :one => revision1.encode(list)
    :two => revision2.encode(list)
  }

  read_back = decode(file) catch damage { panic("a list was written wrongly: {explain(damage)}") }
  if read_back != list { panic("a list was written as a different one") }
  file
}

pub fn explain(damage: Damage) -> Text {
  match damage {
    :not_a_list => "it isn't a channel list"
    :unknown_revision(revision) => "it has revision {revision}, and only 1 and 2 are known"
    :bad_checksum => "its checksum is wrong, so it's damaged or incomplete"
    :truncated => "it ends too early"
    :trailing_bytes => "it has extra bytes after its last record"
    :bad_quality(quality) => "a frequency's quality is {quality}, which is over 100"
    :bad_name => "a station's name isn't valid text"
    :bad_flags(flags) => "a station has the unknown flags {flags}"
    :channel_zero => "a station is on channel 0"
    :shared_number(number) => "two stations share channel {number}"
    :broken_favorites(list) => "the links of favorites {channels.favorites_letter(list)} are broken"
  }
}
