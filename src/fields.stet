// The fields that both revisions of the file have. FORMAT.md describes them.
import ./channels { Damage, Number, Quality }

pub const magic: Str = "CHAN"
pub const header_bytes = 5  // The magic and the revision.

pub fn quality(stored: u8) -> Quality { Quality.of(stored) else fail Damage.bad_quality(stored) }

pub fn number(stored: u16) -> Number { Number.of(stored) else fail Damage.channel_zero }

pub fn is_locked(flags: u8) -> Bool {
  if flags > 1 { fail Damage.bad_flags(flags) }
  flags == 1
}

pub fn flags(has_lock: Bool) -> u8 {
  if has_lock { 1 } else { 0 }
}

pub fn name(stored: [u8]) -> Text {
  if stored.has(0) { fail Damage.bad_name }
  stored.utf8() else fail Damage.bad_name
}

// Splits a file into what its checksum covers, and the checksum.
pub fn split_checksum(file: [u8], checksum_bytes: Size) -> ([u8], [u8]) {
  if file.size < header_bytes + checksum_bytes { fail Damage.truncated }
  (file[..file.size - checksum_bytes], file[file.size - checksum_bytes..])
}

// Returns the positions along a linked list of favorites, among `count` records. Fails if a link
// leads outside the records, or if the list never ends.
pub fn follow_links(list: Size, first: Size?, count: Size, next: fn(Size) -> Size?) -> List<Size> {
  var visited = List<Size>(), link = first
  while link is some(at) {
    if at >= count or visited.size == count { fail Damage.broken_favorites(list) }
    visited.push(at)
    link = next(at)
  }

  visited
}
