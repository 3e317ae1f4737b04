// Wraps a save's body so that damage shows: a mark, the body's size, the body, and then the CRC-64
// of all that. The size catches any save that's cut off or added to, and the CRC any changed byte.
import crc

// "lapse v1", as a little-endian number. A later format gets a mark of its own.
const mark: u64 = 0x3176_2065_7370_616c

const header_size = 16
const checksum_size = 8

pub fn seal(body: [u8]) -> List<u8> {
  claim never panics
  claim terminates
  claim is_sealed(result) and body_of(result) == body

  var sealed = List<u8>()
  sealed.reserve(header_size + body.size + checksum_size)
  sealed.put_le64(mark)
  sealed.put_le64(u64(body.size))
  sealed.extend(body)
  sealed.put_le64(crc.crc64(0, sealed))
  sealed
}

// Returns the body, or none if the bytes aren't just as `seal` left them.
pub fn unseal(sealed: [u8]) -> [u8]? {
  claim never panics
  claim terminates
  claim (result is not none) == is_sealed(sealed)
  claim if result is some(body) { body == body_of(sealed) }

  end = sealed.size - checksum_size
  if end < header_size { return none }
  if sealed.le64(0) != mark or sealed.le64(8) != u64(end - header_size) { return none }
  if sealed.le64(end) != crc.crc64(0, sealed[..end]) { return none }
  sealed[header_size..end]
}

pub spec fn is_sealed(sealed: [u8]) -> Bool {
  end = sealed.size - checksum_size
  end >= header_size
    and sealed.load_le64(0) == mark
    and sealed.load_le64(8) == end - header_size
    and sealed.load_le64(end) == crc.crc64_of(0, sealed[..end])
}

pub spec fn body_of(sealed: [u8]) -> [u8] {
  if is_sealed(sealed) { sealed[header_size..sealed.size - checksum_size] } else { [] }
}

// Neither a seal that's cut off nor one with more on the end is a seal.
pub proof fn a_cut_shows(whole: [u8], size: Int) {
  require 0 <= size < whole.size
  claim not (is_sealed(whole) and is_sealed(whole[..size]))
}

pub proof fn a_changed_byte_shows(sealed: [u8], at: Int, byte: u8) {
  require is_sealed(sealed), 0 <= at < sealed.size, byte != sealed[at]
  claim not is_sealed(sealed.with_item_at(at, byte))

  end = sealed.size - checksum_size
  if at < end { crc.crc64_shows_change(0, sealed[..end], at, byte) }
}
