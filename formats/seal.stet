// Wraps a save's body so that damage shows: a mark, the body's size, the body, and then the CRC-64
// of all that. The size catches any save that's cut off or added to, and the CRC any changed byte.
import crc

// "lapse v1", as a little-endian number. A later format gets a mark of its own.
const mark: u64 = 0x3176_2065_7370_616c

const header_size = 16
const checksum_size = 8

pub fn seal(body: [u8]) -> List<u8> {
  var sealed = List<u8>()
  sealed.reserve(header_size + body.size + checksum_size)
  sealed.put_le64(mark)
  sealed.put_le64(u64(body.size))
  sealed.extend(body)
  sealed.put_le64(crc.crc64(0, sealed))
  sealed
}

// Returns the body, or none if the bytes aren't just as `seal` left them.
pub fn unseal(sealed: [u8]) -> [u8]? {
  end = sealed.size - checksum_size
  if end < header_size { return none }
  if sealed.le64(0) != mark or sealed.le64(8) != u64(end - header_size) { return none }
  if sealed.le64(end) != crc.crc64(0, sealed[..end]) { return none }
  sealed[header_size..end]
}
