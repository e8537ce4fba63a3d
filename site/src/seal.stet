// Puts a text's size and checksum in front of it, so that one which was cut short or mistyped is
// refused, and never read as some other text.
import codec

// A stamp is four hex digits of size, and then eight of checksum.
const stamp_size = 12

pub const max_size = 65_535

// It's a prime, and under 2^32.
const modulus = 4_294_967_291

spec fn checksum_of(bytes: [u8]) -> Int {
  claim 0 <= result < modulus

  last = bytes.last() else return 1
  (checksum_of(bytes[..bytes.size - 1]) * 257 + last) % modulus
}

fn checksum(bytes: [u8]) -> u32 {
  claim result == checksum_of(bytes)

  var sum = 1
  for byte in bytes { sum = (sum * 257 + byte) % modulus }

  u32(sum)
}

fn stamp(body: [u8]) -> Text {
  require body.size <= max_size
  claim result.size == stamp_size

  var bytes = List<u8>()
  bytes.put_be16(u16(body.size))
  bytes.put_be32(checksum(body))
  codec.hex(bytes)
}

pub fn sealed(body: Str) -> Text {
  require body.size <= max_size
  claim unsealed(result) == some(body.bytes)

  stamp(body) + body
}

pub fn unsealed(text: [u8]) -> [u8]? {
  if not (stamp_size <= text.size <= stamp_size + max_size) { return none }
  body = text[stamp_size..]
  if text[..stamp_size] == stamp(body).bytes { body } else { none }
}

pub proof fn refuses_a_cut(text: [u8], size: Int) {
  require unsealed(text) is not none and 0 <= size < text.size

  claim unsealed(text[..size]) is none
}

pub spec fn differ_only_at(a: [u8], b: [u8], at: Int) -> Bool {
  a.size == b.size and 0 <= at < a.size and every i in 0..a.size { (a[i] != b[i]) == (i == at) }
}

pub proof fn refuses_a_slip(text: [u8], mistyped: [u8], at: Int) {
  require unsealed(text) is not none and differ_only_at(text, mistyped, at)

  claim unsealed(mistyped) is none

  if at >= stamp_size {
    checksums_differ(text[stamp_size..], mistyped[stamp_size..], at - stamp_size)
  }
}

proof fn checksums_differ(a: [u8], b: [u8], at: Int) {
  require differ_only_at(a, b, at)

  claim checksum_of(a) != checksum_of(b)

  last = a.size - 1
  if at < last { checksums_differ(a[..last], b[..last], at) }
}
