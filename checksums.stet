// The checksum of an IPv4 header (RFC 791).

part of remarker

const checksum_at = 10

// The big-endian 16-bit word at this position. Bytes that aren't there count as 0.
pub spec fn word_at(bytes: [u8], at: Int) -> Int {
  256 * Int(bytes.get(at) else 0) + Int(bytes.get(at + 1) else 0)
}

// The ordinary sum of the first few words.
pub spec fn word_sum(bytes: [u8], count: Int) -> Int {
  claim result >= 0

  if count <= 0 { 0 } else { word_sum(bytes, count - 1) + word_at(bytes, 2 * count - 2) }
}

// A carry that wraps around takes ffff off the sum. So the one's-complement sum is ffff just when
// the ordinary one is a positive multiple of that.
pub spec fn sums_to_ffff(header: [u8]) -> Bool {
  sum = word_sum(header, header.size / 2)
  sum > 0 and sum % 0xffff == 0
}

// Adds up the header's 16-bit words, and wraps each carry around to the lowest bit.
fn ones_complement_sum(header: [u8]) -> u16 {
  claim result % 0xffff == word_sum(header, header.size / 2) % 0xffff
  claim (result == 0) == (word_sum(header, header.size / 2) == 0)

  var sum: u16 = 0
  for word in 0..header.size / 2 {
    total = Int(sum) + header.load_be16(2 * word)
    sum = u16(if total > 0xffff { total - 0xffff } else { total })
  }

  sum
}

fn has_right_checksum(header: [u8]) -> Bool {
  claim result == sums_to_ffff(header)

  ones_complement_sum(header) == 0xffff
}

// Computes the checksum afresh. That would hide any damage, so check the old one first.
fn renew_checksum(edit header: [u8]) {
  require header.size >= checksum_at + 2

  claim differ_only_in_checksum(header, old header)
  claim sums_to_ffff(header)

  // Where 0000 and ffff would both be right, a fresh checksum is 0000.
  claim if header[0] != 0 { word_at(header, checksum_at) != 0xffff }

  header.store_be16(checksum_at, 0)
  spec zeroed = header
  header.store_be16(checksum_at, 0xffff - ones_complement_sum(header))
  proof checksum_adds_to_sum(zeroed, header, header.size / 2)
}

spec fn differ_only_in_checksum(a: [u8], b: [u8]) -> Bool {
  a.size == b.size and every at in 0..a.size { at == 10 or at == 11 or a[at] == b[at] }
}

proof fn checksum_adds_to_sum(zeroed: [u8], header: [u8], count: Int) {
  require differ_only_in_checksum(zeroed, header), word_at(zeroed, checksum_at) == 0

  claim word_sum(header, count)
    == word_sum(zeroed, count) + if count > 5 { word_at(header, checksum_at) } else { 0 }
  claim if count > 0 { word_sum(zeroed, count) >= word_at(zeroed, 0) }

  if count > 0 { checksum_adds_to_sum(zeroed, header, count - 1) }
}
