// The checksum of an IPv4 header (RFC 791).

part of remarker

const checksum_at = 10

// Adds up the header's 16-bit words, and wraps each carry around to the lowest bit.
fn ones_complement_sum(header: [u8]) -> u16 {
  var sum: u16 = 0
  for word in 0..header.size / 2 {
    total = Int(sum) + header.load_be16(2 * word)
    sum = u16(if total > 0xffff { total - 0xffff } else { total })
  }

  sum
}

fn has_right_checksum(header: [u8]) -> Bool { ones_complement_sum(header) == 0xffff }

// Computes the checksum afresh. That would hide any damage, so check the old one first.
fn renew_checksum(edit header: [u8]) {
  require header.size >= checksum_at + 2

  header.store_be16(checksum_at, 0)
  header.store_be16(checksum_at, 0xffff - ones_complement_sum(header))
}
