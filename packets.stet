// Rewrites the mark in a packet that starts at its IP header (RFC 791 and RFC 8200).

part of remarker

const min_ipv4_header_size = 20
const ipv6_header_size = 40

pub type IpVersion = ipv4 | ipv6

// What became of a packet's mark.
pub data Remarking { version: IpVersion, arrived: Mark, leaves: Mark }

// Rewrites, in place, a packet from the named port.
pub fn TrustTable.rewrite_packet(self, name: Str, edit packet: [u8]) -> Remarking
    fails UnknownPort | Refusal {
  claim if @port(name) is some(found) {
    fails == (packet_refusal(old packet) is not none)
      and if succeeds { found.remarked(old packet, packet, result) }
  } else {
    fails UnknownPort { .. }
  }

  claim if fails UnknownPort { name: missing } { missing == name and @port(name) is none }
  claim if fails Refusal(refusal) { packet_refusal(old packet) == refusal }
  claim if fails { packet == old packet }

  port = @port(name) else fail UnknownPort { name }
  port.rewrite_packet(edit packet)
}

// Rewrites a packet in place. Only its header has to be there, and the rest isn't read.
pub fn Port.rewrite_packet(self, edit packet: [u8]) -> Remarking fails Refusal {
  claim fails == (packet_refusal(old packet) is not none)
  claim if fails Refusal(refusal) { packet_refusal(old packet) == refusal }
  claim if succeeds { @remarked(old packet, packet, result) } else { packet == old packet }
  claim never allocates

  version = version_of(packet)
  match version {
    4 => @rewrite_ipv4(edit packet)
    6 => @rewrite_ipv6(edit packet)
    else => fail Refusal.wrong_version(version)
  }
}

fn version_of(packet: [u8]) -> u8 fails Refusal {
  first = packet.first() else fail Refusal.cut_short(:before_packet)
  first >> 4
}

fn Port.rewrite_ipv4(self, edit packet: [u8]) -> Remarking fails Refusal {
  require not packet.is_empty()
  proved require version_in(packet) == 4

  claim fails == (packet_refusal(old packet) is not none)
  claim if fails Refusal(refusal) { packet_refusal(old packet) == refusal }
  claim if succeeds { @remarked(old packet, packet, result) } else { packet == old packet }

  header_size = 4 * Int(packet[0] & 0x0f)
  if header_size < min_ipv4_header_size { fail Refusal.bad_header_length }
  if packet.size < header_size { fail Refusal.cut_short(:in_ip_header) }
  edit header = packet[..header_size]
  if not has_right_checksum(header) { fail Refusal.bad_checksum }

  arrived = header[1]
  leaves = @rewrite(arrived)

  // A right checksum of ffff would be renewed as 0000, so it's left alone if the mark is.
  if leaves != arrived {
    header[1] = leaves
    renew_checksum(edit header)
  }

  Remarking { version: :ipv4, arrived: mark_of(arrived), leaves: mark_of(leaves) }
}

fn Port.rewrite_ipv6(self, edit packet: [u8]) -> Remarking fails Refusal {
  proved require version_in(packet) == 6

  claim fails == (packet_refusal(old packet) is not none)
  claim if fails Refusal(refusal) { packet_refusal(old packet) == refusal }
  claim if succeeds { @remarked(old packet, packet, result) } else { packet == old packet }

  if packet.size < ipv6_header_size { fail Refusal.cut_short(:in_ip_header) }

  // The traffic class is the second half of one byte, and the first half of the next.
  arrived = ((packet[0] & 0x0f) << 4) | (packet[1] >> 4)
  leaves = @rewrite(arrived)
  packet[0] = (packet[0] & 0xf0) | (leaves >> 4)
  packet[1] = ((leaves & 0x0f) << 4) | (packet[1] & 0x0f)

  Remarking { version: :ipv6, arrived: mark_of(arrived), leaves: mark_of(leaves) }
}
