// What rewriting a packet has to do, for claims to refer to. It shares nothing with the code that
// it judges, but for the port's rewrite of one byte.

part of remarker

spec fn byte_at(bytes: [u8], at: Int) -> u8 { bytes.get(at) else 0 }

pub spec fn version_in(packet: [u8]) -> u8 { byte_at(packet, 0) / 16 }

pub spec fn header_size_in(packet: [u8]) -> Int {
  if version_in(packet) == 4 { 4 * (byte_at(packet, 0) % 16) } else { 40 }
}

pub spec fn traffic_class_in(packet: [u8]) -> u8 {
  if version_in(packet) == 4 {
    byte_at(packet, 1)
  } else {
    byte_at(packet, 0) % 16 * 16 + byte_at(packet, 1) / 16
  }
}

// The first refusal that applies, if any does.
pub spec fn packet_refusal(packet: [u8]) -> Refusal? {
  version = version_in(packet)
  header_size = header_size_in(packet)
  if packet.size == 0 { return :cut_short(:before_packet) }
  if version != 4 and version != 6 { return :wrong_version(version) }
  if header_size < 20 { return :bad_header_length }
  if packet.size < header_size { return :cut_short(:in_ip_header) }
  if version == 4 and not sums_to_ffff(packet[..header_size]) { return :bad_checksum }
  none
}

// Nothing differs but the six mark bits and an IPv4 checksum.
pub spec fn differ_only_in_mark(before: [u8], after: [u8]) -> Bool {
  before.size == after.size and every at in 0..before.size {
    if version_in(before) == 4 {
      at == 10
        or at == 11
        or if at == 1 { before[1] % 4 == after[1] % 4 } else { before[at] == after[at] }
    } else if at == 0 {
      before[0] / 16 == after[0] / 16
    } else if at == 1 {
      before[1] % 64 == after[1] % 64
    } else {
      before[at] == after[at]
    }
  }
}

// The port turned one sound packet into the other, and told its caller the truth.
pub spec fn Port.remarked(self, before: [u8], after: [u8], told: Remarking) -> Bool {
  traffic_class_in(after) == @rewrite(traffic_class_in(before))
    and differ_only_in_mark(before, after)
    and packet_refusal(after) is none
    and (told.version is :ipv4) == (version_in(before) == 4)
    and told.arrived == traffic_class_in(before) / 4
    and told.leaves == traffic_class_in(after) / 4
    and if told.leaves == told.arrived {
      after == before
    } else {
      // Of the right checksums, only ffff isn't what computing it afresh gives.
      told.version is :ipv6 or word_at(after, 10) != 0xffff
    }
}
