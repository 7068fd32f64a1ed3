// Rewrites the mark in an Ethernet frame, behind any VLAN tags.

part of remarker

const addresses_size = 12
const type_size = 2
const vlan_tag_size = 4

const ipv4_type: u16 = 0x0800
const ipv6_type: u16 = 0x86dd
const arp_type: u16 = 0x0806
const customer_tag_type: u16 = 0x8100  // 802.1Q
const service_tag_type: u16 = 0x88a8   // 802.1ad
const q_in_q_type: u16 = 0x9100        // The outer tag that some switches used before 802.1ad

fn begins_vlan_tag(ether_type: u16) -> Bool {
  ether_type == customer_tag_type or ether_type == service_tag_type or ether_type == q_in_q_type
}

// Rewrites, in place, a frame from the named port. Returns none for ARP or a listed type, which
// has no mark.
pub fn TrustTable.rewrite_frame(self, name: Str, edit frame: [u8]) -> Remarking?
    fails UnknownPort | Refusal {
  claim if @port(name) is some(found) {
    fails == (found.frame_refusal(old frame) is not none)
      and if succeeds { found.remarked_frame(old frame, frame, result) }
  } else {
    fails UnknownPort { .. }
  }

  claim if fails UnknownPort { name: missing } { missing == name and @port(name) is none }
  claim if fails Refusal(refusal) {
    @port(name) is some(found) and found.frame_refusal(old frame) == refusal
  }

  claim if fails { frame == old frame }

  port = @port(name) else fail UnknownPort { name }
  port.rewrite_frame(edit frame)
}

// Rewrites, in place, a frame without its trailing check sequence. Returns none for ARP or a
// listed type, which has no mark.
pub fn Port.rewrite_frame(self, edit frame: [u8]) -> Remarking? fails Refusal {
  claim fails == (@frame_refusal(old frame) is not none)
  claim if fails Refusal(refusal) { @frame_refusal(old frame) == refusal }
  claim if succeeds { @remarked_frame(old frame, frame, result) } else { frame == old frame }
  claim never allocates

  type_at = find_last_type(frame) else fail Refusal.cut_short(:in_frame_header)
  ether_type = frame.load_be16(type_at)

  // Passing IP would honor every customer without the marked call. `passing_frame_types` keeps IP
  // out of the list, and matching it ahead of the list is a second guard.
  announced_version = match ether_type {
    remarker.ipv4_type => 4
    remarker.ipv6_type => 6
    remarker.arp_type => return none
    _ if @listed_types.has(ether_type) => return none
    else => fail Refusal.unsupported_type(ether_type)
  }

  edit packet = frame[type_at + type_size..]
  version = version_of(packet)
  if version != announced_version { fail Refusal.wrong_version(version) }
  remarking = @rewrite_packet(edit packet)
  proof packet_stays_put(old frame, frame, addresses_size)
  remarking
}

// Returns the position of the type that follows the tags, or none if that isn't all there.
fn find_last_type(frame: [u8]) -> Size? {
  claim if result is some(type_at) {
    type_at + 2 == packet_start(frame) <= frame.size
  } else {
    packet_start(frame) > frame.size
  }

  var at = addresses_size
  while begins_vlan_tag(try frame.be16(at)) { at += vlan_tag_size }

  at
}
