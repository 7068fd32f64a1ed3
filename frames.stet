// Rewrites the mark in an Ethernet frame, behind any VLAN tags.

part of remarker

const addresses_size = 12
const type_size = 2
const vlan_tag_size = 4

fn begins_vlan_tag(ether_type: u16) -> Bool { ether_type is 0x8100 | 0x88a8 | 0x9100 }

// IPv4, IPv6, ARP and VLAN tags are handled the same way whatever is listed.
fn is_built_in(ether_type: u16) -> Bool {
  ether_type is 0x0800 | 0x86dd | 0x0806 or begins_vlan_tag(ether_type)
}

// Rewrites, in place, a frame from the named port. Returns none for ARP or a listed type, which
// has no mark.
pub fn TrustTable.rewrite_frame(self, name: Str, edit frame: [u8]) -> Remarking?
    fails UnknownPort | Refusal {
  claim if @port(name) is some(found) {
    fails == (found.frame_refusal(old frame) is not none)
      and if succeeds { found.remarked_frame(old frame, frame, result) }
  } else {
    fails UnknownPort { .. }
  }

  claim if fails UnknownPort { name: missing } { missing == name and @port(name) is none }
  claim if fails Refusal(refusal) {
    @port(name) is some(found) and found.frame_refusal(old frame) == refusal
  }

  claim if fails { frame == old frame }

  port = @port(name) else fail UnknownPort { name }
  port.rewrite_frame(edit frame)
}

// Rewrites, in place, a frame without its trailing check sequence. Returns none for ARP or a
// listed type, which has no mark.
pub fn Port.rewrite_frame(self, edit frame: [u8]) -> Remarking? fails Refusal {
  claim fails == (@frame_refusal(old frame) is not none)
  claim if fails Refusal(refusal) { @frame_refusal(old frame) == refusal }
  claim if succeeds { @remarked_frame(old frame, frame, result) } else { frame == old frame }
  claim never allocates

  type_at = find_last_type(frame) else fail Refusal.cut_short(:in_frame_header)
  ether_type = frame.load_be16(type_at)

  // IP comes before the list, or listing it would honor every customer without the marked call.
  announced_version = match ether_type {
    0x0800 => 4
    0x86dd => 6
    0x0806 => return none  // ARP
    _ if @listed_types.has(ether_type) => return none
    else => fail Refusal.unsupported_type(ether_type)
  }

  edit packet = frame[type_at + type_size..]
  version = version_of(packet)
  if version != announced_version { fail Refusal.wrong_version(version) }
  remarking = @rewrite_packet(edit packet)
  proof packet_stays_put(old frame, frame, addresses_size)
  remarking
}

// Returns the position of the type that follows the tags, or none if that isn't all there.
fn find_last_type(frame: [u8]) -> Size? {
  claim if result is some(type_at) {
    type_at + 2 == packet_start(frame) <= frame.size
  } else {
    packet_start(frame) > frame.size
  }

  var at = addresses_size
  while begins_vlan_tag(try frame.be16(at)) { at += vlan_tag_size }

  at
}
