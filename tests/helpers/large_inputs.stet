// Tables and frames that are large enough to show a cost. This isn't a .tests file, so that the
// programs in test/ can import it too.

import remarker { PortSetting, TrustTable }

const tag_count = 10_000_000
const payload_size = 64 << 20

// The ports are named ge-0/0/0, ge-0/0/1 and so on.
pub fn untrusted_ports(count: Int) -> TrustTable {
  TrustTable.new(List.filled_by(count, n => PortSetting { name: "ge-0/0/{n}", trust: :untrusted }))
}

// Returns a frame with far too many VLAN tags ahead of its type, and far too much payload.
pub fn huge_frame(ether_type: u16, header: [u16]) -> List<u8> {
  var frame = List.filled(12, u8(2))
  for _ in 0..tag_count { frame.put_be32(0x8100_e00a) }
  frame.put_be16(ether_type)
  for word in header { frame.put_be16(word) }
  frame.grow_by(payload_size, 0xbb)
  frame
}
