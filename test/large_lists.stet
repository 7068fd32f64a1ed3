// Nothing limits a list of frame types, so this lists every type twice on a large table,
// and then sends it a listed frame that has far too many tags and far too much payload.

import remarker { PortSetting, TrustTable }

const port_count = 4096
const list_size = 2 * 0x10000
const tag_count = 10_000_000
const payload_size = 64 << 20

fn main() -> u8 {
  settings = List.filled_by(port_count, n => PortSetting { name: "port {n}", trust: :untrusted })
  every_type = List.filled_by(list_size, n => u16(n % 0x10000))
  table = TrustTable.new(settings).passing_frame_types(every_type)

  var sent = List.filled(12, u8(2))
  for _ in 0..tag_count { sent.put_be32(0x8100_e00a) }
  sent.put_be16(0xffff)
  sent.grow_by(payload_size, 0xbb)

  var frame = copy sent
  told = table.rewrite_frame("port {port_count - 1}", edit frame)
  if told is none and frame == sent { return 0 }
  Log.line("the large frame wasn't passed as a small one is")
  1
}
