// Nothing limits a frame's tags or its payload, so this rewrites one that has far too much of both.

import remarker { PortSetting, Remarking, TrustTable }

const tag_count = 10_000_000
const payload_size = 64 << 20

fn frame_with(header: [u16]) -> List<u8> {
  var frame = List.filled(12, u8(2))
  for _ in 0..tag_count { frame.put_be32(0x8100_e00a) }
  frame.put_be16(0x0800)
  for word in header { frame.put_be16(word) }
  frame.grow_by(payload_size, 0xbb)
  frame
}

fn main() -> u8 {
  table = TrustTable.new([PortSetting { name: "home", trust: :untrusted }])
  var frame =
    frame_with([0x45bb, 0x54, 0x1c46, 0x4000, 0x4001, 0x316c, 0xc000, 0x201, 0xc633, 0x6407])
  bleached =
    frame_with([0x4503, 0x54, 0x1c46, 0x4000, 0x4001, 0x3224, 0xc000, 0x201, 0xc633, 0x6407])

  told = table.rewrite_frame("home", edit frame)
  if told == Remarking { version: :ipv4, arrived: 46, leaves: 0 } and frame == bleached { return 0 }
  Log.line("the large frame wasn't bleached as a small one is")
  1
}
