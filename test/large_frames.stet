// Nothing limits a frame's tags or its payload, so this rewrites one that has far too much of both.

import remarker { Remarking }
import /tests/helpers/large_inputs { huge_frame, untrusted_ports }

const ping: [u16; 10] = [
  0x45bb, 0x54, 0x1c46, 0x4000, 0x4001, 0x316c, 0xc000, 0x201, 0xc633, 0x6407,
]

const bleached_ping: [u16; 10] = [
  0x4503, 0x54, 0x1c46, 0x4000, 0x4001, 0x3224, 0xc000, 0x201, 0xc633, 0x6407,
]

fn main() -> u8 {
  var frame = huge_frame(0x0800, ping)
  bleached = huge_frame(0x0800, bleached_ping)

  told = untrusted_ports(1).rewrite_frame("ge-0/0/0", edit frame)
  if told == Remarking { version: :ipv4, arrived: 46, leaves: 0 } and frame == bleached { return 0 }
  Log.line("the large frame wasn't bleached as a small one is")
  1
}
