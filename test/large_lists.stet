// Nothing limits a list of frame types, so this lists every type twice on a large table,
// and then sends it a listed frame that has far too many tags and far too much payload.

import /tests/helpers/large_inputs { huge_frame, untrusted_ports }

const port_count = 4096
const list_size = 2 * 0x10000

fn main() -> u8 {
  every_type_twice = List.filled_by(list_size, n => u16(n % 0x10000))
  table = untrusted_ports(port_count).passing_frame_types(every_type_twice)

  sent = huge_frame(0xffff, header: [])
  var frame = copy sent
  told = table.rewrite_frame("ge-0/0/{port_count - 1}", edit frame)
  if told is none and frame == sent { return 0 }
  Log.line("the large frame wasn't passed as a small one is")
  1
}
