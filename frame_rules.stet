// What rewriting a frame has to do, for claims to refer to. Like the rules for a packet, it's kept
// apart from the code that it judges.

part of remarker

// Where the last type ends, which is past the end of a frame that's cut short.
pub spec fn packet_start(frame: [u8]) -> Int { end_of_types(frame, 12) }

spec fn end_of_types(frame: [u8], type_at: Int) -> Int {
  claim result >= type_at + 2
  claim result > frame.size or word_at(frame, result - 2) is not 0x8100 | 0x88a8 | 0x9100
  decreases max(frame.size - type_at, 0)

  is_tag = type_at + 2 <= frame.size and word_at(frame, type_at) is 0x8100 | 0x88a8 | 0x9100
  if is_tag { end_of_types(frame, type_at + 4) } else { type_at + 2 }
}

pub spec fn last_type_in(frame: [u8]) -> u16 { u16(word_at(frame, packet_start(frame) - 2)) }

pub spec fn packet_in(frame: [u8]) -> [u8] { frame[min(packet_start(frame), frame.size)..] }

// Whether a frame of this type is accepted with no mark.
pub spec fn Port.passes(self, ether_type: u16) -> Bool {
  ether_type == 0x0806 or (@lists(ether_type) and ether_type != 0x0800 and ether_type != 0x86dd)
}

// The first refusal that applies, if any does.
pub spec fn Port.frame_refusal(self, frame: [u8]) -> Refusal? {
  is_passed = packet_start(frame) <= frame.size and @passes(last_type_in(frame))
  if is_passed { none } else { frame_refusal(frame) }
}

// The same, when no types are listed.
pub spec fn frame_refusal(frame: [u8]) -> Refusal? {
  ether_type = last_type_in(frame)
  packet = packet_in(frame)
  if frame.size < packet_start(frame) { return :cut_short(:in_frame_header) }
  if ether_type == 0x0806 { return none }
  if ether_type != 0x0800 and ether_type != 0x86dd { return :unsupported_type(ether_type) }
  if packet.size > 0 and version_in(packet) != if ether_type == 0x0800 { 4 } else { 6 } {
    return :wrong_version(version_in(packet))
  }

  packet_refusal(packet)
}

// The port left alone a frame that it passes, or else rewrote the packet and nothing ahead of it.
pub spec fn Port.remarked_frame(self, before: [u8], after: [u8], told: Remarking?) -> Bool {
  start = packet_start(before)
  (told is none) == @passes(last_type_in(before))
    and @frame_refusal(after) is none
    and if told is some(remarking) {
      start <= before.size == after.size
        and after[..start] == before[..start]
        and packet_start(after) == start
        and @remarked(packet_in(before), packet_in(after), remarking)
    } else {
      after == before
    }
}

// Editing a packet doesn't move it.
proof fn packet_stays_put(before: [u8], after: [u8], type_at: Int) {
  require type_at >= 0, end_of_types(before, type_at) <= before.size, before.size == after.size
  require every at in 0..end_of_types(before, type_at) { after[at] == before[at] }

  claim end_of_types(after, type_at) == end_of_types(before, type_at)
  decreases max(before.size - type_at, 0)

  if end_of_types(before, type_at) > type_at + 2 { packet_stays_put(before, after, type_at + 4) }
}
