// The package's promises, proved of the calls that a user makes. They're worded apart from the
// code's own definitions, so a byte's mark is `byte / 4` here, and its congestion bits `byte % 4`.

import ./remarker { Port, PortSetting, Refusal, Remarking, Summary, Trust, TrustTable, UnknownPort }

pub proof fn congestion_bits_are_never_altered(table: TrustTable, name: Text, byte: u8) {
  require table.port(name) is not none

  claim table.rewrite(name, byte) % 4 == byte % 4
}

pub proof fn a_second_rewrite_changes_nothing(table: TrustTable, name: Text, byte: u8) {
  require table.port(name) is not none

  claim table.rewrite(name, table.rewrite(name, byte)) == table.rewrite(name, byte)
}

// Follows a packet from the rows that an engineer wrote to the mark that it leaves with.
pub fn mark_sent_on(settings: [PortSetting], row: PortSetting, byte: u8) -> u8 {
  require settings.has(row)

  claim succeeds == remarker.is_valid(settings)
  claim if succeeds {
    obeys(row.trust, byte / 4, result) and allows(row.trust, result)
  }

  TrustTable.new(settings).rewrite(row.name, byte) / 4
}

// The same, when the marked call has named some ports.
pub fn mark_sent_on_after_honoring(
  settings: [PortSetting],
  premium: [Text],
  row: PortSetting,
  byte: u8,
) -> u8 {
  require settings.has(row)

  claim succeeds == (remarker.is_valid(settings) and can_honor(settings, premium))
  claim if succeeds {
    if row.trust is :untrusted and premium.has(row.name) {
      result == byte / 4
    } else {
      obeys(row.trust, byte / 4, result) and allows(row.trust, result)
    }
  }

  TrustTable.new(settings).honoring_customer_marks(premium).rewrite(row.name, byte) / 4
}

// Follows the rows that an engineer wrote to the summaries that they review.
pub fn summaries_after_honoring(settings: [PortSetting], premium: [Text]) -> List<Summary> {
  claim succeeds == (remarker.is_valid(settings) and can_honor(settings, premium))
  claim if succeeds { result.size == settings.size }
  claim if succeeds {
    every at, row in settings { describes(result[at], row, is_named: premium.has(row.name)) }
  }

  TrustTable.new(settings).honoring_customer_marks(premium).summaries()
}

// Each name is that of a row, which isn't mapped.
spec fn can_honor(settings: [PortSetting], premium: [Text]) -> Bool {
  every name in premium {
    any row in settings { row.name == name and row.trust is not :mapped(_) }
  }
}

// The summary has the row's name and its label, and a port that's shown as untrusted does bleach.
spec fn describes(summary: Summary, row: PortSetting, is_named: Bool) -> Bool {
  summary.port == row.name and match summary.treatment {
    :trusted => row.trust is :trusted
    :untrusted => row.trust is :untrusted
      and not is_named
      and every output in summary.outputs { output == 0 }
    :mapped => row.trust is :mapped(_)
    :honored => row.trust is :untrusted and is_named
  }
}

// The port did as its row says.
spec fn obeys(trust: Trust, incoming: Int, outgoing: Int) -> Bool {
  match trust {
    :trusted => outgoing == incoming
    :untrusted => outgoing == 0
    :mapped(translation) => (every rule in translation.rules {
      if rule.from == incoming { outgoing == rule.to }
    })
      and (outgoing == translation.otherwise
        or any rule in translation.rules { rule.from == incoming })
  }
}

// Whatever a customer sends, it can't get a mark that the engineer didn't write in its port's row.
spec fn allows(trust: Trust, outgoing: Int) -> Bool {
  match trust {
    :trusted => true
    :untrusted => outgoing == 0
    :mapped(translation) => outgoing == translation.otherwise
      or any rule in translation.rules { rule.to == outgoing }
  }
}

// Follows a whole packet from the rows that an engineer wrote to the bytes that leave.
pub fn send_packet(settings: [PortSetting], premium: [Text], row: PortSetting, edit packet: [u8]) {
  require settings.has(row)

  claim succeeds
    == (remarker.is_valid(settings)
      and can_honor(settings, premium)
      and remarker.packet_refusal(old packet) is none)
  claim if succeeds {
    leaves_safely(row, premium, old packet, packet)
  } else {
    packet == old packet
  }

  table = TrustTable.new(settings).honoring_customer_marks(premium)
  _told = table.rewrite_packet(row.name, edit packet)
  proof remarking_is_safe(table, row, premium, old packet, packet, _told)
}

// The same for a frame, with no types listed. Only ARP gets through without having its packet
// rewritten.
pub fn send_frame(settings: [PortSetting], premium: [Text], row: PortSetting, edit frame: [u8]) {
  require settings.has(row)
  spec start = remarker.packet_start(old frame)

  claim succeeds
    == (remarker.is_valid(settings)
      and can_honor(settings, premium)
      and remarker.frame_refusal(old frame) is none)
  claim if fails or remarker.last_type_in(old frame) == 0x0806 {
    frame == old frame
  } else {
    frame[..start] == (old frame)[..start]
      and leaves_safely(row, premium, (old frame)[start..], frame[start..])
  }

  table = TrustTable.new(settings).honoring_customer_marks(premium)
  if table.rewrite_frame(row.name, edit frame) is some(_told) {
    proof remarking_is_safe(table, row, premium, (old frame)[start..], frame[start..], _told)
  }
}

// The congestion bits are kept, the mark is the one that the row calls for, and nothing is damaged.
spec fn leaves_safely(row: PortSetting, premium: [Text], before: [u8], after: [u8]) -> Bool {
  if before.size < 20 or after.size != before.size { return false }
  is_ipv4 = before[0] / 16 == 4
  header_size = 4 * (before[0] % 16)
  (incoming, others_before) = mark_and_other_bits(before, is_ipv4)
  (outgoing, others_after) = mark_and_other_bits(after, is_ipv4)

  others_after == others_before
    and (every at in 2..before.size { after[at] == before[at] or (is_ipv4 and 10 <= at <= 11) })
    and (if is_ipv4 {
      header_size <= after.size and remarker.sums_to_ffff(after[..header_size])
    })
    and if row.trust is :untrusted and premium.has(row.name) {
      outgoing == incoming
    } else {
      obeys(row.trust, incoming, outgoing) and allows(row.trust, outgoing)
    }
}

// Splits the first two bytes. Their other ten bits include the version and the congestion bits.
spec fn mark_and_other_bits(packet: [u8], is_ipv4: Bool) -> (Int, Int) {
  word = remarker.word_at(packet, 0)
  if is_ipv4 {
    (word / 4 % 64, word / 256 * 4 + word % 4)
  } else {
    (word / 64 % 64, word / 4096 * 64 + word % 64)
  }
}

proof fn remarking_is_safe(
  table: TrustTable,
  row: PortSetting,
  premium: [Text],
  before: [u8],
  after: [u8],
  told: Remarking,
) {
  require remarker.packet_refusal(before) is none
  require table.port(row.name) is some(port)
    and port.trust == row.trust
    and port.is_honored == (row.trust is :untrusted and premium.has(row.name))
    and port.remarked(before, after, told)

  claim leaves_safely(row, premium, before, after)

  is_ipv4 = before[0] / 16 == 4
  prove mark_and_other_bits(before, is_ipv4).0 == told.arrived
  prove mark_and_other_bits(after, is_ipv4).0 == told.leaves
}

// Whatever the call does, a later hop can still tell that an IPv4 header is damaged.
pub fn damage_is_never_hidden(table: TrustTable, name: Text, edit packet: [u8], words: Int) {
  require 1 <= words <= 15, 4 * words <= packet.size, packet[0] == 0x40 + words

  claim packet[0] == (old packet)[0]
  claim remarker.sums_to_ffff(packet[..4 * words])
    == remarker.sums_to_ffff((old packet)[..4 * words])

  _ = table.rewrite_packet(name, edit packet)
}

// Returns whether a packet that was accepted is accepted again, and left as it is.
pub fn a_second_rewrite_keeps_a_packet(table: TrustTable, name: Text, edit packet: [u8]) -> Bool {
  claim result

  _ = table.rewrite_packet(name, edit packet) catch _ { return true }
  once = copy packet
  told = table.rewrite_packet(name, edit packet) catch _ { return false }
  packet == once and told.leaves == told.arrived
}

pub fn a_second_rewrite_keeps_a_frame(table: TrustTable, name: Text, edit frame: [u8]) -> Bool {
  claim result

  _ = table.rewrite_frame(name, edit frame) catch _ { return true }
  once = copy frame
  told = table.rewrite_frame(name, edit frame) catch _ { return false }
  frame == once and told?.leaves == told?.arrived
}

// Follows a frame through a table that has types listed both before and after the marked call.
pub fn send_frame_with_types_listed(
  settings: [PortSetting],
  first: [u16],
  premium: [Text],
  second: [u16],
  row: PortSetting,
  edit frame: [u8],
) -> Remarking? {
  require settings.has(row)
  spec start = remarker.packet_start(old frame)
  spec ether_type = remarker.last_type_in(old frame)
  spec is_passed = start <= (old frame).size
    and not is_ip(ether_type)
    and (ether_type == 0x0806 or first.has(ether_type) or second.has(ether_type))

  claim succeeds
    == (remarker.is_valid(settings)
      and can_honor(settings, premium)
      and (is_passed or remarker.frame_refusal(old frame) is none))
  claim if succeeds { (result is none) == is_passed }
  claim if fails or is_passed {
    frame == old frame
  } else {
    frame[..start] == (old frame)[..start]
      and leaves_safely(row, premium, (old frame)[start..], frame[start..])
  }

  table = TrustTable.new(settings)
    .passing_frame_types(first)
    .honoring_customer_marks(premium)
    .passing_frame_types(second)
  told = try table.rewrite_frame(row.name, edit frame)
  proof remarking_is_safe(table, row, premium, (old frame)[start..], frame[start..], told)
  told
}

spec fn is_ip(ether_type: u16) -> Bool { ether_type is 0x0800 | 0x86dd }

// However a table was made, it can't be used to get an IP packet past its port's rewrite.
pub fn no_mark_means_unchanged_and_not_ip(
  table: TrustTable,
  name: Text,
  edit frame: [u8],
) -> Remarking? {
  claim if succeeds and result is none {
    frame == old frame and not is_ip(remarker.last_type_in(frame))
  }

  table.rewrite_frame(name, edit frame)
}

// A frame whose type isn't on a list is handled by the rules of the table from before that list.
pub fn send_unlisted_frame(
  table: TrustTable,
  listed: [u16],
  name: Text,
  edit frame: [u8],
) -> Remarking? {
  proved require not listed.has(remarker.last_type_in(frame))

  claim if table.port(name) is some(before) {
    fails == (before.frame_refusal(old frame) is not none)
      and (if fails Refusal(refusal) { before.frame_refusal(old frame) == refusal })
      and if succeeds {
        before.remarked_frame(old frame, frame, result)
      } else {
        frame == old frame
      }
  } else {
    fails UnknownPort { .. }
  }

  table.passing_frame_types(listed).rewrite_frame(name, edit frame)
}

// Apart from the types that they show, the summaries stay as they were.
pub proof fn listing_keeps_bytes_and_summaries(
  table: TrustTable,
  listed: [u16],
  name: Text,
  byte: u8,
) {
  require table.port(name) is not none

  spec before = table.summaries()
  spec after = table.passing_frame_types(listed).summaries()

  claim table.passing_frame_types(listed).rewrite(name, byte) == table.rewrite(name, byte)
  claim after.size == before.size
  claim every at, summary in before {
    summary == Summary { ..after[at], passed_types: summary.passed_types }
  }
}

// However a port was made, its summary shows a frame's type just when the port accepts that frame
// and a port with no list would refuse it.
pub proof fn a_summary_hides_no_way_in(port: Port, frame: [u8]) {
  require remarker.packet_start(frame) <= frame.size

  claim shows(port.summary(), remarker.last_type_in(frame))
    == (port.frame_refusal(frame) is none and remarker.frame_refusal(frame) is not none)
}

// Follows two lists from the calls that gave them to the summaries that an engineer reviews.
pub fn summaries_with_types_listed(
  settings: [PortSetting],
  first: [u16],
  premium: [Text],
  second: [u16],
) -> List<Summary> {
  claim succeeds == (remarker.is_valid(settings) and can_honor(settings, premium))
  claim if succeeds { result.size == settings.size }
  claim if succeeds {
    every summary in result {
      every ether_type: u16 {
        shows(summary, ether_type)
          == ((first.has(ether_type) or second.has(ether_type))
            and ether_type is not 0x0800 | 0x0806 | 0x8100 | 0x86dd | 0x88a8 | 0x9100)
      }
    }
  }

  TrustTable.new(settings)
    .passing_frame_types(first)
    .honoring_customer_marks(premium)
    .passing_frame_types(second)
    .summaries()
}

spec fn shows(summary: Summary, ether_type: u16) -> Bool {
  any run in summary.passed_types { run.first <= ether_type <= run.last }
}
