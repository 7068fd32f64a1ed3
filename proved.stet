// The package's promises, proved of the calls that a user makes. They're worded apart from the
// code's own definitions, so a byte's mark is `byte / 4` here, and its congestion bits `byte % 4`.
//
// The sections are bytes, packets and frames, lists of frame types, and summaries. The terms that
// they use come last. The rules are numbered as in NOTES.md. What the marked call changes (rule 5)
// is claimed in honoring.stet, and when a table is refused (rule 6) in trust_tables.stet.

import ./remarker { Port, PortSetting, Refusal, Remarking, Summary, Trust, TrustTable, UnknownPort }

// The rows that an engineer wrote, and the calls that are then made on their table, in this order.
// A call whose argument is none isn't made at all, so a claim about every Setup also holds for a
// program that bans the marked call, or that lists no types.
pub data Setup {
  rows: List<PortSetting>,
  first_list: List<u16>?,
  premium: List<Text>?,
  second_list: List<u16>?,
}

fn Setup.table(self) -> TrustTable {
  // The proofs about frames and summaries are much quicker when they can start from this.
  claim if succeeds {
    every name: Text {
      if result.port(name) is some(port) {
        every ether_type: u16 {
          port.lists(ether_type) == (@lists(ether_type) and remarker.listing_has_effect(ether_type))
        }
      }
    }
  }

  var table = TrustTable.new(@rows)
  if @first_list is some(types) { table = table.passing_frame_types(types) }
  if @premium is some(names) { table = table.honoring_customer_marks(names) }
  if @second_list is some(types) { table = table.passing_frame_types(types) }
  table
}

// ---- Bytes ----

// Rule 1. The congestion bits are kept.
pub proof fn congestion_bits_are_never_altered(table: TrustTable, name: Text, byte: u8) {
  require table.port(name) is not none

  claim table.rewrite(name, byte) % 4 == byte % 4
}

// Rules 2 and 3. An untrusted mark is bleached, and only an allowed one leaves. This follows a byte
// from the rows that an engineer wrote to the mark that it leaves with.
pub fn mark_sent_on(setup: Setup, row: PortSetting, byte: u8) -> u8 {
  require setup.rows.has(row)

  claim succeeds == setup.is_accepted()
  claim if succeeds { is_right_mark(setup, row, byte / 4, result) }

  setup.table().rewrite(row.name, byte) / 4
}

// Rule 4. A byte that has been rewritten stays as it is.
pub proof fn a_second_rewrite_changes_nothing(table: TrustTable, name: Text, byte: u8) {
  require table.port(name) is not none

  claim table.rewrite(name, table.rewrite(name, byte)) == table.rewrite(name, byte)
}

// ---- Packets and frames ----

// Rules 1 to 3, and 8. Follows a packet from the rows to the bytes that leave.
pub fn send_packet(setup: Setup, row: PortSetting, edit packet: [u8]) {
  require setup.rows.has(row)

  claim succeeds == (setup.is_accepted() and remarker.packet_refusal(old packet) is none)
  claim if succeeds { leaves_safely(setup, row, old packet, packet) } else { packet == old packet }

  table = setup.table()
  _told = table.rewrite_packet(row.name, edit packet)
  proof remarking_is_safe(table, setup, row, old packet, packet, _told)
}

// The same for a frame. Only ARP and listed types get through without having a packet rewritten.
pub fn send_frame(setup: Setup, row: PortSetting, edit frame: [u8]) -> Remarking? {
  require setup.rows.has(row)
  spec start = remarker.packet_start(old frame)
  spec ether_type = remarker.last_type_in(old frame)
  spec is_passed = start <= (old frame).size
    and not is_ip(ether_type)
    and (ether_type == 0x0806 or setup.lists(ether_type))

  claim succeeds
    == (setup.is_accepted() and (is_passed or remarker.frame_refusal(old frame) is none))
  claim if succeeds { (result is none) == is_passed }
  claim if fails or is_passed {
    frame == old frame
  } else {
    frame[..start] == (old frame)[..start]
      and leaves_safely(setup, row, (old frame)[start..], frame[start..])
  }

  table = setup.table()
  told = try table.rewrite_frame(row.name, edit frame)
  proof remarking_is_safe(table, setup, row, (old frame)[start..], frame[start..], told)
  told
}

// Rule 4. Returns whether a packet that was accepted is accepted again, and left as it is.
pub fn a_second_rewrite_keeps_a_packet(table: TrustTable, name: Text, edit packet: [u8]) -> Bool {
  claim result

  _ = table.rewrite_packet(name, edit packet) catch _ { return true }
  once = copy packet
  told = table.rewrite_packet(name, edit packet) catch _ { return false }
  packet == once and told.leaves == told.arrived
}

// The same for a frame.
pub fn a_second_rewrite_keeps_a_frame(table: TrustTable, name: Text, edit frame: [u8]) -> Bool {
  claim result

  _ = table.rewrite_frame(name, edit frame) catch _ { return true }
  once = copy frame
  told = table.rewrite_frame(name, edit frame) catch _ { return false }
  frame == once and told?.leaves == told?.arrived
}

// Rule 8. Whatever the call does, a later hop can still tell that an IPv4 header is damaged.
pub fn damage_is_never_hidden(table: TrustTable, name: Text, edit packet: [u8], words: Int) {
  require 1 <= words <= 15, 4 * words <= packet.size, packet[0] == 0x40 + words

  claim packet[0] == (old packet)[0]
  claim remarker.sums_to_ffff(packet[..4 * words])
    == remarker.sums_to_ffff((old packet)[..4 * words])

  _ = table.rewrite_packet(name, edit packet)
}

// ---- Lists of frame types ----

// Rules 2 and 8. However a table was made, it can't get an IP packet past its port's rewrite.
pub fn no_mark_means_unchanged_and_not_ip(
  table: TrustTable,
  name: Text,
  edit frame: [u8],
) -> Remarking? {
  claim if succeeds and result is none {
    frame == old frame and not is_ip(remarker.last_type_in(frame))
  }

  table.rewrite_frame(name, edit frame)
}

// A frame whose type isn't on a list is handled by the rules of the table from before that list.
pub fn send_unlisted_frame(
  table: TrustTable,
  listed: [u16],
  name: Text,
  edit frame: [u8],
) -> Remarking? {
  proved require not listed.has(remarker.last_type_in(frame))

  claim if table.port(name) is some(before) {
    fails == (before.frame_refusal(old frame) is not none)
      and (if fails Refusal(refusal) { before.frame_refusal(old frame) == refusal })
      and if succeeds {
        before.remarked_frame(old frame, frame, result)
      } else {
        frame == old frame
      }
  } else {
    fails UnknownPort { .. }
  }

  table.passing_frame_types(listed).rewrite_frame(name, edit frame)
}

// Bytes are rewritten as before, and nothing changes in a summary but the types that it shows.
pub proof fn listing_keeps_all_but_passed_types(
  table: TrustTable,
  listed: [u16],
  name: Text,
  byte: u8,
) {
  require table.port(name) is not none

  spec before = table.summaries()
  spec after = table.passing_frame_types(listed).summaries()

  claim table.passing_frame_types(listed).rewrite(name, byte) == table.rewrite(name, byte)
  claim after.size == before.size
  claim every at, summary in before {
    summary == Summary { ..after[at], passed_types: summary.passed_types }
  }
}

// ---- Summaries ----

// Rule 7. Follows the rows and the lists to the summaries that an engineer reviews. That a summary
// has its port's outputs is claimed in summaries.stet.
pub fn summaries_of(setup: Setup) -> List<Summary> {
  claim succeeds == setup.is_accepted()
  claim if succeeds { result.size == setup.rows.size }
  claim if succeeds {
    every at, row in setup.rows { describes(result[at], row, is_named: setup.names(row)) }
  }

  claim if succeeds {
    every summary in result {
      every ether_type: u16 {
        shows(summary, ether_type)
          == (setup.lists(ether_type)
            and ether_type is not 0x0800 | 0x0806 | 0x8100 | 0x86dd | 0x88a8 | 0x9100)
      }
    }
  }

  setup.table().summaries()
}

// Rule 7. However a port was made, its summary shows a frame's type just when the port accepts that
// frame and a port with no list would refuse it.
pub proof fn a_summary_hides_no_way_in(port: Port, frame: [u8]) {
  require remarker.packet_start(frame) <= frame.size

  claim shows(port.summary(), remarker.last_type_in(frame))
    == (port.frame_refusal(frame) is none and remarker.frame_refusal(frame) is not none)
}

// ---- Terms for a setup ----

// The rows are valid, and each name that's given to the marked call is a row that isn't mapped.
spec fn Setup.is_accepted(self) -> Bool {
  remarker.is_valid(@rows)
    and if @premium is some(names) {
      every name in names {
        any row in @rows { row.name == name and row.trust is not :mapped(_) }
      }
    }
}

// The marked call is made, and names this row.
spec fn Setup.names(self, row: PortSetting) -> Bool {
  @premium is some(names) and names.has(row.name)
}

spec fn Setup.lists(self, ether_type: u16) -> Bool {
  (@first_list is some(first) and first.has(ether_type))
    or (@second_list is some(second) and second.has(ether_type))
}

// ---- Terms for marks ----

// An honored port keeps the mark, and any other gives the one that its row calls for.
spec fn is_right_mark(setup: Setup, row: PortSetting, incoming: Int, outgoing: Int) -> Bool {
  if row.trust is :untrusted and setup.names(row) {
    outgoing == incoming
  } else {
    obeys(row.trust, incoming, outgoing) and allows(row.trust, outgoing)
  }
}

// The port did as its row says.
spec fn obeys(trust: Trust, incoming: Int, outgoing: Int) -> Bool {
  match trust {
    :trusted => outgoing == incoming
    :untrusted => outgoing == 0
    :mapped(translation) => (every rule in translation.rules {
      if rule.from == incoming { outgoing == rule.to }
    })
      and (outgoing == translation.otherwise
        or any rule in translation.rules { rule.from == incoming })
  }
}

// Whatever a customer sends, it can't get a mark that the engineer didn't write in its port's row.
spec fn allows(trust: Trust, outgoing: Int) -> Bool {
  match trust {
    :trusted => true
    :untrusted => outgoing == 0
    :mapped(translation) => outgoing == translation.otherwise
      or any rule in translation.rules { rule.to == outgoing }
  }
}

// ---- Terms for packets and frames, and their lemma ----

spec fn is_ip(ether_type: u16) -> Bool { ether_type is 0x0800 | 0x86dd }

// The congestion bits are kept, the mark is the one that the row calls for, and nothing is damaged.
spec fn leaves_safely(setup: Setup, row: PortSetting, before: [u8], after: [u8]) -> Bool {
  if before.size < 20 or after.size != before.size { return false }
  is_ipv4 = before[0] / 16 == 4
  header_size = 4 * (before[0] % 16)
  (incoming, others_before) = mark_and_other_bits(before, is_ipv4)
  (outgoing, others_after) = mark_and_other_bits(after, is_ipv4)

  others_after == others_before
    and (every at in 2..before.size { after[at] == before[at] or (is_ipv4 and 10 <= at <= 11) })
    and (if is_ipv4 {
      header_size <= after.size and remarker.sums_to_ffff(after[..header_size])
    })
    and is_right_mark(setup, row, incoming, outgoing)
}

// Splits the first two bytes. Their other ten bits include the version and the congestion bits.
spec fn mark_and_other_bits(packet: [u8], is_ipv4: Bool) -> (Int, Int) {
  word = remarker.word_at(packet, 0)
  if is_ipv4 {
    (word / 4 % 64, word / 256 * 4 + word % 4)
  } else {
    (word / 64 % 64, word / 4096 * 64 + word % 64)
  }
}

// What a port claims of a packet, in the code's terms, is enough for `leaves_safely`.
proof fn remarking_is_safe(
  table: TrustTable,
  setup: Setup,
  row: PortSetting,
  before: [u8],
  after: [u8],
  told: Remarking,
) {
  require remarker.packet_refusal(before) is none
  require table.port(row.name) is some(port)
    and port.trust == row.trust
    and port.is_honored == (row.trust is :untrusted and setup.names(row))
    and port.remarked(before, after, told)

  claim leaves_safely(setup, row, before, after)

  is_ipv4 = before[0] / 16 == 4
  prove mark_and_other_bits(before, is_ipv4).0 == told.arrived
  prove mark_and_other_bits(after, is_ipv4).0 == told.leaves
}

// ---- Terms for summaries ----

// The summary has the row's name and its label, and a port that's shown as untrusted does bleach.
spec fn describes(summary: Summary, row: PortSetting, is_named: Bool) -> Bool {
  summary.port == row.name and match summary.treatment {
    :trusted => row.trust is :trusted
    :untrusted => row.trust is :untrusted
      and not is_named
      and every output in summary.outputs { output == 0 }
    :mapped => row.trust is :mapped(_)
    :honored => row.trust is :untrusted and is_named
  }
}

spec fn shows(summary: Summary, ether_type: u16) -> Bool {
  any run in summary.passed_types { run.first <= ether_type <= run.last }
}
