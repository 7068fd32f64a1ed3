// Lists two types on tables of a real size, and honors their customers one at a time.

import remarker { Refusal, TrustTable }
import /tests/helpers/large_inputs { untrusted_ports }

type Wrong { what: Text }

Wrong is Shown {
  fn text(self) -> Text { @what }
}

// Whether the port accepts this type with no mark, or else refuses it as unsupported.
fn passes(table: TrustTable, name: Str, ether_type: u16) -> Bool {
  var frame = List.filled(12, u8(2))
  frame.put_be16(ether_type)
  told = table.rewrite_frame(name, edit frame) catch Refusal(:unsupported_type(_)) { return false }
  if told is not none { fail Wrong { what: "a frame with no packet had a mark" } }
  true
}

// Names the first 1,000 ports, one in each call.
fn honored(take first: TrustTable) -> TrustTable {
  var table = first
  for n in 0..1000 { table = table.honoring_customer_marks(["ge-0/0/{n}"]) }
  table
}

fn time_to_honor(table: TrustTable) -> Duration {
  first = copy table
  start = Clock.monotonic()
  last = honored(first)
  time = Clock.monotonic() - start
  if last.rewrite("ge-0/0/999", 0xbb) != 0xbb or last.rewrite("ge-0/0/1000", 0xbb) != 0x03 {
    fail Wrong { what: "the wrong ports were honored" }
  }

  time
}

fn check_honoring() {
  plain = untrusted_ports(4096)
  bundled = plain.passing_frame_types([0x8809, 0x88cc])
  premium = honored(bundled)
  if not passes(premium, "ge-0/0/999", 0x8809) or not passes(premium, "ge-0/0/1000", 0x8809) {
    fail Wrong { what: "honoring lost the list" }
  }

  // Other scripts run beside this one, so each time is the best of several.
  var without_list = 1h, with_list = 1h
  for _ in 0..10 {
    without_list = min(without_list, time_to_honor(plain))
    with_list = min(with_list, time_to_honor(bundled))
  }

  if with_list > without_list * 2 {
    fail Wrong { what: "honoring took {with_list} with a list, and {without_list} without" }
  }
}

fn main() {
  check_honoring()

  lists: [[u16; 2]; 3] = [[0x8809, 0x88cc], [0x88cc, 0x8809], [0xfff0, 0xffff]]
  for listed in lists {
    table = untrusted_ports(100_000).passing_frame_types(listed)
    last = "ge-0/0/99999"
    if not listed.all(ether_type => passes(table, last, ether_type))
        or passes(table, last, 0x888e) {
      fail Wrong { what: "the last port doesn't pass just {listed}" }
    }
  }
}
