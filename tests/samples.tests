// Some packets, lists of frame types and two checks, for the other tests to share.

import codec
import remarker { Refusal, Remarking, TrustTable }
import ./helpers/tables { port_in }

// A ping with mark 46, which has met congestion.
pub const ping = "45bb 0054 1c46 4000 4001 316c c000 0201 c633 6407"
pub const bleached_ping = "4503 0054 1c46 4000 4001 3224 c000 0201 c633 6407"

// An IPv4 header with mark 48 and an option, and three bytes of payload.
pub const with_option = "46c1 0020 0000 4000 0102 41ff c000 0201 e000 0016 9404 0000 dead be"

// Returns an IPv6 header that begins with these four bytes.
pub fn ipv6(start: Str) -> Text { "{start} 0000 3b40 {"11".repeat(32)}" }

pub const addresses = "0200 0000 0001 0200 0000 0002"

pub fn bytes_of(hex: Str) -> List<u8> {
  codec.from_hex(hex.replace(" ", "")) else panic("'{hex}' isn't hex")
}

pub fn frame_of(rest: Str) -> List<u8> { bytes_of("{addresses} {rest}") }

// Rewrites the frame by the port's name, and then another copy on the port itself.
pub fn expect_rewrite(table: TrustTable, name: Str, before: Str, after: Str, told: Remarking?) {
  port = port_in(table, name)
  var by_name = frame_of(before), on_port = frame_of(before)
  expect table.rewrite_frame(name, edit by_name) == told
  expect port.rewrite_frame(edit on_port) == told
  expect by_name == frame_of(after) and on_port == frame_of(after)
}

// The frame is refused both ways, and doesn't change.
pub fn expect_refusal(table: TrustTable, name: Str, sent: [u8], refusal: Refusal) {
  port = port_in(table, name)
  var frame = copy sent
  expect table.rewrite_frame(name, edit frame) fails Refusal(by_name) and by_name == refusal
  expect port.rewrite_frame(edit frame) fails Refusal(on_port) and on_port == refusal
  expect frame == sent
}

// Evenly spaced frame types. A few of these can make a list that's long, scattered or both.
pub data Stretch { first: u16, gap: Gap, count: Count, is_falling: Bool }
pub type Gap = u8 where it < 4
pub type Count = Int where 0 <= it <= 3000
pub type Stretches = List<Stretch> where it.size <= 3

pub fn types_in(stretches: [Stretch]) -> List<u16> {
  stretches.flat_map(stretch => {
    step = 1 + stretch.gap
    types = List.filled_by(stretch.count, n => u16((stretch.first + n * step) % 0x10000))
    if stretch.is_falling { types.reversed() } else { types }
  })
}

pub fn every_type() -> List<u16> { List.filled_by(0x10000, n => u16(n)) }

// Every other type from 1 up, so that each is a run of its own.
pub fn odd_types(count: Int) -> List<u16> { List.filled_by(count, n => u16(2 * n + 1)) }
