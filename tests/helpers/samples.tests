// Sample packets in hex, and ways to make bytes and frames of them.

import codec

// A ping with mark 46, which has met congestion.
pub const ping = "45bb 0054 1c46 4000 4001 316c c000 0201 c633 6407"
pub const bleached_ping = "4503 0054 1c46 4000 4001 3224 c000 0201 c633 6407"

// An IPv4 header with mark 48 and an option, and three bytes of payload.
pub const with_option = "46c1 0020 0000 4000 0102 41ff c000 0201 e000 0016 9404 0000 dead be"

// Returns an IPv6 header that begins with these four bytes.
pub fn ipv6(start: Str) -> Text { "{start} 0000 3b40 {"11".repeat(32)}" }

pub const addresses = "0200 0000 0001 0200 0000 0002"

pub fn bytes_of(hex: Str) -> List<u8> {
  codec.from_hex(hex.replace(" ", "")) else panic("'{hex}' isn't hex")
}

pub fn frame_of(rest: Str) -> List<u8> { bytes_of("{addresses} {rest}") }
