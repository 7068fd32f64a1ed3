// Compares packets and frames with a plain reading of the rules, which numbers their bits as the
// RFCs do, and builds a new packet where the package edits one.

import remarker { Mark, Port, Refusal, Remarking }
import ./helpers/samples { addresses, bytes_of, ipv6, ping, with_option }
import ./helpers/tables { edge, port_in, port_names }
import ./helpers/type_lists { every_type }

// What the caller is told, and the bytes that it's left with.
type Outcome = accepted(Remarking?, List<u8>) | refused(Refusal, List<u8>)

// Reads a field whose first bit is this far from the top of the first byte.
fn field(bytes: [u8], first_bit: Int, width: Int) -> Int {
  var value = 0
  for bit in first_bit..first_bit + width {
    value = 2 * value + (bytes[bit / 8] >> (7 - bit % 8)) % 2
  }

  value
}

fn with_field(bytes: [u8], first_bit: Int, width: Int, value: Int) -> List<u8> {
  var changed = copy bytes
  for place in 0..width {
    bit = first_bit + width - 1 - place
    if field(bytes, bit, 1) != (value >> place) % 2 { changed[bit / 8] ^= u8(0x80) >> (bit % 8) }
  }

  changed
}

// Adds all the words first, and the carries afterwards, as RFC 1071 does.
fn header_sum(packet: [u8]) -> Int {
  var sum = 0
  for word in 0..2 * field(packet, 4, 4) { sum += field(packet, 16 * word, 16) }
  while sum > 0xffff { sum = (sum & 0xffff) + (sum >> 16) }
  sum
}

fn with_fresh_checksum(packet: [u8]) -> List<u8> {
  with_field(packet, 80, 16, header_sum(with_field(packet, 80, 16, 0)) ^ 0xffff)
}

fn plain_refusal(packet: [u8], versions: [Int]) -> Refusal? {
  if packet.is_empty() { return :cut_short(:before_packet) }
  version = field(packet, 0, 4)
  if not versions.has(version) { return :wrong_version(u8(version)) }
  words = if version == 4 { field(packet, 4, 4) } else { 10 }
  if words < 5 { return :bad_header_length }
  if packet.size < 4 * words { return :cut_short(:in_ip_header) }
  if version == 4 and header_sum(packet) != 0xffff { return :bad_checksum }
  none
}

// The bytes in `before` come ahead of the packet.
fn plain_packet(port: Port, before: [u8], packet: [u8], versions: [Int]) -> Outcome {
  if plain_refusal(packet, versions) is some(refusal) {
    return :refused(refusal, concat([before, packet]))
  }

  is_ipv4 = field(packet, 0, 4) == 4
  class_at = if is_ipv4 { 8 } else { 4 }
  arrived = Mark(field(packet, class_at, 6))
  leaves = Mark(port.rewrite(u8(field(packet, class_at, 8))) / 4)
  var after = with_field(packet, class_at, 6, leaves)
  if is_ipv4 and leaves != arrived { after = with_fresh_checksum(after) }
  told = Remarking { version: if is_ipv4 { :ipv4 } else { :ipv6 }, arrived, leaves }
  :accepted(told, concat([before, after]))
}

fn plain_frame(port: Port, frame: [u8], listed: [u16] = [], type_at: Int = 12) -> Outcome {
  if frame.size < type_at + 2 { return :refused(:cut_short(:in_frame_header), frame) }
  ether_type = field(frame, 8 * type_at, 16)
  match ether_type {
    0x8100 | 0x88a8 | 0x9100 => plain_frame(port, frame, listed, type_at + 4)
    0x0800 => plain_packet(port, frame[..type_at + 2], frame[type_at + 2..], [4])
    0x86dd => plain_packet(port, frame[..type_at + 2], frame[type_at + 2..], [6])
    _ if ether_type == 0x0806 or listed.has(u16(ether_type)) => :accepted(none, frame)
    else => :refused(:unsupported_type(u16(ether_type)), frame)
  }
}

fn real_packet(port: Port, sent: [u8]) -> Outcome {
  var packet = copy sent
  told = port.rewrite_packet(edit packet) catch refusal { return :refused(refusal, packet) }
  :accepted(told, packet)
}

fn real_frame(port: Port, sent: [u8]) -> Outcome {
  var frame = copy sent
  told = port.rewrite_frame(edit frame) catch refusal { return :refused(refusal, frame) }
  :accepted(told, frame)
}

fn port_named(name: Str) -> Port { port_in(edge(), name) }

// Tries the packet by itself, and in a frame that has these tags and this type.
fn expect_packet_like_model(port: Port, tags_and_type: Str, packet: [u8]) {
  expect real_packet(port, packet) == plain_packet(port, [], packet, [4, 6])
  frame = concat([bytes_of("{addresses} {tags_and_type}"), packet])
  expect real_frame(port, frame) == plain_frame(port, frame)
}

type Nibble = u8 where it < 16

test "a generated packet is handled as the model says" (
  header: [u8; 60],
  words: Nibble,
  payload: List<u8>,
  priorities: List<u16>,
) {
  tags = priorities.map(bits => "{["8100", "88a8", "9100"][bits % 3]} {bits.hex(4)}").join(" ")
  bytes = concat([header, payload])
  ipv4_packet = with_field(bytes, 0, 8, 0x40 + words)
  packets = [bytes, ipv4_packet, with_fresh_checksum(ipv4_packet), with_field(bytes, 0, 4, 6)]
  for name in port_names {
    port = port_named(name)
    for packet in packets {
      for ether_type in ["0800", "86dd"] {
        expect_packet_like_model(port, "{tags} {ether_type}", packet)
      }
    }
  }
}

test "every traffic class is rewritten as the model says" {
  port = port_named(each(port_names))
  for class in 0..256 {
    expect_packet_like_model(
      port,
      "0800",
      with_fresh_checksum(with_field(bytes_of(ping), 8, 8, class)),
    )
    expect_packet_like_model(port, "86dd", with_field(bytes_of(ipv6("6fff ffff")), 4, 8, class))
  }
}

test "every frame type is handled as the model says" {
  port = port_named("home")
  var frame = bytes_of("{addresses} 0000 4500 0806")
  for ether_type in 0..=0xffff {
    frame.store_be16(12, u16(ether_type))
    expect real_frame(port, frame) == plain_frame(port, frame)
  }
}

test "a frame that's cut anywhere, or has any bit flipped, is handled as the model says" {
  port = port_named(each(port_names))
  inside = each("0800 {with_option}", "86dd {ipv6("6bb1 2345")} 00", "0806 0001")
  frame = bytes_of("{addresses} 88a8 a064 8100 e00a {inside}")
  cut = List.filled_by(frame.size + 1, size => copy frame[..size])
  flipped =
    List.filled_by(8 * frame.size, bit => { with_field(frame, bit, 1, 1 - field(frame, bit, 1)) })

  for sent in cut + flipped { expect real_frame(port, sent) == plain_frame(port, sent) }
}

test "every frame type can be listed, and is then handled as the model says" {
  port = port_in(edge().passing_frame_types(every_type()), "home")
  var frame = bytes_of("{addresses} 0000 4500 0806")
  for ether_type in 0..=0xffff {
    frame.store_be16(12, u16(ether_type))
    expect real_frame(port, frame) == plain_frame(port, frame, [u16(ether_type)])
  }
}

// These are drawn more often than chance would have it, so that lists and frames often meet.
const favored_types: [u16; 9] = [0, 0x0800, 0x0806, 0x8100, 0x86dd, 0x8809, 0x88a8, 0x9100, 0xffff]

fn type_drawn(n: u16) -> u16 { favored_types.get(n % 16) else n }

test "generated lists of types are obeyed as the model says" (
  first: List<u16>,
  second: List<u16>,
  other: u16,
  is_tagged: Bool,
) {
  table =
    edge().passing_frame_types(first.map(type_drawn)).passing_frame_types(second.map(type_drawn))
  listed = (first + second).map(type_drawn)
  tag = if is_tagged { "8100 {type_drawn(other).hex(4)}" } else { "" }
  for name in port_names {
    port = port_in(table, name)
    plain_port = port_named(name)
    for ether_type in Set.of(listed + favored_types + [other]) {
      for inside in ["", ping, ipv6("6bb1 2345")] {
        frame = bytes_of("{addresses} {tag} {ether_type.hex(4)} {inside}")
        expect real_frame(port, frame) == plain_frame(plain_port, frame, listed)
      }
    }
  }
}
