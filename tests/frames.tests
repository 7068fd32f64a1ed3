import remarker { Refusal, Remarking, UnknownPort }
import ./helpers/frame_checks { expect_frame_refusal, expect_frame_rewrite }
import ./helpers/samples { bleached_ping, frame_of, ipv6, ping }
import ./helpers/tables { edge, lab, port_names }

test "the packet behind any VLAN tags is rewritten, and the tags keep their priority" {
  tags = each("", "88a8 a064 8100 e00a", "9100 0800", "8100 8100".repeat(1000))
  told = Remarking { version: :ipv4, arrived: 46, leaves: 0 }
  expect_frame_rewrite(edge(), "home", "{tags} 0800 {ping}", "{tags} 0800 {bleached_ping}", told)
}

test "an IPv6 frame is rewritten" {
  told = Remarking { version: :ipv6, arrived: 46, leaves: 34 }
  expect_frame_rewrite(edge(), "shop", "86dd {ipv6("6bb1 2345")}", "86dd {ipv6("68b1 2345")}", told)
}

test "a right checksum of ffff is renewed when the mark changes, and padding is left alone" {
  before = "8100 0064 0800 4500 0054 4e6d 4000 4001 ffff c000 0201 c633 6407 0000"
  after = "8100 0064 0800 4520 0054 4e6d 4000 4001 ffdf c000 0201 c633 6407 0000"
  told = Remarking { version: :ipv4, arrived: 0, leaves: 8 }
  expect_frame_rewrite(lab(), "lab", before, after, told)
}

test "an ARP frame has no mark, and is accepted whatever follows" {
  arp = each("8100 000a 0806 0001", "0806", "0806 {ping}")
  expect_frame_rewrite(edge(), each(port_names), arp, arp, none)
}

fn bad_frames() -> List<(List<u8>, Refusal)> {
  [
    ([], :cut_short(:in_frame_header)),
    (frame_of("08"), :cut_short(:in_frame_header)),
    (frame_of("8100 000a"), :cut_short(:in_frame_header)),
    (frame_of("8847 0001 0140 {ping}"), :unsupported_type(0x8847)),
    (frame_of("8100 000a 8864"), :unsupported_type(0x8864)),
    (frame_of("0800"), :cut_short(:before_packet)),
    (frame_of("0800 {ipv6("6bb1 2345")}"), :wrong_version(6)),
    (frame_of("86dd 44"), :wrong_version(4)),
    (frame_of("0800 44"), :bad_header_length),
    (frame_of("0800 45"), :cut_short(:in_ip_header)),
    (frame_of("0800 {ping.replace("316c", "316d")}"), :bad_checksum),
  ]
}

test "a bad frame is refused on every kind of port, and doesn't change" {
  table = edge()
  name = each(port_names)
  for (sent, refusal) in bad_frames() { expect_frame_refusal(table, name, sent, refusal) }
}

test "an unknown port is reported before anything about the frame" {
  for sent in bad_frames().map(bad => bad.0) + [frame_of("0806"), frame_of("0800 {ping}")] {
    var frame = copy sent
    expect edge().rewrite_frame("nowhere", edit frame) fails UnknownPort { name: "nowhere" }
    expect frame == sent
  }
}
