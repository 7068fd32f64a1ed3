import remarker { IpVersion, Mark, Refusal, Remarking, UnknownPort }
import ./helpers/samples { bleached_ping, bytes_of, ipv6, ping, with_option }
import ./helpers/tables { edge, port_in, port_names }

// Rewrites the packet by the port's name, and then another copy on the port itself.
fn expect_packet_rewrite(
  name: Str,
  before: Str,
  after: Str,
  version: IpVersion,
  from: Mark,
  to: Mark,
) {
  table = edge()
  port = port_in(table, name)
  told = Remarking { version, arrived: from, leaves: to }
  var by_name = bytes_of(before), on_port = bytes_of(before)
  expect table.rewrite_packet(name, edit by_name) == told
  expect port.rewrite_packet(edit on_port) == told
  expect by_name == bytes_of(after) and on_port == bytes_of(after)
}

test "an IPv4 packet gets its port's mark, and a checksum to match" {
  expect_packet_rewrite("home", ping, bleached_ping, :ipv4, 46, 0)
  as_video = "458b 0054 1c46 4000 4001 319c c000 0201 c633 6407"
  expect_packet_rewrite("shop", ping, as_video, :ipv4, 46, 34)
  expect_packet_rewrite("uplink", ping, ping, :ipv4, 46, 46)
}

test "a packet keeps its mark once the marked call has named its port" {
  var packet = bytes_of(ping)
  expect edge().honoring_customer_marks(["home"]).rewrite_packet("home", edit packet)
    == Remarking { version: :ipv4, arrived: 46, leaves: 46 }
  expect packet == bytes_of(ping)
}

test "the checksum covers an option, but not the payload" {
  after = "4601 0020 0000 4000 0102 42bf c000 0201 e000 0016 9404 0000 dead be"
  expect_packet_rewrite("home", with_option, after, :ipv4, 48, 0)
}

test "a tunnel's inner header is payload" {
  before = "45b8 0068 0001 0000 4004 8d9d c000 0201 c633 6407 {ping}"
  after = "4500 0068 0001 0000 4004 8e55 c000 0201 c633 6407 {ping}"
  expect_packet_rewrite("home", before, after, :ipv4, 46, 0)
}

test "a fresh checksum is 0000 and not ffff" {
  before = "45b8 0054 4e6d 4000 4001 ff47 c000 0201 c633 6407"
  after = "4500 0054 4e6d 4000 4001 0000 c000 0201 c633 6407"
  expect_packet_rewrite("home", before, after, :ipv4, 46, 0)
}

test "a right checksum of ffff stays if the mark does" {
  packet = "4500 0054 4e6d 4000 4001 ffff c000 0201 c633 6407"
  expect_packet_rewrite("home", packet, packet, :ipv4, 0, 0)
}

test "an IPv6 packet gets its port's mark, and keeps its flow label" {
  expect_packet_rewrite("home", ipv6("6bb1 2345"), ipv6("6031 2345"), :ipv6, 46, 0)
  expect_packet_rewrite("shop", ipv6("6bb1 2345"), ipv6("68b1 2345"), :ipv6, 46, 34)
  expect_packet_rewrite("shop", ipv6("68b1 2345"), ipv6("68b1 2345"), :ipv6, 34, 34)
}

fn bad_packets() -> List<(List<u8>, Refusal)> {
  var damaged = bytes_of(ping)
  damaged[8] = 0x3f
  [
    ([], :cut_short(:before_packet)),
    (bytes_of(ping)[..19], :cut_short(:in_ip_header)),
    (bytes_of(with_option)[..23], :cut_short(:in_ip_header)),
    (bytes_of(ipv6("6bb1 2345"))[..39], :cut_short(:in_ip_header)),
    ([0x55], :wrong_version(5)),
    ([0x44], :bad_header_length),
    (damaged, :bad_checksum),
  ]
}

test "a bad packet is refused on every kind of port, and doesn't change" {
  table = edge()
  name = each(port_names)
  port = port_in(table, name)
  for (sent, refusal) in bad_packets() {
    var packet = copy sent
    expect table.rewrite_packet(name, edit packet) fails Refusal(by_name) and by_name == refusal
    expect port.rewrite_packet(edit packet) fails Refusal(on_port) and on_port == refusal
    expect packet == sent
  }
}

test "an unknown port is reported before anything that's wrong with the packet" {
  for sent in bad_packets().map(bad => bad.0) + [bytes_of(ping)] {
    var packet = copy sent
    expect edge().rewrite_packet("nowhere", edit packet) fails UnknownPort { name: "nowhere" }
    expect packet == sent
  }
}
