import remarker { Refusal, Remarking, Summary, TrustTable, TypeRun, UnknownPort }
import ./helpers/frame_checks { expect_frame_refusal, expect_frame_rewrite }
import ./helpers/samples { bleached_ping, frame_of, ipv6, ping }
import ./helpers/tables { port_in, port_names, strict_edge }
import ./helpers/type_lists { odd_types }

// Passes LACP and LLDP.
fn bundled() -> TrustTable { strict_edge().passing_frame_types([0x8809, 0x88cc]) }

fn expect_passed(table: TrustTable, name: Str, rest: Str) {
  expect_frame_rewrite(table, name, rest, rest, none)
}

test "a listed type is accepted unchanged on every port, whatever follows" {
  expect_passed(bundled(), each(port_names), each("8809 0101", "88cc", "88cc {ping}"))
}

test "a listed type is found behind VLAN tags, and ARP needn't be listed" {
  expect_passed(bundled(), "home", each("88a8 a064 8100 e00a 88cc 0207", "0806 0001"))
}

test "a type that isn't listed is still refused" {
  expect_frame_refusal(bundled(), "home", frame_of("888e 0101 0000"), :unsupported_type(0x888e))
}

test "a frame is cut short if its last type isn't all there, even if a tag holds a listed one" {
  frame = frame_of(each("88", "8100 8809"))
  expect_frame_refusal(bundled(), "home", frame, :cut_short(:in_frame_header))
}

test "an unknown port is refused, even for a listed type" {
  var frame = frame_of("8809 0101")
  expect bundled().rewrite_frame("nowhere", edit frame) fails UnknownPort { name: "nowhere" }
  expect frame == frame_of("8809 0101")
}

test "a listed type inside a tag doesn't keep the packet behind it from being bleached" {
  told = Remarking { version: :ipv4, arrived: 46, leaves: 0 }
  expect_frame_rewrite(
    bundled(),
    "home",
    "8100 88cc 0800 {ping}",
    "8100 88cc 0800 {bleached_ping}",
    told,
  )
}

test "the first table is left as it was, and an empty list adds nothing" {
  first = strict_edge()
  home = port_in(first, "home")
  second = first.passing_frame_types([0x8809, 0x88cc])
  expect_passed(second, "home", "8809 0101")

  var lacp = frame_of("8809 0101")
  expect_frame_refusal(first, "home", lacp, :unsupported_type(0x8809))
  expect_frame_refusal(first.passing_frame_types([]), "home", lacp, :unsupported_type(0x8809))
  expect home.rewrite_frame(edit lacp) fails Refusal.unsupported_type(0x8809)
}

test "a second call adds to the first" {
  table = bundled().passing_frame_types([0x888e, 0x888e, 0x0806])
  expect_passed(table, "home", each("888e 0101 0000", "8809 0101", "0806 0001"))
}

test "order and repeats don't matter" {
  expect strict_edge().passing_frame_types([0x88cc, 0x8809, 0x88cc]) == bundled()
}

test "listing and honoring keep each other, in either order" {
  honored = strict_edge().honoring_customer_marks(["home"])
  table =
    each(bundled().honoring_customer_marks(["home"]), honored.passing_frame_types([0x8809, 0x88cc]))
  expect_passed(table, "home", "8809 0101")
  told = Remarking { version: :ipv4, arrived: 46, leaves: 46 }
  expect_frame_rewrite(table, "home", "0800 {ping}", "0800 {ping}", told)
  passed_types: List<TypeRun> = [
    TypeRun { first: 0x8809, last: 0x8809 },
    TypeRun { first: 0x88cc, last: 0x88cc },
  ]
  expect table.summaries()
    == honored.summaries().map(summary => Summary { ..summary, passed_types })
}

test "listing IP or a VLAN tag lets no customer's mark through, and the rest of the list counts" {
  table = strict_edge().passing_frame_types([0x0800, 0x86dd, 0x8100, 0x88a8, 0x9100, 0x8809])
  tags = each("", "8100 e00a", "88a8 a064", "9100 0001")
  bleached = Remarking { version: :ipv4, arrived: 46, leaves: 0 }
  expect_frame_rewrite(table, "home", "{tags} 0800 {ping}", "{tags} 0800 {bleached_ping}", bleached)
  mapped = Remarking { version: :ipv6, arrived: 46, leaves: 34 }
  expect_frame_rewrite(
    table,
    "shop",
    "{tags} 86dd {ipv6("6bb1 2345")}",
    "{tags} 86dd {ipv6("68b1 2345")}",
    mapped,
  )
  expect_passed(table, "home", "{tags} 8809 0101")
}

test "listing IPv4 lets no damaged header through" {
  damaged = frame_of("0800 {ping.replace("316c", "316d")}")
  expect_frame_refusal(
    strict_edge().passing_frame_types([0x0800]),
    each(port_names),
    damaged,
    :bad_checksum,
  )
}

test "a table with no ports can list types and be honored, and still has none" {
  table = TrustTable.new([]).passing_frame_types([0x8809]).honoring_customer_marks([])
  expect table.summaries() == []
  var frame = frame_of("8809")
  expect table.rewrite_frame("home", edit frame) fails UnknownPort(unknown)
    and "{unknown}" == "port home isn't in the table"
}

test "a marked call that fails partway leaves the table that it was to replace as it was" {
  var table = strict_edge().passing_frame_types([0x8809]), failure = ""
  { table = table.honoring_customer_marks(["home", "shop"]) } catch e { failure = "{e}" }
  expect failure == "port shop is mapped, so its marks can't be honored as sent"
  expect table.rewrite("home", 0xbb) == 0x03
  expect_passed(table, "home", "8809")
  expect "{port_in(table, "home").summary()}".lines()[0] == "home (untrusted)"
}

test "a table with listed types can be a constant" {
  expect_passed(each(constant_table, constant_scattered_table), "home", "8809 0101")
}

const constant_table: TrustTable = bundled() catch _ { panic("the table is valid") }
const constant_scattered_table: TrustTable = constant_table.passing_frame_types(odd_types(3000))
