// What a list of frame types costs. These count the bytes that are allocated, which is the same on
// every machine, and is where a copy's time goes too.

import remarker { TrustTable }
import sim
import ./helpers/large_inputs { untrusted_ports }
import ./helpers/type_lists { Stretches, every_type, odd_types, types_in }

fn cost_of_listing(table: TrustTable, listed: [u16]) -> Int {
  sim.bytes_allocated(() => { _ = table.passing_frame_types(listed) })
}

test "listing two types costs little more than listing none" {
  table = untrusted_ports(1000)
  listed: [u16; 2] = each([0x8809, 0x88cc], [0x88cc, 0x8809], [0xfff0, 0xffff])
  expect cost_of_listing(table, listed) - cost_of_listing(table, []) <= 1000 * 100
}

// What each port adds to the cost of listing these types, beyond the cost of listing none.
fn cost_for_each_port(listed: [u16]) -> Int {
  one = untrusted_ports(1)
  two = untrusted_ports(2)
  (cost_of_listing(two, listed) - cost_of_listing(one, listed))
    - (cost_of_listing(two, []) - cost_of_listing(one, []))
}

// README.md's bound, which is 4 bytes for each run that a summary shows, and never more than 8 KB.
fn bound_for(listed: [u16]) -> Int {
  without_effect = Set.of([0x0800, 0x0806, 0x8100, 0x86dd, 0x88a8, 0x9100])
  types = Set.of(listed.map(ether_type => Int(ether_type))).difference(without_effect)
  run_count = types.count(ether_type => not types.has(ether_type - 1))
  min(4 * run_count, 8192)
}

test "a generated list keeps within its bound" (stretches: Stretches, others: List<u16>) {
  listed = types_in(stretches) + others
  expect cost_for_each_port(listed) <= bound_for(listed)
}

test "the longest and the most scattered lists keep within their bound, in either order" {
  listed = each(every_type(), odd_types(2048), odd_types(2049), odd_types(0x8000))
  expect cost_for_each_port(listed) <= bound_for(listed)
  expect cost_for_each_port(listed.reversed()) <= bound_for(listed)
}

fn size_of_port(table: TrustTable) -> Int {
  port = table.port("ge-0/0/0") else panic("the table has a port")
  sim.bytes_allocated(() => { _ = copy port })
}

test "a list that's given in several calls keeps within its bound" (stretches: Stretches) {
  plain = untrusted_ports(1)
  var table = copy plain, bound = 0
  for at, stretch in stretches {
    table = table.passing_frame_types(types_in([stretch]))

    // Once a list has been very scattered, it needn't shrink again.
    if bound < 8192 { bound = bound_for(types_in(stretches[..=at])) }
    expect size_of_port(table) - size_of_port(plain) <= bound
  }
}

// Builds a table, and names its first few ports, one in each call.
fn honored(listed: [u16], call_count: Int) -> TrustTable {
  var table = untrusted_ports(40).passing_frame_types(listed)
  for n in 0..call_count { table = table.honoring_customer_marks(["ge-0/0/{n}"]) }
  table
}

fn cost_of_honoring(listed: [u16]) -> Int {
  sim.bytes_allocated(() => { _ = honored(listed, 20) })
    - sim.bytes_allocated(() => { _ = honored(listed, 0) })
}

test "no generated list makes honoring one port at a time twice as costly" (stretches: Stretches) {
  expect cost_of_honoring(types_in(stretches)) <= 2 * cost_of_honoring([])
}

test "the longest and the most scattered lists don't make honoring twice as costly" {
  listed = each(every_type(), odd_types(2048), odd_types(0x8000))
  expect cost_of_honoring(listed) <= 2 * cost_of_honoring([])
}
