// What a list of frame types costs. These count the bytes that are allocated, which is the same on
// every machine, and is where a copy's time goes too.

import remarker { PortSetting, TrustTable }
import sim

fn untrusted_ports(count: Int) -> TrustTable {
  TrustTable.new(List.filled_by(count, n => PortSetting { name: "ge-0/0/{n}", trust: :untrusted }))
}

fn cost_of_listing(table: TrustTable, listed: [u16]) -> Int {
  sim.bytes_allocated(() => { _ = table.passing_frame_types(listed) })
}

test "listing two types costs little more than listing none" {
  table = untrusted_ports(1000)
  listed: [u16; 2] = each([0x8809, 0x88cc], [0x88cc, 0x8809], [0xfff0, 0xffff])
  expect cost_of_listing(table, listed) - cost_of_listing(table, []) <= 1000 * 100
}
