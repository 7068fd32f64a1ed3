import ./tests/helpers/tables { strict_edge }

test "a trusted port passes every byte as it was sent" {
  table = strict_edge()
  for byte in 0..256 { expect table.rewrite("uplink", u8(byte)) == byte }
}

test "an untrusted port keeps only the congestion bits" {
  table = strict_edge()
  for byte in 0..256 { expect table.rewrite("home", u8(byte)) == byte % 4 }
}

test "a mapped port goes through its translation" {
  table = strict_edge()
  for byte in 0..256 {
    af41_or_zero = if byte is 0x88..=0x8b | 0xb8..=0xbb { 0x88 } else { 0 }
    expect table.rewrite("shop", u8(byte)) == af41_or_zero + byte % 4
  }
}

test "a port is known only by its exact name" {
  name = each("", "Uplink", "uplink ", "office")
  expect strict_edge().port(name) is none
  expect strict_edge().rewrite(name, 0xb8) fails UnknownPort { .. }
}

test "a packet from an unknown port is refused with that port's name" {
  expect strict_edge().rewrite("office", 0xb8) fails UnknownPort { name: "office" }
  expect "{UnknownPort { name: "office" }}" == "port office isn't in the table"
}

test "a port can't be listed twice" {
  expect TrustTable.new([
    PortSetting { name: "home", trust: :untrusted },
    PortSetting { name: "home", trust: :trusted },
  ]) fails InvalidTable { problems: [Problem { port: "home", fault: :listed_again }] }
}
