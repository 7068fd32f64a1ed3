fn edge() -> TrustTable {
  rules: List<Rule> = [Rule { from: 46, to: 34 }, Rule { from: 34, to: 34 }]
  TrustTable.new([
    PortSetting { name: "core", trust: :trusted },
    PortSetting { name: "home", trust: :untrusted },
    PortSetting { name: "shop", trust: :mapped(Translation { rules }) },
  ])
}

test "a trusted port passes every byte as it was sent" {
  table = edge()
  for byte in 0..256 { expect table.rewrite("core", u8(byte)) == byte }
}

test "an untrusted port keeps only the congestion bits" {
  table = edge()
  for byte in 0..256 { expect table.rewrite("home", u8(byte)) == byte % 4 }
}

test "a mapped port goes through its translation" {
  table = edge()
  for byte in 0..256 {
    af41_or_zero = if byte is 0x88..=0x8b | 0xb8..=0xbb { 0x88 } else { 0 }
    expect table.rewrite("shop", u8(byte)) == af41_or_zero + byte % 4
  }
}

test "a port is known only by its exact name" {
  name = each("", "Core", "core ", "office")
  expect edge().port(name) is none
  expect edge().rewrite(name, 0xb8) fails UnknownPort { .. }
}

test "a packet from an unknown port is refused with that port's name" {
  expect edge().rewrite("office", 0xb8) fails UnknownPort { name: "office" }
  expect "{UnknownPort { name: "office" }}" == "port office isn't in the table"
}

test "a port can't be listed twice" {
  expect TrustTable.new([
    PortSetting { name: "home", trust: :untrusted },
    PortSetting { name: "home", trust: :trusted },
  ]) fails InvalidTable { problems: [Problem { port: "home", fault: :listed_again }] }
}
