fn edge() -> TrustTable {
  TrustTable.new([
    PortSetting { name: "core", trust: :trusted },
    PortSetting { name: "home", trust: :untrusted },
  ])
}

test "a trusted port passes every byte as it was sent" {
  table = edge()
  for byte in 0..256 { expect table.rewrite("core", u8(byte)) == byte }
}

test "an untrusted port keeps only the congestion bits" {
  table = edge()
  for byte in 0..256 { expect table.rewrite("home", u8(byte)) == byte % 4 }
}

test "a port is known only by its exact name" {
  name = each("", "Core", "core ", "office")
  expect edge().port(name) is none
  expect edge().rewrite(name, 0xb8) fails UnknownPort { .. }
}

test "a port can't be listed twice" {
  expect TrustTable.new([
    PortSetting { name: "home", trust: :untrusted },
    PortSetting { name: "home", trust: :trusted },
  ]) fails DuplicatePort { name: "home" }
}
