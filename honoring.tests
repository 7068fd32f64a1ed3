import ./tests/helpers/tables { strict_edge }

test "a named port passes every byte as it was sent, and its neighbor is still bleached" {
  table = strict_edge().honoring_customer_marks(["studio"])
  for byte in 0..256 {
    expect table.rewrite("studio", u8(byte)) == byte
    expect table.rewrite("home", u8(byte)) == byte % 4
  }
}

test "the first table still bleaches, so going back to it ends the premium service" {
  strict = strict_edge()
  premium = strict.honoring_customer_marks(["studio"])
  expect premium.rewrite("studio", 0xb8) == 0xb8
  expect strict.rewrite("studio", 0xb8) == 0
}

test "a second call adds to the first" {
  table = strict_edge().honoring_customer_marks(["studio"]).honoring_customer_marks(["home"])
  expect table.rewrite("studio", 0xb8) == 0xb8 and table.rewrite("home", 0xb8) == 0xb8
}

test "naming no port, a trusted one or an honored one changes nothing" {
  table = strict_edge().honoring_customer_marks(["studio"])
  expect table.honoring_customer_marks([]) == table
  expect table.honoring_customer_marks(["uplink", "studio", "studio"]) == table
}

test "an unknown port or a mapped one is refused" {
  table = each(strict_edge(), strict_edge(shop_rules: []))
  expect table.honoring_customer_marks(["home", "hom"]) fails UnknownPort { name: "hom" }
  expect table.honoring_customer_marks(["home", "shop"]) fails MappedPort { name: "shop" }
}

// Returns what the caller is told when the marked call is refused.
fn honoring_failure(names: [Text]) -> Text? {
  _ = strict_edge().honoring_customer_marks(names) catch e { return "{e}" }
  none
}

test "a refusal says which port is at fault, and why" {
  expect honoring_failure(["home", "hom"]) == "port hom isn't in the table"
  expect honoring_failure(["home", "shop"])
    == "port shop is mapped, so its marks can't be honored as sent"
}

test "of several ports that are refused, the first is reported" {
  expect strict_edge().honoring_customer_marks(["shop", "hom"]) fails MappedPort { name: "shop" }
  expect strict_edge().honoring_customer_marks(["hom", "shop"]) fails UnknownPort { name: "hom" }
  expect strict_edge().honoring_customer_marks(["b", "a"]) fails UnknownPort { name: "b" }
}
