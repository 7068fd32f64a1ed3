// A provider's edge with four ports. It catches a mistake in a table, reviews the mended one, and
// then sends the same voice packet in through each port.

import remarker { PortSetting, Rule, Translation, TrustTable }

const voice = 46  // EF
const video = 34  // AF41

fn edge_ports(shop_rules: [Rule]) -> List<PortSetting> {
  [
    PortSetting { name: "uplink", trust: :trusted },
    PortSetting { name: "home", trust: :untrusted },
    PortSetting { name: "shop", trust: :mapped(Translation { rules: shop_rules }) },
    PortSetting { name: "studio", trust: :untrusted },
  ]
}

fn main() {
  demote_voice = Rule { from: voice, to: video }
  keep_video = Rule { from: video, to: video }

  Console.print("The first draft is refused:")
  for problem in remarker.validate(edge_ports([demote_voice])) { Console.print("  {problem}") }

  // The studio pays for premium service. Without this opt-out, its marks would be bleached.
  strict = TrustTable.new(edge_ports([demote_voice, keep_video]))
  table = strict.honoring_customer_marks(["studio"])

  Console.print("\nThe mended table:")
  for summary in table.summaries() { Console.print("{summary}") }

  Console.print("\nA voice packet that has met congestion:")
  arrived = remarker.with_mark(0b11, voice)
  for name in ["uplink", "home", "shop", "studio"] {
    leaves = table.rewrite(name, arrived)
    Console.print("  {name}: 0x{arrived.hex(2)} becomes 0x{leaves.hex(2)}")
  }
}
