// The tables that the tests share, and short ways to write a row and to find a port.

import remarker { Mark, Port, PortSetting, Rule, Translation, TrustTable }

// Each pair is a rule's `from` and `to`.
pub fn mapped_port(name: Str, pairs: [(Mark, Mark)]) -> PortSetting {
  rules = pairs.map(((from, to)) => Rule { from, to })
  PortSetting { name, trust: :mapped(Translation { rules }) }
}

pub const port_names: List<Text> = ["uplink", "home", "shop", "studio"]

const voice_as_video: List<(Mark, Mark)> = [(46, 34), (34, 34)]

// An edge that honors no customer.
pub fn strict_edge(shop_rules: [(Mark, Mark)] = voice_as_video) -> TrustTable {
  TrustTable.new([
    PortSetting { name: "uplink", trust: :trusted },
    PortSetting { name: "home", trust: :untrusted },
    mapped_port("shop", shop_rules),
    PortSetting { name: "studio", trust: :untrusted },
  ])
}

// The same with the studio honored, so that there's one port of each kind.
pub fn edge() -> TrustTable { strict_edge().honoring_customer_marks(["studio"]) }

pub fn port_in(table: TrustTable, name: Str) -> Port {
  table.port(name) else panic("{name} isn't a port")
}

// A table whose one port, the lab, keeps mark 46 and turns every other into 8.
pub fn lab() -> TrustTable {
  translation = Translation { rules: [Rule { from: 46, to: 46 }], otherwise: 8 }
  TrustTable.new([PortSetting { name: "lab", trust: :mapped(translation) }])
}
