// The table of an edge's ports.

part of remarker

// One row of a table, as an engineer writes it.
pub data PortSetting { name: Text, trust: Trust }

// Ports that have passed validation.
pub type TrustTable { ports: Map<Text, Port> }
  claim every name, port in @ports { port.name == name }

pub data UnknownPort { name: Text }

UnknownPort is Shown {
  fn text(self) -> Text { "port {@name} isn't in the table" }
}

pub data DuplicatePort { name: Text }

pub fn TrustTable.new(settings: [PortSetting]) -> TrustTable fails DuplicatePort {
  var ports = Map<Text, Port>()
  for setting in settings {
    if ports.has(setting.name) { fail DuplicatePort { name: setting.name } }
    ports[setting.name] = port_with(setting.name, setting.trust)
  }

  TrustTable { ports }
}

// Finds a port, so that its packets can be rewritten without looking up its name for each one.
pub fn TrustTable.port(self, name: Str) -> read Port? { @ports.get(name) }

// Returns the traffic-class byte that a packet from the named port leaves with.
pub fn TrustTable.rewrite(self, name: Str, traffic_class: u8) -> u8 fails UnknownPort {
  claim fails == (@port(name) is none)
  claim if succeeds {
    @port(name) is some(found) and result == found.rewrite(traffic_class)
  }

  port = @port(name) else fail UnknownPort { name }
  port.rewrite(traffic_class)
}
