// The table of an edge's ports.

part of remarker

// Ports that have passed validation.
pub type TrustTable {
  ports: Map<Text, Port>,
  // Every port has a copy of this list, and frames are checked against that. The table keeps it
  // too, so that `passing_frame_types` can add to it once, and not again for each port.
  listed_types: TypeSet = TypeSet.empty(),
}
  claim every name, port in @ports { port.name == name }
  claim every _, port in @ports { port.listed_types == @listed_types }
  claim @listed_types.all_have_effect()

// The names of the ports, in the order that they were listed.
pub spec fn TrustTable.names(self) -> [Text] { @ports.keys() }

pub data UnknownPort { name: Text }

UnknownPort is Shown {
  fn text(self) -> Text { "port {written_name(@name)} isn't in the table" }
}

pub data InvalidTable { problems: List<Problem> }

InvalidTable is Shown {
  fn text(self) -> Text { @problems.map(problem => "{problem}").join("; ") }
}

// Builds a table, or fails with the problems that `validate` finds.
pub fn TrustTable.new(settings: [PortSetting]) -> TrustTable fails InvalidTable {
  claim fails == not is_valid(settings)
  claim if fails InvalidTable { problems: reported } { reported == validate(settings) }

  // The table has the ports that were listed, each with its own trust, and no others.
  claim if succeeds {
    every setting in settings {
      result.port(setting.name) is some(port) and port.trust == setting.trust
    }
  }

  claim if succeeds {
    every name: Text {
      if result.port(name) is not none {
        any setting in settings { setting.name == name }
      }
    }
  }

  claim if succeeds { result.names() == settings.map(setting => setting.name) }

  claim if succeeds {
    every _, port in result.ports { not port.is_honored and port.lists_nothing() }
  }

  problems = validate(settings)
  if not problems.is_empty() { fail InvalidTable { problems } }

  var ports = Map<Text, Port>()
  for at, setting in settings {
    invariant every name, port in ports {
      port.name == name and not port.is_honored and any row in settings[..at] { row.name == name }
    }

    invariant every row in settings[..at] { ports.get(row.name)?.trust == row.trust }

    ports[setting.name] = port_with(setting.name, setting.trust)
  }

  TrustTable { ports }
}

// Finds a port, so that its packets can be rewritten without looking up its name for each one.
pub fn TrustTable.port(self, name: Str) -> read Port? {
  claim (result is not none) == @ports.has(name)
  claim if result is some(port) { port.name == name }

  @ports.get(name)
}

// Returns the traffic-class byte that a packet from the named port leaves with.
pub fn TrustTable.rewrite(self, name: Str, traffic_class: u8) -> u8 fails UnknownPort {
  claim fails == (@port(name) is none)
  claim if fails UnknownPort { name: missing } { missing == name }
  claim if succeeds {
    @port(name) is some(found) and result == found.rewrite(traffic_class)
  }

  port = @port(name) else fail UnknownPort { name }
  port.rewrite(traffic_class)
}
