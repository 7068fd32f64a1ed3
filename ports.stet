// What one port does to the packets that arrive on it.

part of remarker

// How far a port's marks are believed.
pub type Trust = trusted | untrusted

// `outputs` has the outgoing mark for each incoming one, so a rewrite is one lookup on any port.
pub type Port { pub readonly name: Text, pub readonly trust: Trust, outputs: [Mark; mark_count] }
  claim every mark: Mark { @outputs[mark] == mark_due(@trust, mark) }

// The mark that a packet should leave with.
pub spec fn mark_due(trust: Trust, mark: Mark) -> Mark {
  match trust {
    :trusted => mark
    :untrusted => best_effort
  }
}

fn port_with(name: Str, trust: Trust) -> Port {
  claim result.name == name and result.trust == trust

  outputs: [Mark; mark_count] = match trust {
    :trusted => all_marks
    :untrusted => [best_effort; mark_count]
  }

  Port { name, trust, outputs }
}

// Returns the traffic-class byte that a packet from this port leaves with.
pub fn Port.rewrite(self, traffic_class: u8) -> u8 {
  claim mark_of(result) == mark_due(@trust, mark_of(traffic_class))
  claim congestion_of(result) == congestion_of(traffic_class)
  claim never allocates

  with_mark(traffic_class, @outputs[mark_of(traffic_class)])
}
