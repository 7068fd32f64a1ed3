// What one port does to the packets that arrive on it.

part of remarker

// How far a port's marks are believed.
pub type Trust = trusted | untrusted | mapped(Translation)

// Whether a port with this trust should turn one mark into the other.
pub spec fn Trust.sends(self, from: Mark, to: Mark) -> Bool {
  match self {
    :trusted => to == from
    :untrusted => to == best_effort
    :mapped(translation) => translation.sends(from, to)
  }
}

pub spec fn Trust.is_sound(self) -> Bool {
  if self is :mapped(translation) { translation.is_consistent() and translation.is_stable() }
}

pub type Port {
  pub readonly name: Text,
  pub readonly trust: Trust,
  // Whether this is an untrusted port that `honoring_customer_marks` named.
  pub readonly is_honored: Bool,
  // The outgoing mark for each incoming one, so that a rewrite is one lookup on any port.
  outputs: [Mark; mark_count],
  waiver: Waiver? = none,
  // The frame types that are passed because they're listed. Each port has a copy, so that it can be
  // used without its table. A table that shared one Frozen set couldn't be a user's constant.
  listed_types: TypeSet = TypeSet.empty(),
}
  claim @trust.is_sound()
  claim if @is_honored { @trust is :untrusted }
  // Only the marked call can make a waiver, so no other code can honor a port.
  claim if @is_honored { @waiver is some(waiver) and waiver.port == @name }
  claim every mark: Mark {
    if @is_honored { @outputs[mark] == mark } else { @trust.sends(mark, @outputs[mark]) }
  }
  claim @listed_types.all_have_effect()

fn port_with(name: Str, trust: Trust) -> Port {
  proved require trust.is_sound()
  claim result.name == name and result.trust == trust and not result.is_honored
  claim result.lists_nothing()

  outputs = match trust {
    :trusted => all_marks
    :untrusted => [best_effort; mark_count]
    :mapped(translation) => translation.outputs()
  }

  Port { name, trust, is_honored: false, outputs }
}

// Returns the traffic-class byte that a packet from this port leaves with.
pub fn Port.rewrite(self, traffic_class: u8) -> u8 {
  claim if @is_honored {
    result == traffic_class
  } else {
    @trust.sends(mark_of(traffic_class), mark_of(result))
  }

  claim congestion_of(result) == congestion_of(traffic_class)
  claim never allocates

  with_mark(traffic_class, @outputs[mark_of(traffic_class)])
}
