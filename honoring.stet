// The package's one opt-out, for a provider that sells premium service.

part of remarker

// Honoring a mapped port would let out marks that its translation doesn't allow.
pub data MappedPort { name: Text }

MappedPort is Shown {
  fn text(self) -> Text {
    "port {written_name(@name)} is mapped, so its marks can't be honored as sent"
  }
}

// Shows that the marked call named this port. An honored port has to hold one.
type Waiver { port: Text } where signs_waiver()

// This tests nothing. Any code that makes or changes a Waiver counts as calling it, even here, so
// the claim below keeps all such code behind the call that an operator can ban.
fn signs_waiver() -> Bool { true }

claim never uses signs_waiver except [TrustTable.honoring_customer_marks]

// Returns a table in which the named ports pass every mark as it was sent, and leaves this table as
// it is. Naming a port that's trusted, or already honored, changes nothing. The table is copied
// only if the caller goes on using it.
pub restricted fn TrustTable.honoring_customer_marks(take self, names: [Text]) -> TrustTable
    fails UnknownPort | MappedPort {
  weakens "Customers on the named ports choose their own priority, up to network control."

  claim succeeds
    == every name in names { @port(name) is some(port) and port.trust is not :mapped(_) }

  // A refusal names a port that was asked for, and gives the true reason.
  claim if fails UnknownPort { name } { names.has(name) and @port(name) is none }
  claim if fails MappedPort { name } {
    names.has(name) and @port(name) is some(port) and port.trust is :mapped(_)
  }

  claim if succeeds {
    every name: Text {
      if names.has(name) and @port(name)?.trust == :untrusted {
        result.port(name) is some(port) and port.trust is :untrusted and port.is_honored
      } else {
        result.port(name) == @port(name)
      }
    }
  }

  // Each port keeps its listed frame types.
  claim if succeeds {
    every name: Text { result.port(name)?.listed_types == @port(name)?.listed_types }
  }

  claim if succeeds { result.names() == @names() }

  var ports = take @ports
  for name in names {
    edit port = ports.get(name) else fail UnknownPort { name }
    match port.trust {
      :trusted => {}
      :untrusted => {
        port.is_honored = true
        port.outputs = all_marks
        port.waiver = Waiver { port: name }
      }
      :mapped(_) => fail MappedPort { name }
    }
  }

  TrustTable { ports, listed_types: @listed_types }
}
