// What listing frame types has to do, for claims to refer to. Like the rules for a frame, it's kept
// apart from the code that it judges.

part of remarker

// IPv4, ARP, IPv6 and the VLAN tags' types.
const types_without_effect: [u16; 6] = [0x0800, 0x0806, 0x8100, 0x86dd, 0x88a8, 0x9100]

pub spec fn listing_has_effect(ether_type: u16) -> Bool { not types_without_effect.has(ether_type) }

// This asks about six types and not all 65,536, so that the prover can try it on examples.
spec fn TypeSet.all_have_effect(self) -> Bool {
  every ether_type in types_without_effect { not @has(ether_type) }
}

// Whether `passing_frame_types` was given this type, and that had an effect.
pub spec fn Port.lists(self, ether_type: u16) -> Bool { @listed_types.has(ether_type) }

pub spec fn Port.lists_nothing(self) -> Bool {
  every ether_type: u16 { not @lists(ether_type) }
}

// This port also lists those of these types that have an effect, and is otherwise the same.
pub spec fn Port.adds_only(self, before: Port, added: [u16]) -> Bool {
  @name == before.name
    and @trust == before.trust
    and @is_honored == before.is_honored
    and @outputs == before.outputs
    and every ether_type: u16 {
      @lists(ether_type)
        == (before.lists(ether_type) or (added.has(ether_type) and listing_has_effect(ether_type)))
    }
}
