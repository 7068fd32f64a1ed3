// A set of frame types, with one bit for each. Every port has one, so it's kept small: it takes no
// memory while it's empty, and 8 KB when it's full.

part of remarker

type TypeSet { bits: List<u8> = [] }

fn TypeSet.has(self, ether_type: u16) -> Bool {
  @bits.get(ether_type / 8) is some(byte) and (byte >> (ether_type % 8)) % 2 == 1
}

fn TypeSet.add(edit self, ether_type: u16) {
  claim every other: u16 {
    @has(other) == (other == ether_type or (old self).has(other))
  }

  @bits.grow_to(ether_type / 8 + 1, 0)
  @bits[ether_type / 8] |= u8(1) << (ether_type % 8)
}

fn TypeSet.extend(edit self, ether_types: [u16]) {
  claim every other: u16 {
    @has(other) == (ether_types.has(other) or (old self).has(other))
  }

  for ether_type in ether_types { @add(ether_type) }
}
