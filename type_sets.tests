test "a set has the types that were added, and no others" {
  added: List<u16> = [0x8809, 0, 7, 8, 0x8809, each(0x880f, 0xffff)]
  var types = TypeSet {}
  types.extend(added)
  for ether_type in 0..=0xffff {
    expect types.has(u16(ether_type)) == added.has(u16(ether_type))
  }
}
