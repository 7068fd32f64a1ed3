test "a set has the types that were added, and no others" {
  added: List<u16> = [0x8809, 0, 7, 8, 0x8809, each(0x880f, 0xffff)]
  var types = TypeSet.empty()
  types.extend(added)
  for ether_type in 0..=0xffff {
    expect types.has(u16(ether_type)) == added.has(u16(ether_type))
  }
}

test "a set has the same types on either side of the change from runs to bits" {
  odd = List.filled_by(each(max_runs - 2, max_runs - 1, max_runs), n => u16(2 * n + 1))
  var types = TypeSet.empty(), model = Set<u16>()
  calls: List<List<u16>> = [odd, [0xffff, 0xfffe], [0x8809], [2, 0]]
  for added in calls {
    types.extend(added)
    model.extend(added)
  }

  for ether_type in 0..=0xffff {
    expect types.has(u16(ether_type)) == model.has(u16(ether_type))
  }
}
