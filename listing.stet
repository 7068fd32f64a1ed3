// Lets an engineer list the frame types that a link needs, such as LACP, to be passed as ARP is.

part of remarker

// Returns a table whose ports also accept frames of these types, unchanged and with no mark, and
// leaves this table as it is. IPv4 and IPv6 frames are still rewritten, even if they're listed. The
// table is copied only if the caller goes on using it.
pub fn TrustTable.passing_frame_types(take self, ether_types: [u16]) -> TrustTable {
  claim result.names() == @names()
  claim every name: Text {
    if @port(name) is some(before) {
      result.port(name) is some(after) and after.adds_only(before, ether_types)
    } else {
      result.port(name) is none
    }
  }

  var listed_types = take @listed_types
  listed_types.extend(ether_types.filter(ether_type => not is_without_effect(ether_type)))

  // A copy has none of the spare room that the set gained as it grew.
  var ports = take @ports
  for _, edit port in ports { port.listed_types = copy listed_types }

  TrustTable { ports, listed_types }
}

// Whether `rewrite_frame` handles this type the same way whatever is listed. Leaving such types out
// means that no list holds IP, and that a summary shows only the types that listing lets by.
fn is_without_effect(ether_type: u16) -> Bool {
  [ipv4_type, ipv6_type, arp_type].has(ether_type) or begins_vlan_tag(ether_type)
}
