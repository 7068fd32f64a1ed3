// Lets an engineer list the frame types that a link needs, such as LACP, to be passed as ARP is.

part of remarker

// Returns a table whose ports also accept frames of these types, unchanged and with no mark, and
// leaves this table as it is. IPv4 and IPv6 frames are still rewritten, even if they're listed.
pub fn TrustTable.passing_frame_types(self, ether_types: [u16]) -> TrustTable {
  var ports = copy @ports
  for _, edit port in ports { port.listed_types.extend(ether_types) }

  TrustTable { ports }
}
