# Notes

## Open questions about the spec
None.

## Rules that must always hold
1. The two congestion-notification bits of a byte are never altered.
2. A packet from an untrusted port leaves marked best effort, unless the marked call named its port.
3. Every output mark is one that the port's table allows. An untrusted port allows best effort
   alone, and a trusted or honored one allows every mark.
4. Rewriting an already rewritten byte on the same port changes nothing.
5. The marked call changes only the ports that it names, and an operator can ban it, in every copy
   of the package. No other call can honor a port.
6. A table is refused exactly when something is wrong with it.
7. A summary, and its text, show what the port really does to each of the 64 marks.
8. Rewriting never damages a packet or a frame. Nothing changes but the six mark bits and the IPv4
   checksum, which is right afterwards, and a refused one doesn't change at all.
9. Rules 1 to 4 hold for every packet and frame that's accepted.
10. A damaged IPv4 header is never made to look sound.
11. A frame that's accepted with no mark doesn't change at all.
12. A frame whose type isn't listed gets the answer that it would with no types listed.
13. A summary, and its text, show exactly the frame types that the port passes because they're
    listed.
14. A reader can always tell where a port's name starts and ends.

## Other rules
- The marked call refuses a mapped port. To honor that customer, list the port as untrusted, and
  then name it.
- Banning the marked call doesn't ban trusted ports. Whoever writes the table can trust any port, or
  give it a translation that maps each mark to itself.
- Port names are compared exactly, so case and spaces matter. Any text can be a name, even one that
  looks like another in the summaries.
- In a quoted name, control characters, line breaks, direction marks and double quotes are written
  as escapes, such as `\u{a}`. A backslash is escaped only where it would look like the start of an
  escape, so the next double quote always ends the name, even after a backslash.
- A table may be empty, and so may a translation's rules.
- A port that's listed twice is refused even if its rows agree. A rule that's repeated is accepted.
- Problems are listed in the order of the rows, and by rising mark within a row, after a repeated
  name. While a port's rules disagree, its outputs aren't checked, so mending it can bring up more
  problems.
- A translation's `otherwise` has to map to itself only if some mark has no rule.
- The marked call leaves the table that it's given as it was, and a second call adds to the first.
  To end a premium service, call it on the first table again, without that port.
- If the marked call names several ports that it refuses, its failure is about the first of them.
- Naming a trusted port, or an honored one, in the marked call changes nothing.

### Packets and frames
- They're rewritten in place, and the payload isn't copied or read. The new mark is the one that the
  port gives the traffic-class byte. The caller is told the IP version and both marks.
- If the mark doesn't change, no byte does. If an IPv4 mark changes, the checksum becomes what
  computing it afresh gives, options included, so it can be 0000 but never ffff.
- Only the IP header has to be there, and total and payload lengths aren't checked. A fragment is a
  packet like any other, and a tunnel's inner header is payload.
- A frame may have any number of VLAN tags (8100, 88a8 and 9100), in any order. They stay as they
  are, priority bits included.
- A frame whose last type is ARP (0806), or is listed, is accepted unchanged, whatever follows that
  type, and has no mark. Listing IPv4, IPv6, ARP or a VLAN tag's type has no effect on any port, and
  isn't an error.
- MPLS and PPPoE may be listed. What they carry is payload, and keeps its mark.
- A new table has no types listed. The list applies to every port, and its order and repeats don't
  matter. Listing leaves the table that it's given as it was, and a second call adds to the first.
  So a port has the list of the table that it was found in.
- The list lasts through the marked call, and honored ports stay honored when types are listed.
- A summary's last line gives the listed types as four lower-case hex digits, in rising order. Two
  or more in a row are joined. If no listed type has an effect, there's no such line.
- Honoring ports one at a time, each call replacing the table, takes at most twice as long with a
  list as with none.
- Refusals are the same on every kind of port, and the first of these that applies is given:
  1. The port is unknown.
  2. Cut short: a frame ends before its last type is complete.
  3. That type isn't IPv4 (0800), IPv6 (86dd) or ARP, and isn't listed.
  4. Cut short: the packet has no bytes.
  5. The version is neither 4 nor 6, or isn't the one that the frame announced.
  6. An IPv4 header claims fewer than five words.
  7. Cut short: the bytes end inside the IP header.
  8. The IPv4 header's 16-bit words don't have the one's-complement sum ffff.
