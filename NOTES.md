# Notes

## Open questions about the spec
None.

## Rules that must always hold
The first four hold for a single byte, and for every packet and frame that's accepted.
1. The two congestion-notification bits are never altered.
2. A packet from an untrusted port leaves marked best effort, unless the marked call named its port.
3. Every output mark is one that the port's table allows. An untrusted port allows best effort
   alone, and a trusted or honored one allows every mark.
4. Rewriting a second time on the same port changes nothing.
5. The marked call changes only the ports that it names, and an operator can ban it, in every copy
   of the package. No other call can honor a port.
6. A table is refused exactly when something is wrong with it.
7. A summary, and its text, show what the port really does to each of the 64 marks, and exactly the
   frame types that it passes because they're listed.
8. Rewriting never damages a packet or a frame, and never makes a damaged IPv4 header look sound.
   Nothing changes but the six mark bits and the IPv4 checksum, which is right afterwards. What's
   refused, or accepted with no mark, doesn't change at all.
9. A reader can always tell where a port's name starts and ends.

## Other rules
These are the ones that neither SPEC.md nor README.md gives.

### Tables
- A table may be empty, and so may a translation's rules.
- A port that's listed twice is refused even if its rows agree. A rule that's repeated is accepted.
- Problems are listed in the order of the rows, and by rising mark within a row, after a repeated
  name.
- A translation's `otherwise` has to map to itself only if some mark has no rule.

### Port names
- Names are compared exactly, so case and spaces matter.
- In a quoted name, line breaks and direction marks are written as escapes, as control characters
  are. A backslash is escaped only where it would look like the start of an escape, so the next
  double quote always ends the name, even after a backslash.

### The marked call
- It leaves the table that it's given as it was, and a second call adds to the first. To end a
  premium service, call it on the first table again, without that port.
- Naming a trusted port, or an honored one, changes nothing.
- Honoring ports one at a time, each call replacing the table, takes at most twice as long with a
  list of frame types as with none.

### Packets and frames
- A packet's total and payload lengths aren't checked, and a fragment is a packet like any other.
- A frame may have any number of VLAN tags, in any order.
- A frame whose last type is ARP, or is listed, is accepted whatever follows that type.

### Lists of frame types
- A list's order and repeats don't matter, and it isn't an error to list a type that has no effect.
- A summary writes each type as four lower-case hex digits. If no listed type has an effect, it has
  no line for them.
