# Notes

## Open questions about the spec
- **May a mapped port be honored?** The spec makes an exception for the marked call in its rule on
  untrusted ports, but none in "every output mark is one that the port's table allows". So the call
  refuses a mapped port. To honor that customer, list the port as untrusted, and then name it.
- **What does a port without a translation table allow?** An untrusted port allows best effort
  alone. A trusted port allows every mark, and so does an untrusted one that the marked call named.
- **Should banning the marked call also ban trusted ports?** It doesn't, since uplinks need them and
  the package can't tell an uplink from a customer. Whoever writes the table can trust any port, or
  give it a translation that maps each mark to itself.
- **Should some port names be refused?** The spec sets no rule, so any text is accepted. A trusted
  `home` with a zero-width space in it then looks like an untrusted `home` in the summaries, and a
  trusted `home (untrusted)` is headed `home (untrusted) (trusted)`. Allowing only visible ASCII,
  with no spaces, would stop both, but would refuse a name such as `ge-0/0/1 Zürich`.

## Rules that must always hold
1. The two congestion-notification bits of a byte are never altered.
2. A packet from an untrusted port leaves marked best effort, unless the marked call named its port.
3. Every output mark is one that the port's table allows.
4. Rewriting an already rewritten byte on the same port changes nothing.
5. The marked call changes only the ports that it names, and an operator can ban it. No other call
   can honor a port.
6. A table is refused exactly when something is wrong with it.
7. A summary, and its text, show what the port really does to each of the 64 marks.

## Other rules
- Port names are compared exactly, so case and spaces matter. Any text can be a name.
- The text of a summary, a problem or a failure writes a name's control characters, line breaks and
  direction marks as escapes, such as `\u{a}`, so that a name can't forge or hide a line. A
  backslash is escaped only where it would look like the start of an escape. The `port` and `name`
  fields have the exact name.
- A table may be empty, and so may a translation's rules.
- A port that's listed twice is refused even if its rows agree. A rule that's repeated is accepted.
- Problems are listed in the order of the rows, and by rising mark within a row, after a repeated
  name. While a port's rules disagree, its outputs aren't checked, so mending it can bring up more
  problems.
- A translation's `otherwise` has to map to itself only if some mark has no rule.
- The marked call leaves the table that it's given as it was, and a second call adds to the first.
  To end a premium service, call it on the first table again, without that port.
- If the marked call names several ports that it refuses, its failure is about the first of them.
- Naming a trusted port, or an honored one, in the marked call changes nothing.
