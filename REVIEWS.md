# Reviews

## 2027-01-07, at 250c519
**No bug was found.** Everything below was tried from separate programs that add the package.

- **Answers.** A model written apart from the code agreed on 6,000 tables, 820 of them invalid, and
  on 518,000 packets and frames. That covers problems, summaries and refusals to the letter, listing
  and honoring in any order, stacked tags, options, checksums of 0000 and ffff, flipped bits and
  input that's cut short. README.md's examples and the demo do as it says.
- **The ban.** It held against an alias, a closure, a stored function, a constant, a default,
  another module, another package, a second main, a library build, proved.stet's functions and
  editing a port. A misspelled ban is an error.
- **Size.** 100,000 ports took under half a second each to build, list on, honor and summarize. So
  did a translation with a million rules. Listing every type on 4,096 ports took 0.5 s. A frame
  took 40 to 110 ns by name, on every table.

### For the owner to decide
README.md or NOTES.md names each of these gaps, and each was seen. Bytes are in hex, `home` is
untrusted, M is a frame's addresses, and A is README.md's IPv4 header with mark 46.

1. **A listed type can carry a customer's mark in, and neither the ban nor a summary shows it.**
   With their types listed, M `8847 0001 0b40` A (MPLS) and M `8864 1100 0001 0016 0021` A (PPPoE)
   pass on `home` with mark 46, while its summary says `to 0: 1-63`. Two cases are less plain, and
   README.md didn't name them before this review:
   - Spanning tree, CDP and IS-IS have a length where the type would be, so the only way to pass
     them is to list lengths. Listing 0026 passes a spanning-tree frame, but not a rapid one (0027).
     It also passes M `0026 aaaa 0300 0000 0800` and a 30-byte IPv4 packet, which keeps mark 46.
   - Some switches use 9200 for a VLAN tag. Listing it passes M `9200 e00a 0800` A with mark 46.

   Should such types be refused, or need the marked call? Should summaries show the list?
2. **Listing 0800 or 86dd is silently ignored,** though the ticket says that a listed type is
   accepted unchanged. That keeps the spec's bleaching, but the engineer isn't told. Should it be an
   error?
3. **A customer still chooses VLAN priority and a tunnel's inner mark.** On `home`, M
   `8100 e00a 0800` A leaves with priority 7, and the inner header of an IP-in-IP packet keeps mark
   46.
4. **The ban doesn't stop a table from believing a customer.** A translation that maps each mark to
   itself passes all 64, as `:trusted` does, and its summary is headed `(mapped)`.
5. **Two names can look alike in a summary.** A trusted `home` that ends in a zero-width space looks
   the same as the untrusted `home`. Should such names be refused or escaped?

## 2027-01-07, second review, at 5f50d6a
**Two bugs were found, one in time and one in memory.** No answer was wrong.

Both have since been fixed, and the owner has decided the gaps of both reviews. Summaries show the
list, odd names are quoted, and README.md has a ban for every copy. The rest stay as they are.

### Bugs
Both were seen in a program that adds the package, built with `stet build`. Every port is untrusted,
and port `i` is named `ge-0/0/{i}`.

1. **With frame types listed, honoring customers one at a time takes minutes.**
   - Input: 32,000 ports, with README.md's list `[0x8809, 0x88cc]`. Then, for each `i` in `0..3200`,
     `table = table.honoring_customer_marks(["ge-0/0/{i}"])`.
   - Right: seconds. NOTES.md says that a second call adds to the first, and a caller who wants to
     skip a stale name may well call once for each, since one bad name fails a whole call. Passing
     LACP and LLDP shouldn't change what that costs.
   - Seen: **149 s.** The same loop takes 5.8 s with no types listed, and one call with all 3,200
     names takes 0.13 s. With 4,096 ports and 1,000 calls, it's 5.9 s against 0.17 s with no list.
2. **A list can take twice the memory that README.md allows.** This one is minor.
   - Input: 100,000 ports, and one call of `passing_frame_types`.
   - Right: README.md says that the list "takes at most 8 KB on each port".
   - Seen: the peaks below, against 35 MB without the call. The first is README.md's own example,
     which takes twice as much as the same types in the other order.

     | List | Peak resident memory | For each port |
     |-|-|-|
     | `[0x8809, 0x88cc]` | 886 MB | **8.5 KB** |
     | `[0x88cc, 0x8809]` | 472 MB | 4.4 KB |
     | `[0xfff0, 0xffff]` | 1,618 MB | **16 KB** |

### What else was tried
- **Other builds.** A new model agreed on 200,000 frames, rewritten side by side in one buffer, in
  native, JavaScript and Wasm builds. It did so for a table built at run time, one built from a
  constant, and one that native threads shared while some of them listed types on it.
- **The payload isn't read,** which README.md says that no test shows. From C, 224 frames whose
  payloads lay in unreadable memory got the right answers: IPv4 with each header length, IPv6, ARP
  and a listed type, with up to three tags, on each kind of port.
- **Rows read from JSON.** A mark over 63, a type over ffff, and a missing or `honored` trust are
  refused. A caller can't give a `Port` or a `TrustTable` a JSON form, and so can't forge one that
  way. Editing a summary doesn't change its port.
- **The ban** held in `stet run`, in development, debug and Wasm builds, and against a trait's
  method and a task. `only src/premium` works as README.md says.
- **Odd names and large reports.** An empty name, a NUL and Unicode's line separators are handled.
  A table with 3 million problems was refused and its text written in under a second.
  `stet release` passes.

### For the owner to decide
The first review's five gaps stand. These two are new, and each was seen.

1. **The ban covers one copy of the package.** With README.md's line in place, a program that also
   adds the package as `other/remarker` builds, and honors a port through that copy. The second copy
   shows in package.stet, and `nobody may use other opt-outs` refuses its call. Should README.md
   recommend that line too?
2. **A name of plain characters can imitate the text around it.** One row named
   `shop is listed more than once; port uplink`, with the single rule 46 to 34, gives the very same
   `InvalidTable` text as a table that lists `shop` twice and has that rule on `uplink`. In printed
   summaries, a trusted port whose name is two spaces and then `to 0: 1-63` has an indented heading,
   so its `unchanged: 0-63` seems to belong to the port above. That matters only if customers choose
   names. Should names be quoted?
