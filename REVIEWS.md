# Reviews

## 2027-01-07, at 250c519
**No bug was found.** Everything below was tried from separate programs that add the package.

- **Answers.** A model written apart from the code agreed on 6,000 tables, 820 of them invalid, and
  on 518,000 packets and frames. That covers problems, summaries and refusals to the letter, listing
  and honoring in any order, stacked tags, options, checksums of 0000 and ffff, flipped bits and
  input that's cut short. README.md's examples and the demo do as it says.
- **The ban.** It held against an alias, a closure, a stored function, a constant, a default,
  another module, another package, a second main, a library build, proved.stet's functions and
  editing a port. A misspelled ban is an error.
- **Size.** 100,000 ports took under half a second each to build, list on, honor and summarize. So
  did a translation with a million rules. Listing every type on 4,096 ports took 0.5 s. A frame
  took 40 to 110 ns by name, on every table.

### For the owner to decide
README.md or NOTES.md names each of these gaps, and each was seen. Bytes are in hex, `home` is
untrusted, M is a frame's addresses, and A is README.md's IPv4 header with mark 46.

1. **A listed type can carry a customer's mark in, and neither the ban nor a summary shows it.**
   With their types listed, M `8847 0001 0b40` A (MPLS) and M `8864 1100 0001 0016 0021` A (PPPoE)
   pass on `home` with mark 46, while its summary says `to 0: 1-63`. Two cases are less plain, and
   README.md didn't name them before this review:
   - Spanning tree, CDP and IS-IS have a length where the type would be, so the only way to pass
     them is to list lengths. Listing 0026 passes a spanning-tree frame, but not a rapid one (0027).
     It also passes M `0026 aaaa 0300 0000 0800` and a 30-byte IPv4 packet, which keeps mark 46.
   - Some switches use 9200 for a VLAN tag. Listing it passes M `9200 e00a 0800` A with mark 46.

   Should such types be refused, or need the marked call? Should summaries show the list?
2. **Listing 0800 or 86dd is silently ignored,** though the ticket says that a listed type is
   accepted unchanged. That keeps the spec's bleaching, but the engineer isn't told. Should it be an
   error?
3. **A customer still chooses VLAN priority and a tunnel's inner mark.** On `home`, M
   `8100 e00a 0800` A leaves with priority 7, and the inner header of an IP-in-IP packet keeps mark
   46.
4. **The ban doesn't stop a table from believing a customer.** A translation that maps each mark to
   itself passes all 64, as `:trusted` does, and its summary is headed `(mapped)`.
5. **Two names can look alike in a summary.** A trusted `home` that ends in a zero-width space looks
   the same as the untrusted `home`. Should such names be refused or escaped?
