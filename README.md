# remarker

This Stet package rewrites the DSCP marks of packets at a provider's network edge. A mark asks for a
priority, and a customer's can't be taken at face value. You write a table that says how far each
port is trusted, and the package rewrites each Ethernet frame, IP packet or single traffic-class
byte as that table says.

| A port that's | Has its marks |
|-|-|
| `:trusted` | passed as they were sent |
| `:untrusted` | bleached to best effort (0) |
| `:mapped(translation)` | changed by the translation's rules. A mark with no rule becomes its `otherwise`, which is best effort unless you set it |

One call, `honoring_customer_marks`, lets the customers on named ports keep their marks. This page
calls it the *marked call*, and an operator can ban it.

## Rewriting frames
If you have no program yet, make one with `stet new DIR tool empty`. In its folder, run
`stet add PATH/TO/THIS/FOLDER edge/remarker`. The package needs no grants. Then save this as
src/main.stet, and run `stet run src/main.stet`.

<!-- test/readme.sh runs this example -->
```stet
import codec
import edge/remarker { PortSetting, Rule, Translation, TrustTable }

// Rewrites a frame in place, and returns whether to forward it.
fn admit(table: TrustTable, port: Str, edit frame: [u8]) -> Bool {
  remarking = table.rewrite_frame(port, edit frame) catch refusal {
    Console.print("{port}: dropped a frame: {refusal}")
    return false
  }

  // It's none for a frame that has no mark, such as ARP.
  if remarking is some(marks) {
    Console.print("{port}: mark {marks.arrived} left as {marks.leaves}")
  }

  true
}

fn frame_of(hex: Str) -> List<u8> {
  addresses = "0200 0000 0001 0200 0000 0002"
  codec.from_hex("{addresses} {hex}".replace(" ", "")) else panic("that isn't hex")
}

fn main() {
  // The shop's voice (46) is carried as video (34), and its other marks are bleached.
  shop = Translation { rules: [Rule { from: 46, to: 34 }, Rule { from: 34, to: 34 }] }
  table = TrustTable.new([
    PortSetting { name: "uplink", trust: :trusted },
    PortSetting { name: "home", trust: :untrusted },
    PortSetting { name: "shop", trust: :mapped(shop) },
  ])

  // An IPv4 header with mark 46, first by itself and then behind an MPLS label.
  header = "45bb 0054 1c46 4000 4001 316c c000 0201 c633 6407"
  for hex in ["0800 {header}", "8847 0001 0140 {header}"] {
    var frame = frame_of(hex)
    if admit(table, "home", edit frame) { Console.print("  {codec.hex(frame)}") }
  }
}
```

The first frame is bleached, so its `45bb` becomes `4503`, and its checksum is renewed to match. The
second is refused.

<!-- test/readme.sh expects this output -->
```
home: mark 46 left as 0
  0200000000010200000000020800450300541c46400040013224c0000201c6336407
home: dropped a frame: unsupported frame type 0x8847
```

Pass a frame without its trailing check sequence, or give `rewrite_packet` the bytes from the IP
header on. Only the headers have to be there, and the payload isn't copied or read. A frame's *last
type* is the one after any VLAN tags (8100, 88a8 and 9100).

**Drop a frame or a packet that's refused.** It's left as it arrived, so it may still carry a
customer's mark. On every kind of port, the call fails with `UnknownPort`, or else with the first
`Refusal` that applies:

| `Refusal` | Why |
|-|-|
| `:cut_short(:in_frame_header)` | The frame ends before its last type is complete. |
| `:unsupported_type(type)` | The last type isn't IPv4 (0800), IPv6 (86dd) or ARP (0806), and isn't listed. MPLS or PPPoE could hide a marked packet. |
| `:cut_short(:before_packet)` | The packet has no bytes. |
| `:wrong_version(found)` | The IP version is neither 4 nor 6, or isn't the one that the frame announced. |
| `:bad_header_length` | An IPv4 header claims fewer than five words. |
| `:cut_short(:in_ip_header)` | The bytes end inside the IP header. |
| `:bad_checksum` | The IPv4 header's 16-bit words, options included, don't have the one's-complement sum ffff. |

**VLAN priority bits and a tunnel's inner headers aren't rewritten.** If your network acts on
either, a customer can still choose them.

## Reviewing a table
`table.summaries()` says what each port would do to each of the 64 marks. The shop's summary prints
as:

    shop (mapped)
      unchanged: 0, 34
      to 0: 1-33, 35-45, 47-63
      to 34: 46

demo/main.stet catches a mistake in a table, and reviews the mended one. In this folder, run it with
`stet run demo/main.stet`.

Any text can name a port. A summary, a problem or a failure writes a name as it is if it's one or
more ASCII letters, digits and `-_./:`. Any other goes between double quotes, with an escape for
each control character, and `\u{22}` for a double quote:

    port ge-0/0/1 isn't in the table
    port "home " isn't in the table
    port "home\u{d}" isn't in the table

The `port` and `name` fields have the exact name. **Two quoted names can still look alike,** as when
one has a zero-width space, or a letter from another alphabet.

## Passing LACP, LLDP and other frame types
A link's own frames, such as LACP, LLDP and 802.1X (888e), are refused as unsupported types, because
a new table lists none. List those that your network needs:
```stet
bundled = table.passing_frame_types([0x8809, 0x88cc])  // LACP and LLDP
```
Every port of the table that this returns accepts those types as it does ARP: unchanged, with no
mark, and behind any VLAN tags. The first table stays as it was, so find your ports in the new one.
A second call adds to the list. Each port's summary then ends with the types that it passes because
they're listed, with consecutive ones joined into a run, such as `8847-8848`:

    home (untrusted)
      unchanged: 0
      to 0: 1-63
      also passes frame types: 8809, 88cc

Each port has a copy of the list, which takes 4 bytes for each run on that line, in whatever order
you give the types. Once a list has had more than 2,048 runs, it takes up to 8 KB on each port. No
list takes more. Summaries are apart from that: each one that you keep takes 4 bytes for every run.

**Listing IPv4 (0800) or IPv6 (86dd) has no effect.** Those frames are still checked and rewritten,
because only the marked call may honor a customer's marks. Listing ARP or a VLAN tag's type has no
effect either, and a summary shows none of these six.

**Nothing inside a listed frame is looked at.** A packet in one keeps its customer's mark, even on
an untrusted port, and whatever the port's summary says about marks. MPLS and PPPoE can carry a
packet. So can another kind of VLAN tag, such as 9200, or a frame that has a length in place of its
type, as when you list 0026 for spanning tree. Banning the marked call doesn't ban the list, so
review the last line of the summaries.

## Honoring a customer's marks
```stet
premium = table.honoring_customer_marks(["home"])
```
In the table that this returns, the named ports pass every mark as it was sent, even the network
control ones. The call fails with `UnknownPort` or `MappedPort` for the first name that's unknown or
mapped. To honor a mapped customer, list its port as untrusted, and then name it.

Like `passing_frame_types`, it copies the table only if the first one is still needed. So with a
local variable, `table = table.honoring_customer_marks([name])` is quick, whatever the table's size
or its list. If the first table has to survive a failure, as it does when you catch one and carry
on, each call copies every port and its list, and `stet check` may warn of that. With a short list
the copy costs little more than with none, but a list of some 70 runs doubles it. To skip stale
names without that cost, check each with `table.port(name)`, and give the rest to one call.

### Banning the marked call
The call is an opt-out. To ban it, put this in your program's package.stet:

<!-- test/ban.sh tries this ban on one copy -->
```
limits
  nobody may use edge/remarker.TrustTable.honoring_customer_marks
```

To allow it in one module, write `only src/premium` in place of `nobody`.

**That line covers one copy of the package,** the one that was added as `edge/remarker`. A program
that adds it again under another name can still make the call through that one. This ban covers
every copy:

<!-- test/ban.sh tries this ban on every copy -->
```
limits
  nobody may use other opt-outs
```

It also refuses every other opt-out that no line names, from Stet's libraries or any package, such
as `system.any_path`. Stet exempts only a few that ordinary programs need. To allow one, give it a
line of its own, such as `only src/main may use system.any_path`. In the same way, an `only` line
for one copy's marked call allows that one, and the other copies stay banned.

**No ban or proof stops anyone from listing a customer as `:trusted`,** or mapping each mark to
itself, so review the table too.

## Calls
| Call | What it does |
|-|-|
| `validate(settings)` | Lists the problems: a port that's listed twice, rules that disagree about a mark, or an output mark that the port doesn't map to itself, and so would rewrite again. |
| `TrustTable.new(settings)` | Builds a table, or fails with `InvalidTable`, which holds those problems. |
| `table.rewrite_frame(name, edit bytes)`, `port.rewrite_frame(edit bytes)` | Rewrites an Ethernet frame in place. Returns a `Remarking`, with the `version` (`:ipv4` or `:ipv6`), the mark that `arrived` and the one that `leaves`. Returns none for ARP or a listed type. |
| `table.rewrite_packet(name, edit bytes)`, `port.rewrite_packet(edit bytes)` | Rewrites an IPv4 or IPv6 packet in place, and returns a `Remarking`. |
| `table.rewrite(name, byte)`, `port.rewrite(byte)` | Returns what a traffic-class byte becomes. On a port, that's one array lookup. |
| `table.port(name)` | Finds a port once, for a packet loop. Returns none if it's unknown, where the calls above fail with `UnknownPort`. |
| `table.passing_frame_types(types)` | Returns a table whose ports also pass these frame types. |
| `table.honoring_customer_marks(names)` | Returns a table in which these ports keep their marks. |
| `table.summaries()`, `port.summary()` | Gives the output for each of the 64 marks, as an array and as text. A summary's `allowed_marks()` are those that can leave the port, and its `passed_types` are the listed frame types, each run a `TypeRun` with a `first` and a `last`. |
| `mark_of(byte)`, `congestion_of(byte)`, `with_mark(byte, mark)` | Take a byte apart, and put it together. |

A `Mark` is 0 to 63, and `Mark.of(n)` checks a number from outside. `rewrite` sees only the one
byte, so use `rewrite_packet` for a byte in an IPv4 header, whose checksum has to change with it.

## What's proved
SPEC.md's four rules are proved for every table, on every byte and on every packet or frame that's
rewritten. proved.stet states them, from a table's rows to what leaves.
1. The two congestion-notification bits are never altered.
2. A packet from an untrusted port leaves marked best effort, unless the marked call named its port.
   Then it keeps its mark, as it does on a trusted port.
3. Every output mark is one that the port's table allows. A mapped port follows its rules, and only
   outputs a rule's `to` or its `otherwise`.
4. Rewriting a second time on the same port succeeds, and changes nothing.

These are proved too, and none relies on a check at run time, apart from the validation of tables
and of headers.
- **Rewriting does no damage.** A packet's traffic class becomes what `rewrite` gives, and the
  caller is told the true version and marks. Nothing else changes but the IPv4 checksum, which is
  right afterwards, and is never renewed as ffff. If the mark doesn't change, no byte does.
- **A frame or a packet is refused exactly as described above.** Then no byte changes, so a damaged
  header is never made to look sound.
- **A frame is accepted with no mark exactly when its last type is ARP, or is listed and isn't IP.**
  Then it doesn't change.
- **A table is refused exactly when it has one of `validate`'s three problems.** Each that's
  reported is real, and has the right port and mark. None is left out, except that a row's outputs
  aren't checked while its rules disagree.
- **Only the marked call honors a port.** It changes just the untrusted ports that it names, and
  keeps the list. It fails exactly when it names an unknown or mapped port, and gives such a port's
  name and the right reason.
- **Listing adds just the given types, on every port,** less the six that have no effect, to a list
  that starts empty. It doesn't change a port's trust or honoring, what happens to a frame of
  another type, or anything else in a summary.
- **Summaries are true.** There's one for each port, in the table's order, with the right name and
  label, and the marks that `rewrite` gives. Its `allowed_marks()` are just those, in rising order.
  It sorts all 64 marks into lines by what becomes of each, and joining them into runs neither adds
  nor drops one. Its `passed_types` are exactly the types that the port accepts and would refuse
  with no list, in rising runs that are as long as they can be.
- **Every call ends without a panic,** given enough memory.

### Where the proofs stop
- They don't cover a packet inside a listed frame or a tunnel, and can't make you drop what's
  refused.
- They show that a payload isn't changed, but not that it isn't read. No test shows that either.
- A `Summary` is plain data, so one that you build or edit yourself needn't describe any port.
- The compiler checks that a port's three `rewrite` calls don't allocate in this package's own
  native build, but doesn't check it again in yours.
- They cover the calls that the package has today. A new function could pass them all and still let
  a customer's marks through, by making a port `:trusted` or returning a byte that it hadn't passed
  to `rewrite`. It could also keep a `Waiver` in a constant. That's the private record that an
  honored port has to hold, and no function but the marked call may make one. So review each new
  function for those.

## What's only tested
- No text is proved. The tests check the wording of each problem and failure, and read summaries
  back, which also shows that no mark appears twice. They read generated names back too, to show
  where a name starts and ends, and that it can't add a line or a terminal code.
- Plain models check the order of a table's problems, that a row reports each just once, and that a
  renewed checksum is the very one that RFC 791's steps give.
- Examples check that `otherwise` is best effort unless you set it, and that the marked call reports
  the first port that it refuses.
- What a list costs is counted in allocated bytes, and honoring ports one at a time is also timed.
- test/ban.sh tries both bans. test/no_way_round.sh checks that the package offers the marked call
  under no other name, and that a function which honors a port by hand is refused.

To check all of this, run `stet prove --thorough` and `stet test --thorough --scripts`.
