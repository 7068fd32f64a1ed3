# remarker

A Stet package that rewrites DSCP marks at a network edge, from a table that says how far each port
is trusted. It takes an Ethernet frame, an IP packet or a single traffic-class byte.

| A port that's | Has its marks |
|-|-|
| `:trusted` | passed as they were sent |
| `:untrusted` | bleached to best effort (0) |
| `:mapped(translation)` | changed by the translation's rules. A mark with no rule becomes its `otherwise`, which is best effort unless you set it |

Add it to your program with `stet add PATH/TO/THIS/FOLDER edge/remarker`. It needs no grants.

```stet
import edge/remarker { PortSetting, Rule, Translation, TrustTable }

fn main() {
  // The shop's voice (46) is carried as video (34), and its other marks are bleached.
  shop = Translation { rules: [Rule { from: 46, to: 34 }, Rule { from: 34, to: 34 }] }
  table = TrustTable.new([
    PortSetting { name: "uplink", trust: :trusted },
    PortSetting { name: "home", trust: :untrusted },
    PortSetting { name: "shop", trust: :mapped(shop) },
  ])

  Console.print(table.rewrite("home", 0xbb).hex(2))  // 03
  Console.print(table.rewrite("shop", 0xbb).hex(2))  // 8b
  for summary in table.summaries() { Console.print("{summary}") }
}
```

The shop's summary reads:

    shop (mapped)
      unchanged: 0, 34
      to 0: 1-33, 35-45, 47-63
      to 34: 46

demo/main.stet is a longer example. Build it with `stet build demo/main.stet -o tmp/demo`.

## Port names
Any text can name a port. A summary, a problem or a failure writes a name as it is if it's one or
more ASCII letters, digits and `-_./:`. Any other goes between double quotes, with an escape for
each control character, and `\u{22}` for a double quote:

    port ge-0/0/1 isn't in the table
    port "home " isn't in the table
    port "home\u{d}" isn't in the table

The `port` and `name` fields have the exact name. **Two quoted names can still look alike,** as when
one has a zero-width space, or a letter from another alphabet.

## Frames and packets
```stet
import edge/remarker { TrustTable }

// Rewrites a frame in place, and returns whether to forward it.
fn admit(table: TrustTable, port: Str, edit frame: [u8]) -> Bool {
  remarking = table.rewrite_frame(port, edit frame) catch refusal {
    Log.line("dropped a frame: {refusal}")
    return false
  }

  // It's none for ARP or a listed type, which has no mark.
  if remarking is some(marks) { Log.line("mark {marks.arrived} left as {marks.leaves}") }
  true
}
```
On `home`, that bleaches this tagged frame's mark from 46 to 0, and mends its IPv4 checksum:

    0200 0000 0001 0200 0000 0002 8100 e00a 0800 45bb 0054 1c46 4000 4001 316c c000 0201 c633 6407
    0200 0000 0001 0200 0000 0002 8100 e00a 0800 4503 0054 1c46 4000 4001 3224 c000 0201 c633 6407

Pass a frame without its trailing check sequence, or give `rewrite_packet` the bytes from the IP
header on. Only the headers have to be there, and the payload isn't copied or read.

**Drop a frame or a packet that's refused.** It's left as it arrived, so it may still carry a
customer's mark. The call fails with `UnknownPort`, or else with the first `Refusal` that applies:

| `Refusal` | Why |
|-|-|
| `:cut_short(:in_frame_header)` | The frame ends before its last type is complete. |
| `:unsupported_type(type)` | The type after any VLAN tags (8100, 88a8, 9100) isn't IPv4, IPv6 or ARP, and isn't listed. MPLS or PPPoE could hide a marked packet. |
| `:cut_short(:before_packet)` | The packet has no bytes. |
| `:wrong_version(found)` | The IP version is neither 4 nor 6, or isn't the one that the frame announced. |
| `:bad_header_length` | An IPv4 header claims fewer than five words. |
| `:cut_short(:in_ip_header)` | The bytes end inside the IP header. |
| `:bad_checksum` | The IPv4 header's checksum is wrong. |

**VLAN priority bits and a tunnel's inner headers aren't rewritten.** If your network acts on
either, a customer can still choose them.

## Passing LACP, LLDP and other frame types
A link's own frames, such as LACP, LLDP and 802.1X (888e), are refused as unsupported types. List
those that your network needs:
```stet
bundled = table.passing_frame_types([0x8809, 0x88cc])  // LACP and LLDP
```
Every port of the table that this returns accepts those types as it does ARP: unchanged, with no
mark, and behind any VLAN tags. The first table stays as it was, so find your ports in the new one.
A second call adds to the list. Each port's summary then ends with the types that it passes because
they're listed, with consecutive ones joined into a run, such as `8847-8848`:

    home (untrusted)
      unchanged: 0
      to 0: 1-63
      also passes frame types: 8809, 88cc

Each port has a copy of the list, which takes 4 bytes for each run on that line, in whatever order
you give the types. Once a list has had more than 2,048 runs, it takes up to 8 KB on each port. No
list takes more. Summaries are apart from that: each one that you keep takes 4 bytes for every run.

**Listing IPv4 (0800) or IPv6 (86dd) has no effect.** Those frames are still checked and rewritten,
because only the marked call may honor a customer's marks. Nor has listing ARP (0806) or a VLAN
tag's type, and a summary shows none of these six.

**Nothing inside a listed frame is looked at.** If you list a type that can carry a packet, such as
MPLS or PPPoE, that packet keeps its customer's mark. Banning the marked call doesn't ban the list,
so review the last line of the summaries.

## Calls
| Call | What it does |
|-|-|
| `validate(settings)` | Lists the problems: a port that's listed twice, rules that disagree about a mark, or an output mark that the port doesn't map to itself, and so would rewrite again. |
| `TrustTable.new(settings)` | Builds a table, or fails with `InvalidTable`, which holds those problems. |
| `table.rewrite(name, byte)` | Rewrites a traffic-class byte, or fails with `UnknownPort`. |
| `table.port(name)`, `port.rewrite(byte)` | Finds a port once, for a packet loop. Each rewrite is then one array lookup. |
| `table.rewrite_packet(name, edit bytes)`, `port.rewrite_packet(edit bytes)` | Rewrites an IPv4 or IPv6 packet in place. Returns a `Remarking`, with the `version` (`:ipv4` or `:ipv6`), the mark that `arrived` and the one that `leaves`. |
| `table.rewrite_frame(name, edit bytes)`, `port.rewrite_frame(edit bytes)` | The same for an Ethernet frame. Returns none for ARP or a listed type, which is accepted unchanged. |
| `table.passing_frame_types(types)` | Returns a table whose ports also pass these frame types, as they do ARP. |
| `table.summaries()`, `port.summary()` | Gives the output for each of the 64 marks, as an array and as text. A summary's `allowed_marks()` are those that can leave the port, and its `passed_types` are the listed frame types, each run a `TypeRun` with a `first` and a `last`. |
| `mark_of(byte)`, `congestion_of(byte)`, `with_mark(byte, mark)` | Take a byte apart, and put it together. |

A `Mark` is 0 to 63, and `Mark.of(n)` checks a number from outside. `rewrite` sees only the one
byte, so use `rewrite_packet` for a byte in an IPv4 header, whose checksum has to change with it.

## Honoring a customer's marks
```stet
premium = table.honoring_customer_marks(["home"])
```
In the table that this returns, the named ports pass every mark as it was sent, even the network
control ones. The call fails with `UnknownPort` or `MappedPort` if it names such a port.

Like `passing_frame_types`, it copies the table only if the first one is still needed. So with a
local variable, `table = table.honoring_customer_marks([name])` is quick, whatever the table's size
or its list. If the first table has to survive a failure, as it does when you catch one and carry
on, each call copies every port and its list, and `stet check` may warn of that. With a short list
the copy costs little more than with none, but a list of some 70 runs doubles it. To skip stale
names without that cost, check each with `table.port(name)`, and give the rest to one call.

It's an opt-out. To ban it, put this in your program's package.stet:

<!-- test/ban.sh tries this ban on one copy -->
```
limits
  nobody may use edge/remarker.TrustTable.honoring_customer_marks
```

To allow it in one module, write `only src/premium` in place of `nobody`.

**That line covers one copy of the package,** the one that was added as `edge/remarker`. A program
that adds it again under another name can still make the call through that one. This ban covers
every copy:

<!-- test/ban.sh tries this ban on every copy -->
```
limits
  nobody may use other opt-outs
```

It also refuses every other opt-out that no line names, from Stet's libraries or any package, such
as `system.any_path`. Stet exempts only a few that ordinary programs need. To allow one, give it a
line of its own, such as `only src/main may use system.any_path`. In the same way, an `only` line
for one copy's marked call allows that one, and the other copies stay banned.

No ban stops anyone from listing a port as `:trusted`, or mapping each mark to itself, so review the
table too.

## What's proved
Here, the *marked call* is `honoring_customer_marks`, and a frame's *last type* is the one after any
VLAN tags.

These hold for every byte and every table. proved.stet states the first five.
- The two congestion-notification bits are never altered.
- A packet from an untrusted port leaves marked best effort, unless the marked call named its port.
  Then it keeps its mark, as it does on a trusted port.
- A mapped port follows its rules, and only outputs a mark that's a rule's `to` or its `otherwise`.
- Rewriting an already rewritten byte on the same port changes nothing.
- A table is refused exactly when it has one of the three problems that `validate` looks for.
- Each problem that's reported is real, and has the right port and mark. None is left out, except
  that a row's outputs aren't checked while its rules disagree.
- The marked call changes only the untrusted ports that it names, and fails exactly when it names an
  unknown port or a mapped one. The failure gives that port's name and the right reason.
- No other call turns an untrusted port into an honored one.
- `summaries()` has one summary for each port, in the table's order, with the right name and label.
- A port's summary has the marks that its `rewrite` gives, and its `allowed_marks()` are just those,
  in rising order.
- A summary sorts all 64 marks into lines, each by what becomes of it. Joining marks into ranges
  neither adds nor drops one.
- Every call ends without a panic, given enough memory.

These hold for every packet and frame, on every port. packet_rules.stet and frame_rules.stet define
their terms, and proved.stet follows a packet and a frame from a table's rows to what leaves.
- Nothing changes but the six mark bits and the IPv4 checksum, which is right afterwards. A checksum
  that's renewed is never ffff. If the mark doesn't change, no byte does.
- An accepted packet's traffic class becomes what its port's `rewrite` gives. So its congestion bits
  are kept, an untrusted mark is bleached unless it's honored, and only an allowed mark leaves.
- What was accepted is accepted again on the same port, and that second rewrite changes nothing.
- The caller is told the true version and marks.
- A frame is accepted with no mark exactly when its last type is ARP, or a listed type other than
  IPv4 and IPv6. Then it doesn't change.
- A call is refused exactly when its port is unknown or a `Refusal` above applies, and it gives the
  first that does. Then no byte changes, so a damaged header is never made to look sound.

These hold for every list of frame types.
- A new table lists none. Listing adds just the given types, less the six that have no effect, on
  every port. It changes no port's trust or honoring, and nothing else in a summary. The marked call
  keeps the list.
- A summary's `passed_types` are exactly the types that its port accepts and would refuse with no
  list. Their runs rise, and are as long as they can be.
- A frame whose last type is IPv4 or IPv6 is checked and rewritten, whatever is listed.
- Listing some types doesn't change what happens to a frame of any other type.

## Where the proofs stop
- They take the table as it's written, so they can't tell that a customer was listed as `:trusted`.
- **They don't cover an IP packet inside a listed frame or a tunnel.** It keeps its customer's mark,
  even on an untrusted port, and whatever the port's summary says about marks. MPLS and PPPoE can
  carry one. So can another kind of VLAN tag, such as 9200, or a frame that has a length in place of
  its type, as when you list 0026 for spanning tree.
- They cover the calls that the package has today. A new function could pass them all and still let
  a customer's marks through, by making a port `:trusted` or returning a byte that it hadn't passed
  to `rewrite`. It could also keep a `Waiver` in a constant. That's the private record that an
  honored port has to hold, and no function but the marked call may make one. So review each new
  function for those.
- They stop before any text is written. A summary's lines are proved, but not their characters.
- A `Summary` is plain data, so one that you build or edit yourself needn't describe any port.
- The compiler checks that `port.rewrite`, `port.rewrite_packet` and `port.rewrite_frame` don't
  allocate in this package's own native build, but doesn't check it again in yours.
- They show that a payload isn't changed, but not that it isn't read. No test shows that either.
- They can't make you drop what's refused.

No rule relies on a check at run time, apart from the validation of tables and of headers.

## What's only tested
- A summary's text, including that no mark appears twice. tests/summary_text.tests reads it back for
  every mark with every output, every range of marks, and generated summaries.
  tests/summary_types.tests compares its last line with the frames that get through the port.
- What a list costs. tests/list_costs.tests counts the bytes that are allocated to list generated
  types, and to honor ports one at a time. test/many_ports.stet times the honoring.
- That a reader can tell where a port's name starts and ends in a summary, a problem or a failure,
  and that it can't add a line or a terminal code. tests/port_names.tests reads generated names back
  from each.
- That a translation's `otherwise` is best effort unless you set it.
- The order of a bad table's problems, and that a row reports each just once. tests/model.tests
  compares them with a plain model.
- That the marked call reports the first of the ports that it refuses.
- The wording of each problem, and of `InvalidTable`, `UnknownPort`, `MappedPort` and `Refusal`.
- That a renewed checksum is the very one that RFC 791's steps give. tests/packet_model.tests
  compares packets and frames with a model that takes those steps.
- That the marked call can be banned, in one copy of the package or in every copy. test/ban.sh tries
  both bans in a program of its own.
- That the package offers the marked call under no other name. test/no_way_round.sh checks that, and
  that a function which honors a port by hand is refused.
