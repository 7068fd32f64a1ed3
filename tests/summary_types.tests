// The line of a summary that shows the frame types that its port passes because they're listed.

import remarker { Port, TrustTable }
import ./helpers/frame_checks { expect_frame_refusal, expect_frame_rewrite }
import ./helpers/reading_runs { read_runs }
import ./helpers/samples { frame_of }
import ./helpers/tables { edge, port_in, port_names }
import ./helpers/type_lists { Stretches, every_type, odd_types, types_in }

fn texts_of(table: TrustTable) -> List<Text> { table.summaries().map(summary => "{summary}") }

fn text_on_port(table: TrustTable, name: Str) -> Text { "{port_in(table, name).summary()}" }

test "each summary ends with the listed types, and the first table's stay as they were" {
  first = edge()
  before = texts_of(first)
  table = first.passing_frame_types([0x88cc, 0x8848, 0x8809, 0x8847, 0x88cc])
  expect text_on_port(table, "home") == """
    home (untrusted)
      unchanged: 0
      to 0: 1-63
      also passes frame types: 8809, 8847-8848, 88cc
    """
  expect texts_of(table)
    == before.map(text => "{text}\n  also passes frame types: 8809, 8847-8848, 88cc")
  expect texts_of(first) == before
}

test "types whose listing has no effect add no line" {
  table = edge().passing_frame_types([0x0800, 0x0806, 0x8100, 0x86dd, 0x88a8, 0x9100])
  expect table.summaries() == edge().summaries()
  expect texts_of(table) == texts_of(edge())
}

test "an honored port's summary shows the list too" {
  table = edge()
    .passing_frame_types([0x0800, 0x0806, 0x8100, 0x86dd, 0x88a8, 0x9100])
    .passing_frame_types([0x0026])
    .honoring_customer_marks(["home"])
  expect text_on_port(table, "home") == """
    home (honored)
      unchanged: 0-63
      also passes frame types: 0026
    """
}

test "a list of every type is shown without the six that have no effect" {
  for text in texts_of(edge().passing_frame_types(every_type())) {
    expect text.lines().last()
      == "  also passes frame types: 0000-07ff, 0801-0805, 0807-80ff, 8101-86dc, 86de-88a7, "
        + "88a9-90ff, 9101-ffff"
  }
}

test "types from several calls are joined into runs, around one that has no effect" {
  table = edge()
    .passing_frame_types([0x8847])
    .passing_frame_types([0x8849])
    .passing_frame_types([0x8848, 0xffff, 0x0801, 0x0800, 0x07ff, 0x0000])
  expect text_on_port(table, "home").lines().last()
    == "  also passes frame types: 0000, 07ff, 0801, 8847-8849, ffff"
}

test "a scattered list is shown as a few runs once its gaps are listed" {
  scattered = edge().passing_frame_types(odd_types(2049))
  expect_frame_rewrite(scattered, "home", "1001", "1001", none)
  expect_frame_refusal(scattered, "home", frame_of("1000"), :unsupported_type(0x1000))

  filled = scattered.passing_frame_types(odd_types(2049).map(ether_type => ether_type - 1))
  expect_frame_rewrite(filled, "home", "1000", "1000", none)
  expect_frame_refusal(filled, "home", frame_of("1002"), :unsupported_type(0x1002))
  expect text_on_port(filled, "home").lines().last()
    == "  also passes frame types: 0000-07ff, 0801-0805, 0807-1001"
}

fn read_type(text: Str) -> Int {
  ether_type = Int(text.parse_digits(16) else panic("'{text}' isn't hex"))
  expect text == ether_type.hex(4) and ether_type <= 0xffff
  ether_type
}

// Returns the types on the line that a summary has gained.
fn gained_types(text: Str, without_list: Str) -> List<Int> {
  if text == without_list { return [] }
  runs = text.strip_prefix("{without_list}\n  also passes frame types: ")
    else panic("more than the last line has changed")
  read_runs(runs, read_type)
}

fn accepts(port: Port, edit frame: [u8]) -> Bool {
  _ = port.rewrite_frame(edit frame) catch _ { return false }
  true
}

// Sends a frame of every type, and expects the summary to show just those that need the list.
fn expect_true_summary(table: TrustTable, name: Str) {
  port = port_in(table, name)
  plain_port = port_in(edge(), name)
  var frame = frame_of("0000"), passed = List<Int>()
  for ether_type in 0..=0xffff {
    frame.store_be16(12, u16(ether_type))
    if accepts(port, edit frame) and not accepts(plain_port, edit frame) { passed.push(ether_type) }
  }

  expect gained_types("{port.summary()}", "{plain_port.summary()}") == passed
  expect table.summaries().has(port.summary())
}

// A list is drawn from around these as well, so that its runs often cross or touch them.
const boundary_types: [u16; 8] = [0x0001, 0x0800, 0x0806, 0x8100, 0x86dd, 0x88a8, 0x9100, 0xfffe]

test "a summary shows just the types that a generated list gets through its port" (
  stretches: Stretches,
  near_boundaries: List<u8>,
  port: u8,
) {
  second = near_boundaries.map(n => u16(Int(boundary_types[n % 8]) + n / 8 % 3 - 1))
  table = edge().passing_frame_types(types_in(stretches)).passing_frame_types(second)
  expect_true_summary(table, port_names[port % 4])
}

test "a summary shows just the types that the longest and the most scattered lists get through" {
  even_types = odd_types(0x8000).map(ether_type => ether_type - 1)
  first = each(every_type(), odd_types(2048), odd_types(2049), odd_types(0x8000), even_types)
  expect_true_summary(edge().passing_frame_types(first), "home")
  expect_true_summary(edge().passing_frame_types(first).passing_frame_types(even_types), "home")
}
