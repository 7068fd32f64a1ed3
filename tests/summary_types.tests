// The line of a summary that shows the frame types that its port passes because they're listed.

import remarker { TrustTable }
import ./samples { edge, every_type }

fn texts_of(table: TrustTable) -> List<Text> { table.summaries().map(summary => "{summary}") }

fn text_on_port(table: TrustTable, name: Str) -> Text {
  port = table.port(name) else panic("{name} isn't a port")
  "{port.summary()}"
}

test "each summary ends with the listed types, and the first table's stay as they were" {
  first = edge()
  before = texts_of(first)
  table = first.passing_frame_types([0x88cc, 0x8848, 0x8809, 0x8847, 0x88cc])
  expect text_on_port(table, "home") == """
    home (untrusted)
      unchanged: 0
      to 0: 1-63
      also passes frame types: 8809, 8847-8848, 88cc
    """
  expect texts_of(table)
    == before.map(text => "{text}\n  also passes frame types: 8809, 8847-8848, 88cc")
  expect texts_of(first) == before
}

test "types whose listing has no effect add no line" {
  table = edge().passing_frame_types([0x0800, 0x0806, 0x8100, 0x86dd, 0x88a8, 0x9100])
  expect table.summaries() == edge().summaries()
  expect texts_of(table) == texts_of(edge())
}

test "an honored port's summary shows the list too" {
  table = edge()
    .passing_frame_types([0x0800, 0x0806, 0x8100, 0x86dd, 0x88a8, 0x9100])
    .passing_frame_types([0x0026])
    .honoring_customer_marks(["home"])
  expect text_on_port(table, "home") == """
    home (honored)
      unchanged: 0-63
      also passes frame types: 0026
    """
}

test "a list of every type is shown without the six that have no effect" {
  for text in texts_of(edge().passing_frame_types(every_type())) {
    expect text.lines().last()
      == "  also passes frame types: 0000-07ff, 0801-0805, 0807-80ff, 8101-86dc, 86de-88a7, "
        + "88a9-90ff, 9101-ffff"
  }
}
