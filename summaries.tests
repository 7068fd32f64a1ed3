import ./tests/helpers/tables { lab, strict_edge }

fn edge_summaries() -> List<Summary> {
  table = strict_edge(shop_rules: [(46, 34), (34, 34), (10, 10)])
  table.honoring_customer_marks(["studio"]).summaries()
}

test "the summaries say what becomes of every mark, in the table's order" {
  expect edge_summaries().map(summary => "{summary}").join("\n") == """
    uplink (trusted)
      unchanged: 0-63
    home (untrusted)
      unchanged: 0
      to 0: 1-63
    shop (mapped)
      unchanged: 0, 10, 34
      to 0: 1-9, 11-33, 35-45, 47-63
      to 34: 46
    studio (honored)
      unchanged: 0-63
    """
}

test "a summary lists the marks that can leave its port" {
  [uplink, home, shop, studio] = edge_summaries() else panic("there are four ports")
  expect uplink.allowed_marks().size == 64 and studio.allowed_marks().size == 64
  expect home.allowed_marks() == [0]
  expect shop.allowed_marks() == [0, 10, 34]
}

test "a port that raises best effort doesn't allow it, and its summary says so" {
  expect lab().rewrite("lab", 0x01) == 0x21
  summary = lab().summaries()[0]
  expect summary.allowed_marks() == [8, 46]
  expect "{summary}" == """
    lab (mapped)
      unchanged: 8, 46
      to 8: 0-7, 9-45, 47-63
    """
}

expect TrustTable.new([]).summaries() == []
