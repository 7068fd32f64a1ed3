fn translation(pairs: [(Mark, Mark)], otherwise: Mark = best_effort) -> Translation {
  Translation { rules: pairs.map(((from, to)) => Rule { from, to }), otherwise }
}

test "a mark follows its rule, and a mark without one gets the default" {
  outputs = translation([(46, 34), (34, 34), (8, 8)], otherwise: 8).outputs()
  expect outputs[46] == 34 and outputs[34] == 34
  expect outputs.count(mark => mark == 8) == 62
}

test "a translation with no rules bleaches every mark" {
  expect Translation { rules: [] }.outputs() == [best_effort; 64]
}

test "rules that disagree are found, and a rule that's repeated is harmless" {
  expect translation([(46, 0), (10, 0), (46, 46), (10, 10), (46, 34)]).disputed_marks() == [10, 46]
  expect translation([(46, 46), (46, 46)]).disputed_marks() == []
}

test "an output that would be rewritten again is found" {
  // A chain, a swap, an output with no rule of its own, and a default that a rule moves.
  expect translation([(46, 34), (34, 10), (10, 10)]).unstable_marks() == [34]
  expect translation([(46, 34), (34, 46)]).unstable_marks() == [34, 46]
  expect translation([(46, 34)]).unstable_marks() == [34]
  expect translation([(0, 8), (8, 8)]).unstable_marks() == [0]

  expect translation([(46, 34), (34, 34)]).unstable_marks() == []
}

test "the default doesn't matter when every mark has a rule" {
  expect translation(all_marks.map(mark => (mark, Mark(8)))).unstable_marks() == []
}
