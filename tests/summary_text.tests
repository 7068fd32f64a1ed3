// Reads a summary's text back as an engineer would, and compares it with what the port does.

import remarker { Mark, PortSetting, Rule, Summary, Translation, Treatment, TrustTable }
import ./helpers/reading_runs { read_runs }

fn read_mark(text: Str) -> Int {
  mark = text.to_int() else panic("'{text}' isn't a number")
  expect text == "{mark}" and 0 <= mark < 64
  mark
}

// Returns the output that the text gives for each mark, and expects it to give exactly one.
fn read_outputs(text: Str) -> List<Int> {
  var outputs = Map<Int, Int>(), previous_output = -1
  for at, line in text.lines()[1..] {
    (heading, marks) = line.cut_text(": ")
    to = heading.strip_prefix("  to ").map(number => read_mark(number))
    if to is some(output) {
      expect previous_output < output
      previous_output = output
    } else {
      expect heading == "  unchanged" and at == 0
    }

    for mark in read_runs(marks else panic("'{line}' lists no marks"), read_mark) {
      expect not outputs.has(mark) and to != mark
      outputs[mark] = to else mark
    }
  }

  List.filled_by(64, mark => outputs.get(mark) else panic("no line has mark {mark}"))
}

// Builds a real port from these rules, and compares its text with the bytes that leave it.
fn expect_true_text(translation: Translation) {
  table = TrustTable.new([PortSetting { name: "shop", trust: :mapped(translation) }])
  outputs = read_outputs("{table.summaries()[0]}")
  expect outputs == List.filled_by(64, mark => Int(table.rewrite("shop", u8(mark * 4))) / 4)
}

// Sends the marks from `low` to `high` to one output, and leaves the others alone.
fn sending(low: Int, high: Int, to: Int) -> Translation {
  rules = List.filled_by(64, mark => {
    Rule { from: Mark(mark), to: Mark(if low <= mark <= high { to } else { mark }) }
  })

  Translation { rules }
}

test "the text is true of a port that changes one mark, for every mark and output" {
  for from in 0..64 {
    for to in 0..64 { expect_true_text(sending(from, from, to)) }
  }
}

test "the text is true of a port that changes a run of marks, for every run" {
  for low in 0..64 {
    for high in low..64 {
      expect_true_text(sending(low, high, to: (low + high + 32) % 64))
    }
  }
}

test "the text is true of a port that has one output, for every output" {
  for to in 0..64 {
    expect_true_text(Translation { rules: [], otherwise: Mark(to) })
  }
}

test "a summary with any outputs and no list reads back" (
  treatment: Treatment,
  outputs: [Mark; 64],
) {
  text = "{Summary { port: "shop", treatment, outputs }}"
  expect text.lines()[0] == "shop ({treatment.name})"
  expect read_outputs(text) == outputs.map(mark => Int(mark))
}

test "a port that changes every mark has no line for unchanged ones" {
  var outputs = [Mark(63); 64]
  outputs[63] = 0
  expect "{Summary { port: "shop", treatment: :mapped, outputs }}" == """
    shop (mapped)
      to 0: 63
      to 63: 0-62
    """
}

test "the text of any summary is safe to print, and its marks read back" (summary: Summary) {
  text = "{summary}"
  expect text.lines()[0].ends_with(" ({summary.treatment.name})")

  // tests/summary_types.tests reads the last line, if the summary has frame types.
  (about_marks, about_types) = text.cut_text("\n  also passes frame types: ")
  expect (about_types is none) == summary.passed_types.is_empty()
  if about_types is some(runs) { expect not runs.contains("\n") }
  expect read_outputs(about_marks) == summary.outputs.map(mark => Int(mark))
  for char in text.chars { expect char == '\n' or not char.is_unsafe_to_print() }
}
