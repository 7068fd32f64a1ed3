// What each port would do to every possible mark, for an engineer to review.

part of remarker

pub type Treatment = trusted | untrusted | mapped | honored

// A packet that arrives with mark m leaves with `outputs[m]`.
pub data Summary { port: Text, treatment: Treatment, outputs: [Mark; mark_count] }

// Summarizes each port, in the order that they were listed.
pub fn TrustTable.summaries(self) -> List<Summary> { @ports.map((_, port) => port.summary()) }

pub fn Port.summary(self) -> Summary {
  claim result.port == @name
  claim every byte: u8 { mark_of(@rewrite(byte)) == result.outputs[mark_of(byte)] }

  treatment: Treatment = match @trust {
    :trusted => :trusted
    :untrusted => if @is_honored { :honored } else { :untrusted }
    :mapped(_) => :mapped
  }

  Summary { port: @name, treatment, outputs: @outputs }
}

// Returns the marks that can leave the port, in rising order.
pub fn Summary.allowed_marks(self) -> List<Mark> {
  claim every mark: Mark { result.has(mark) == @outputs.has(mark) }

  all_marks.filter(mark => @outputs.has(mark))
}

// Each of the 64 marks appears once, in a line that says what becomes of it.
Summary is Shown {
  fn text(self) -> Text {
    var lines: List<Text> = ["{@port} ({@treatment.name})"]
    unchanged = all_marks.filter(mark => @outputs[mark] == mark)
    if not unchanged.is_empty() { lines.push("  unchanged: {as_ranges(unchanged)}") }
    for output in @allowed_marks() {
      changed = all_marks.filter(mark => @outputs[mark] == output and mark != output)
      if not changed.is_empty() { lines.push("  to {output}: {as_ranges(changed)}") }
    }

    lines.join("\n")
  }
}

// Writes marks that are in rising order as in "1-9, 11, 47-63".
fn as_ranges(marks: [Mark]) -> Text {
  var ranges = List<(Mark, Mark)>()
  for mark in marks {
    if edit ranges.last() is some(range) and range.1 + 1 == mark {
      range.1 = mark
    } else {
      ranges.push((mark, mark))
    }
  }

  ranges.map(((low, high)) => if low == high { "{low}" } else { "{low}-{high}" }).join(", ")
}
