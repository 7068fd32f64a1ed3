// What each port would do to every possible mark, and which listed frame types it passes, for an
// engineer to review.

part of remarker

pub type Treatment = trusted | untrusted | mapped | honored

pub data Summary {
  port: Text,
  treatment: Treatment,
  // A packet that arrives with mark m leaves with `outputs[m]`.
  outputs: [Mark; mark_count],
  // The frame types that the port passes because they're listed, in rising order.
  passed_types: List<TypeRun> = [],
}

// Summarizes each port, in the order that they were listed.
pub fn TrustTable.summaries(self) -> List<Summary> {
  claim result.size == @names().size
  claim every at, name in @names() { @port(name) is some(port) and result[at] == port.summary() }

  @ports.map((_, port) => port.summary())
}

pub fn Port.summary(self) -> Summary {
  claim result.port == @name
  claim every byte: u8 { mark_of(@rewrite(byte)) == result.outputs[mark_of(byte)] }
  claim match result.treatment {
    :trusted => @trust is :trusted
    :untrusted => @trust is :untrusted and not @is_honored
    :mapped => @trust is :mapped(_)
    :honored => @is_honored
  }

  claim every ether_type: u16 {
    runs_have(result.passed_types, ether_type) == @lists(ether_type)
  }

  claim are_tidy(result.passed_types)

  treatment: Treatment = match @trust {
    :trusted => :trusted
    :untrusted => if @is_honored { :honored } else { :untrusted }
    :mapped(_) => :mapped
  }

  Summary { port: @name, treatment, outputs: @outputs, passed_types: @listed_types.runs() }
}

// Returns the marks that can leave the port, in rising order.
pub fn Summary.allowed_marks(self) -> List<Mark> {
  claim every mark: Mark { result.has(mark) == @outputs.has(mark) }
  claim every i in 0..result.size {
    every j in 0..i { result[j] < result[i] }
  }

  prove every i in 0..mark_count { all_marks[i] == i }
  all_marks.filter(mark => @outputs.has(mark))
}

// One line of a summary's text. Its marks leave as `to`, or unchanged if that's none.
data Line { to: Mark?, marks: List<Mark> }

fn Summary.lines(self) -> List<Line> {
  // What a line says is true, and no mark is left out.
  claim every line in result {
    every mark in line.marks { @outputs[mark] == (line.to else mark) }
  }

  claim every mark: Mark {
    any line in result { line.marks.has(mark) }
  }

  var lines = List<Line>()
  unchanged = all_marks.filter(mark => @outputs[mark] == mark)
  if not unchanged.is_empty() { lines.push(Line { to: none, marks: unchanged }) }
  allowed = @allowed_marks()
  for at, output in allowed {
    invariant every mark: Mark {
      if @outputs[mark] == mark or allowed[..at].has(@outputs[mark]) {
        any line in lines { line.marks.has(mark) }
      }
    }

    changed = all_marks.filter(mark => @outputs[mark] == output and mark != output)
    if not changed.is_empty() { lines.push(Line { to: output, marks: changed }) }
  }

  lines
}

// Each of the 64 marks appears once, in a line that says what becomes of it.
Summary is Shown {
  fn text(self) -> Text {
    var text = "{written_name(@port)} ({@treatment.name})"
    for line in @lines() {
      heading = if line.to is some(output) { "to {output}" } else { "unchanged" }
      text.add("\n  {heading}: ")
      write_runs(edit text, runs_of(line.marks), write_mark)
    }

    if not @passed_types.is_empty() {
      text.add("\n  also passes frame types: ")
      write_runs(edit text, @passed_types, write_type)
    }

    text
  }
}
