// The translation table of a mapped port.

part of remarker

pub data Rule { from: Mark, to: Mark }

// The rules may be in any order. A mark that has no rule becomes `otherwise`.
pub data Translation { rules: List<Rule>, otherwise: Mark = best_effort }

// Returns the outgoing mark for each incoming one.
fn Translation.outputs(self) -> [Mark; mark_count] {
  claim every mark: Mark { @sends(mark, result[mark]) }

  var outputs = [@otherwise; mark_count]
  for rule in @rules { outputs[rule.from] = rule.to }
  outputs
}

// Whether the translation says to turn one mark into the other.
pub spec fn Translation.sends(self, from: Mark, to: Mark) -> Bool {
  if any rule in @rules { rule.from == from } {
    any rule in @rules { rule.from == from and rule.to == to }
  } else {
    to == @otherwise
  }
}

// No two rules disagree about a mark.
pub spec fn Translation.is_consistent(self) -> Bool {
  every a in @rules {
    every b in @rules {
      if a.from == b.from { a.to == b.to }
    }
  }
}

// Each mark that comes out would be left alone if it went in again.
pub spec fn Translation.is_stable(self) -> Bool {
  every from: Mark {
    every to: Mark {
      if @sends(from, to) { @sends(to, to) }
    }
  }
}

// Two rules turn this mark into different ones.
pub spec fn Translation.disputes(self, mark: Mark) -> Bool {
  any a in @rules {
    any b in @rules { a.from == mark and b.from == mark and a.to != b.to }
  }
}

// This mark can come out, but would be changed if it went in again.
pub spec fn Translation.rewrites_again(self, mark: Mark) -> Bool {
  not @sends(mark, mark) and any from: Mark { @sends(from, mark) }
}

// Returns the marks that rules disagree about, in rising order.
fn Translation.disputed_marks(self) -> List<Mark> {
  claim result.is_empty() == @is_consistent()
  claim every mark: Mark { result.has(mark) == @disputes(mark) }

  outputs = @outputs()
  all_marks.filter(mark => @rules.any(rule => rule.from == mark and rule.to != outputs[mark]))
}

// Returns the marks that can come out, but that a second rewrite would change, in rising order.
fn Translation.unstable_marks(self) -> List<Mark> {
  claim if @is_consistent() { result.is_empty() == @is_stable() }
  claim if @is_consistent() {
    every mark: Mark { result.has(mark) == @rewrites_again(mark) }
  }

  outputs = @outputs()
  unstable = all_marks.filter(mark => outputs.has(mark) and outputs[mark] != mark)

  // A mark that's reported, and one that leads to it, show that the translation isn't stable.
  prove if @is_consistent() and unstable.first() is some(to) {
    outputs.find(to) is some(from) and @sends(Mark(from), to) and not @sends(to, to)
  }

  prove every mark: Mark {
    if @is_consistent() {
      (outputs.has(mark) and outputs[mark] != mark) == @rewrites_again(mark)
    }
  } by {
    outputs_show_instability(self, outputs, mark)
  }

  unstable
}

proof fn outputs_show_instability(
  translation: Translation,
  outputs: [Mark; mark_count],
  mark: Mark,
) {
  require every from: Mark { translation.sends(from, outputs[from]) }

  claim if translation.is_consistent() {
    (outputs.has(mark) and outputs[mark] != mark) == translation.rewrites_again(mark)
  }
}
