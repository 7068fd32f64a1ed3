// Finds what's wrong with a table, before any packet depends on it.

part of remarker

// One row of a table, as an engineer writes it.
pub data PortSetting { name: Text, trust: Trust }

pub type Fault =
  // An earlier row has this name, and picking either row could trust the wrong port.
  | listed_again
  // Two rules turn this mark into different ones.
  | disputed(Mark)
  // The port can output this mark, but would change it on a second rewrite.
  | unstable(Mark)

pub data Problem { port: Text, fault: Fault }

Problem is Shown {
  fn text(self) -> Text {
    name = written_name(@port)
    match @fault {
      :listed_again => "port {name} is listed more than once"
      :disputed(mark) => "port {name} has rules that disagree about mark {mark}"
      :unstable(mark) => "port {name} can output mark {mark}, so it has to map {mark} to itself"
    }
  }
}

// No port is listed twice, and each translation is consistent and stable.
pub spec fn is_valid(settings: [PortSetting]) -> Bool {
  every at, setting in settings {
    setting.trust.is_sound() and every earlier in 0..at { settings[earlier].name != setting.name }
  }
}

// Whether the row at this position really has the problem.
pub spec fn row_has(settings: [PortSetting], at: Int, problem: Problem) -> Bool {
  0 <= at < settings.size
    and settings[at].name == problem.port
    and if problem.fault is :listed_again {
      any row in settings[..at] { row.name == problem.port }
    } else {
      settings[at].trust.has_fault(problem.fault)
    }
}

spec fn Trust.has_fault(self, fault: Fault) -> Bool {
  self is :mapped(translation) and match fault {
    :listed_again => false
    :disputed(mark) => translation.disputes(mark)
    :unstable(mark) => translation.is_consistent() and translation.rewrites_again(mark)
  }
}

// Returns the problems of all the rows, in the table's order.
pub fn validate(settings: [PortSetting]) -> List<Problem> {
  claim result.is_empty() == is_valid(settings)
  claim every problem: Problem {
    result.has(problem) == any row in 0..settings.size { row_has(settings, row, problem) }
  }

  var problems = List<Problem>(), seen = Set<Text>()
  for at, setting in settings {
    // The rows so far have been judged as if they were the whole table.
    invariant problems.is_empty() == is_valid(settings[..at])
    invariant every problem: Problem {
      problems.has(problem) == any row in 0..at { row_has(settings, row, problem) }
    }

    invariant every name: Text {
      seen.has(name) == any row in settings[..at] { row.name == name }
    }

    if seen.has(setting.name) {
      problems.push(Problem { port: setting.name, fault: :listed_again })
    }

    seen.add(setting.name)
    problems += setting.trust.faults().map(fault => Problem { port: setting.name, fault })
  }

  problems
}

fn Trust.faults(self) -> List<Fault> {
  claim result.is_empty() == @is_sound()
  claim every fault: Fault { result.has(fault) == @has_fault(fault) }

  :mapped(translation) = self else return []

  // Until its rules agree, a translation has no definite outputs to check.
  disputed = translation.disputed_marks()
  if not disputed.is_empty() { return disputed.map(mark => Fault.disputed(mark)) }
  translation.unstable_marks().map(mark => Fault.unstable(mark))
}
