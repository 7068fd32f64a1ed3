// Compares the package, as a user sees it, with a plain reading of the spec on generated tables.

import remarker { Fault, InvalidTable, Mark, MappedPort, PortSetting, Problem, Rule }
import remarker { Translation, Trust, TrustTable, UnknownPort }

// There are few names and marks, so that rows and rules often collide.
type Name = a | b | c | d
type FewMarks = u8 where it < 3

type Row = trusted(Name) | untrusted(Name) | mapped(Name, List<(FewMarks, FewMarks)>, FewMarks)

const few_marks: [Mark; 3] = [0, 46, 63]

fn setting_of(row: Row) -> PortSetting {
  match row {
    :trusted(name) => PortSetting { name: name.name, trust: :trusted }
    :untrusted(name) => PortSetting { name: name.name, trust: :untrusted }
    :mapped(name, pairs, otherwise) => {
      rules = pairs.map(((from, to)) => Rule { from: few_marks[from], to: few_marks[to] })
      translation = Translation { rules, otherwise: few_marks[otherwise] }
      PortSetting { name: name.name, trust: :mapped(translation) }
    }
  }
}

fn plain_mark(trust: Trust, mark: Int) -> Int {
  match trust {
    :trusted => mark
    :untrusted => 0
    :mapped(table) => table.rules.first_where(rule => rule.from == mark)?.to else table.otherwise
  }
}

fn is_acceptable(settings: [PortSetting], row: PortSetting) -> Bool {
  if settings.count(other => other.name == row.name) > 1 { return false }
  :mapped(table) = row.trust else return true
  outputs = List.filled_by(64, mark => plain_mark(row.trust, mark))
  table.rules.all(rule => outputs[rule.from] == rule.to) and outputs.all(to => outputs[to] == to)
}

fn plain_faults(trust: Trust) -> List<Fault> {
  :mapped(table) = trust else return []
  var disputed = List<Fault>(), unstable = List<Fault>()
  outputs = List.filled_by(64, mark => plain_mark(trust, mark))
  for mark in 0..64 {
    targets = table.rules.filter(rule => rule.from == mark).map(rule => rule.to)
    if Set.of(targets).size > 1 { disputed.push(:disputed(Mark(mark))) }
    if outputs.has(mark) and outputs[mark] != mark { unstable.push(:unstable(Mark(mark))) }
  }

  if disputed.is_empty() { unstable } else { disputed }
}

fn plain_problems(settings: [PortSetting]) -> List<Problem> {
  var problems = List<Problem>()
  for at, row in settings {
    if settings[..at].any(earlier => earlier.name == row.name) {
      problems.push(Problem { port: row.name, fault: :listed_again })
    }

    for fault in plain_faults(row.trust) { problems.push(Problem { port: row.name, fault }) }
  }

  problems
}

fn expect_table_like_model(table: TrustTable, settings: [PortSetting], premium: [Text]) {
  summaries = table.summaries()
  expect summaries.map(summary => summary.port) == settings.map(row => row.name)
  for at, row in settings {
    for byte in 0..256 {
      mark = if premium.has(row.name) { byte / 4 } else { plain_mark(row.trust, byte / 4) }
      expect table.rewrite(row.name, u8(byte)) == mark * 4 + byte % 4
      expect summaries[at].outputs[byte / 4] == mark
    }
  }
}

test "a table is refused or obeyed as the model says" (rows: List<Row>) {
  settings = rows.map(setting_of)
  if settings.all(row => is_acceptable(settings, row)) {
    expect_table_like_model(TrustTable.new(settings), settings, [])
  } else {
    expect TrustTable.new(settings) fails InvalidTable { .. }
    problems = remarker.validate(settings)
    expect problems == plain_problems(settings)
    for row in settings {
      is_blamed = problems.any(problem => problem.port == row.name)
      expect is_blamed == not is_acceptable(settings, row)
    }
  }
}

test "problems are listed as the model says, with any names and marks" (
  settings: List<PortSetting>,
) {
  expect remarker.validate(settings) == plain_problems(settings)
}

test "a translation over all 64 marks is obeyed" (rules: List<Rule>, otherwise: Mark) {
  // Each output is sent to itself, and a rule that disagrees with an earlier one is left out.
  var kept: List<Rule> = [Rule { from: otherwise, to: otherwise }]
  for rule in rules.map(rule => Rule { from: rule.to, to: rule.to }) + rules {
    if kept.all(earlier => earlier.from != rule.from) { kept.push(rule) }
  }

  settings = [PortSetting { name: "shop", trust: :mapped(Translation { rules: kept, otherwise }) }]
  expect_table_like_model(TrustTable.new(settings), settings, [])
}

test "honoring changes the named ports, or is refused" (rows: List<Row>, names: List<Name>) {
  // Rows are kept while the table stays valid, so that every run gets as far as honoring.
  var settings = List<PortSetting>()
  for row in rows.map(setting_of) {
    if is_acceptable(settings + [row], row) { settings.push(row) }
  }

  table = TrustTable.new(settings)
  var premium = List<Text>()
  for name in names {
    asked = premium + [Text(name.name)]
    match settings.first_where(row => row.name == name.name)?.trust {
      none => expect table.honoring_customer_marks(asked) fails UnknownPort { .. }
      some(:mapped(_)) => expect table.honoring_customer_marks(asked) fails MappedPort { .. }
      some(:trusted | :untrusted) => premium = asked
    }
  }

  expect_table_like_model(table.honoring_customer_marks(premium), settings, premium)
}
