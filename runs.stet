// Runs of consecutive numbers, which are a short way to keep frame types, and to write them or
// marks.

part of remarker

// The frame types from `first` to `last`, both included.
pub data TypeRun { first: u16, last: u16 }

// The same record holds a run of marks. Callers only see runs of types, so they know it as TypeRun.
type Run = TypeRun

pub spec fn runs_have(runs: [TypeRun], ether_type: Int) -> Bool {
  any run in runs { run.first <= ether_type <= run.last }
}

// The runs rise, and none is empty or could be joined to another.
pub spec fn are_tidy(runs: [TypeRun]) -> Bool {
  every at, run in runs {
    run.first <= run.last and every earlier in 0..at { runs[earlier].last + 1 < run.first }
  }
}

fn run_of(number: u16) -> Run { Run { first: number, last: number } }

// Sorts runs, and joins those that touch or overlap.
fn tidied(take runs: List<Run>) -> List<Run> {
  proved require every run in runs { run.first <= run.last }
  claim are_tidy(result)
  claim every number: u16 { runs_have(result, number) == runs_have(old runs, number) }

  runs.sort_by(run => run.first)
  var tidy = List<Run>()
  for at, run in runs {
    invariant every other: u16 { runs_have(tidy, other) == runs_have(runs[..at], other) }

    // The runs come in rising order, so `add_run` keeps them tidy.
    invariant are_tidy(tidy)
    invariant every kept in tidy {
      every later in runs[at..] { kept.first <= later.first }
    }

    add_run(edit tidy, run)
  }

  tidy
}

// Joins each mark to the one before it, if they're consecutive.
fn runs_of(marks: [Mark]) -> List<Run> {
  claim every mark: Mark { marks.has(mark) == runs_have(result, mark) }

  var runs = List<Run>()
  for mark in marks { add_run(edit runs, run_of(mark)) }
  runs
}

// Adds a run at the end, or joins it to the last one if it begins inside that or just after it.
fn add_run(edit runs: List<Run>, added: Run) {
  proved require added.first <= added.last and every run in runs { run.first <= run.last }
  claim every run in runs { run.first <= run.last }
  claim every other: u16 {
    runs_have(runs, other) == (runs_have(old runs, other) or added.first <= other <= added.last)
  }

  // Runs stay tidy if they're added in rising order.
  claim if are_tidy(old runs) and every run in old runs { run.first <= added.first } {
    are_tidy(runs) and every run in runs { run.first <= added.first }
  }

  if edit runs.last() is some(run) and run.first <= added.first <= Int(run.last) + 1 {
    if added.last > run.last { run.last = added.last }
  } else {
    runs.push(added)
  }
}

// Writes runs as in "1-9, 11" or "8809, 8847-8848".
fn write_runs(edit text: Text, runs: [Run], write_number: fn(edit Text, u16)) {
  for at, run in runs {
    if at > 0 { text.add(", ") }
    write_number(edit text, run.first)
    if run.last != run.first {
      text.add("-")
      write_number(edit text, run.last)
    }
  }
}

fn write_mark(edit text: Text, mark: u16) { text.add_int(mark) }

fn write_type(edit text: Text, ether_type: u16) { text.add(ether_type.hex(4)) }
