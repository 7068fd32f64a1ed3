// Frame types as runs of consecutive ones, which is short for the lists that engineers write.

part of remarker

// The frame types from `first` to `last`, both included.
pub data TypeRun { first: u16, last: u16 }

pub spec fn runs_have(runs: [TypeRun], ether_type: Int) -> Bool {
  any run in runs { run.first <= ether_type <= run.last }
}

// The runs rise, and none is empty or could be joined to another.
pub spec fn are_tidy(runs: [TypeRun]) -> Bool {
  every at, run in runs {
    run.first <= run.last and every earlier in 0..at { runs[earlier].last + 1 < run.first }
  }
}

fn run_of(ether_type: u16) -> TypeRun { TypeRun { first: ether_type, last: ether_type } }

// Sorts runs, and joins those that touch or overlap.
fn tidied(take runs: List<TypeRun>) -> List<TypeRun> {
  proved require every run in runs { run.first <= run.last }
  claim are_tidy(result)
  claim every ether_type: u16 {
    runs_have(result, ether_type) == runs_have(old runs, ether_type)
  }

  runs.sort_by(run => run.first)
  var tidy = List<TypeRun>()
  for at, run in runs {
    invariant every other: u16 { runs_have(tidy, other) == runs_have(runs[..at], other) }

    add_run(edit tidy, run)
  }

  tidy
}

// Adds a run that begins no earlier than any other.
fn add_run(edit runs: List<TypeRun>, added: TypeRun) {
  proved require are_tidy(runs) and added.first <= added.last
  proved require every run in runs { run.first <= added.first }
  claim are_tidy(runs)
  claim every run in runs { run.first <= added.first }
  claim every other: u16 {
    runs_have(runs, other) == (runs_have(old runs, other) or added.first <= other <= added.last)
  }

  if edit runs.last() is some(run) and added.first <= Int(run.last) + 1 {
    run.last = max(run.last, added.last)
  } else {
    runs.push(added)
  }
}
