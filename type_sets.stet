// A set of frame types. Every port has a copy, so it's kept small: it takes 4 bytes for each run of
// consecutive types, or one bit for each type once the runs would take more than 8 KB.

part of remarker

const type_count = 0x10000
const max_set_bytes = type_count / 8
const max_runs = max_set_bytes / 4

type TypeSet = few(FewRuns) | scattered(TypeBits)

type FewRuns { runs: List<TypeRun> = [] }
  claim are_tidy(@runs) and @runs.size <= max_runs

type TypeBits { bits: List<u8> = [] }
  claim @bits.size <= max_set_bytes

fn TypeSet.empty() -> TypeSet { :few(FewRuns {}) }

fn TypeSet.has(self, ether_type: u16) -> Bool {
  match self {
    :few(few) => few.has(ether_type)
    :scattered(bits) => bits.has(ether_type)
  }
}

fn TypeSet.runs(self) -> List<TypeRun> {
  claim are_tidy(result)
  claim every ether_type: u16 { runs_have(result, ether_type) == @has(ether_type) }

  match self {
    :few(few) => few.runs
    :scattered(bits) => bits.runs()
  }
}

fn TypeSet.extend(edit self, ether_types: [u16]) {
  claim every other: u16 {
    @has(other) == (ether_types.has(other) or (old self).has(other))
  }

  match edit self {
    :few(few) => self = set_of(tidied(few.runs + ether_types.map(run_of)))
    :scattered(bits) => for ether_type in ether_types { bits.add(ether_type) }
  }
}

fn set_of(take runs: List<TypeRun>) -> TypeSet {
  proved require are_tidy(runs)
  claim every ether_type: u16 { result.has(ether_type) == runs_have(runs, ether_type) }

  if runs.size <= max_runs { return :few(FewRuns { runs }) }

  var bits = TypeBits {}
  for at, run in runs {
    for n in Int(run.first)..Int(run.last) + 1 {
      invariant every other: u16 {
        bits.has(other) == (runs_have(runs[..at], other) or run.first <= other < n)
      }

      bits.add(u16(n))
    }
  }

  :scattered(bits)
}

fn FewRuns.has(self, ether_type: u16) -> Bool {
  claim result == runs_have(@runs, ether_type)

  at = @runs.partition_point(run => run.last < ether_type)
  @runs.get(at) is some(run) and run.first <= ether_type
}

fn TypeBits.has(self, ether_type: u16) -> Bool {
  @bits.get(ether_type / 8) is some(byte) and (byte >> (ether_type % 8)) % 2 == 1
}

fn TypeBits.runs(self) -> List<TypeRun> {
  claim are_tidy(result)
  claim every ether_type: u16 { runs_have(result, ether_type) == @has(ether_type) }

  var runs = List<TypeRun>()
  for n in 0..type_count {
    invariant are_tidy(runs) and every run in runs { run.last < n }

    if @has(u16(n)) { add_run(edit runs, run_of(u16(n))) }
  }

  runs
}

fn TypeBits.add(edit self, ether_type: u16) {
  claim every other: u16 {
    @has(other) == (other == ether_type or (old self).has(other))
  }

  @bits.grow_to(ether_type / 8 + 1, 0)
  @bits[ether_type / 8] |= u8(1) << (ether_type % 8)
}
