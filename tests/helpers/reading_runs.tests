// Reads the runs of marks or frame types in a summary's text, knowing only how they should look.

// Returns every number in a text such as "1-9, 11". Its runs have to rise, and be as long as they
// can.
pub fn read_runs(text: Str, read_number: fn(Str) -> Int) -> List<Int> {
  var numbers = List<Int>()
  for run in text.split_text(", ") {
    (first, last) = run.cut('-')
    low = read_number(first)
    high = read_number(last else first)
    expect (last is none) or low < high
    if numbers.last() is some(previous) { expect previous + 1 < low }
    for number in low..=high { numbers.push(number) }
  }

  numbers
}
