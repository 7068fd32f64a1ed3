import ./tests/helpers/tables { mapped_port }

fn faulty_settings() -> List<PortSetting> {
  [
    mapped_port("shop", [(46, 34), (10, 8)]),
    mapped_port("bank", [(46, 46)]),
    mapped_port("shop", [(46, 46), (46, 34)]),
  ]
}

expect validate([]) == []

test "every row's problems are reported, in order" {
  expect validate(faulty_settings()) == [
    Problem { port: "shop", fault: :unstable(8) },
    Problem { port: "shop", fault: :unstable(34) },
    Problem { port: "shop", fault: :listed_again },
    Problem { port: "shop", fault: :disputed(46) },
  ]
}

test "a refusal says what to mend" {
  expect "{InvalidTable { problems: validate(faulty_settings())[1..] }}"
    == "port shop can output mark 34, so it has to map 34 to itself; "
      + "port shop is listed more than once; "
      + "port shop has rules that disagree about mark 46"
}

test "each problem's wording has its own port and mark" (port: Text, mark: Mark) {
  name = written_name(port)
  expect "{Problem { port, fault: :listed_again }}" == "port {name} is listed more than once"
  expect "{Problem { port, fault: :disputed(mark) }}"
    == "port {name} has rules that disagree about mark {mark}"
  expect "{Problem { port, fault: :unstable(mark) }}"
    == "port {name} can output mark {mark}, so it has to map {mark} to itself"
}

test "a long refusal leaves out no problem" {
  // Each mark is sent to the next, so all 64 would be rewritten again.
  problems = validate([mapped_port("shop", all_marks.map(mark => (mark, Mark((mark + 1) % 64))))])
  expect problems == all_marks.map(mark => Problem { port: "shop", fault: :unstable(mark) })
  expect "{InvalidTable { problems }}".split_text("; ").map(part => Text(part))
    == problems.map(problem => "{problem}")
}

test "a port that's listed twice is refused even if its rows agree" {
  home = PortSetting { name: "home", trust: :untrusted }
  expect validate([home, home]) == [Problem { port: "home", fault: :listed_again }]
}
