// Any text can name a port, and the package's texts show names to an engineer.

import remarker { PortSetting, Rule, Translation, TrustTable }

fn mapped_port(name: Str, rules: [Rule]) -> PortSetting {
  PortSetting { name, trust: :mapped(Translation { rules }) }
}

test "a name from a file with CR LF line endings doesn't overwrite its own refusal" {
  table = TrustTable.new([PortSetting { name: "home", trust: :untrusted }])
  refusal = "{table.rewrite("home\r", 0xb8)}" catch e { "{e}" }
  expect refusal == `port home\u{d} isn't in the table`
}

test "a port's name can't pin its problem on another port" {
  shop = mapped_port("shop is fine\nport uplink", [Rule { from: 46, to: 34 }])
  expect remarker.validate([shop]).map(problem => "{problem}")
    == [`port shop is fine\u{a}port uplink can output mark 34, so it has to map 34 to itself`]
}

test "a port's name can't hide why the marked call was refused" {
  name = "shop\u{1b}[8m"
  table = TrustTable.new([mapped_port(name, [])])
  refusal = "{table.honoring_customer_marks([name]).summaries()[0]}" catch e { "{e}" }
  expect refusal == `port shop\u{1b}[8m is mapped, so its marks can't be honored as sent`
}
