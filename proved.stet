// The package's promises, proved of the calls that a user makes. They're worded apart from the
// code's own definitions, so a byte's mark is `byte / 4` here, and its congestion bits `byte % 4`.

import ./remarker { PortSetting, Summary, Trust, TrustTable }

pub proof fn congestion_bits_are_never_altered(table: TrustTable, name: Text, byte: u8) {
  require table.port(name) is not none

  claim table.rewrite(name, byte) % 4 == byte % 4
}

pub proof fn a_second_rewrite_changes_nothing(table: TrustTable, name: Text, byte: u8) {
  require table.port(name) is not none

  claim table.rewrite(name, table.rewrite(name, byte)) == table.rewrite(name, byte)
}

// Follows a packet from the rows that an engineer wrote to the mark that it leaves with.
pub fn mark_sent_on(settings: [PortSetting], row: PortSetting, byte: u8) -> u8 {
  require settings.has(row)

  claim succeeds == remarker.is_valid(settings)
  claim if succeeds {
    obeys(row.trust, byte / 4, result) and allows(row.trust, result)
  }

  TrustTable.new(settings).rewrite(row.name, byte) / 4
}

// The same, when the marked call has named some ports.
pub fn mark_sent_on_after_honoring(
  settings: [PortSetting],
  premium: [Text],
  row: PortSetting,
  byte: u8,
) -> u8 {
  require settings.has(row)

  claim succeeds == (remarker.is_valid(settings) and can_honor(settings, premium))
  claim if succeeds {
    if row.trust is :untrusted and premium.has(row.name) {
      result == byte / 4
    } else {
      obeys(row.trust, byte / 4, result) and allows(row.trust, result)
    }
  }

  TrustTable.new(settings).honoring_customer_marks(premium).rewrite(row.name, byte) / 4
}

// Follows the rows that an engineer wrote to the summaries that they review.
pub fn summaries_after_honoring(settings: [PortSetting], premium: [Text]) -> List<Summary> {
  claim succeeds == (remarker.is_valid(settings) and can_honor(settings, premium))
  claim if succeeds { result.size == settings.size }
  claim if succeeds {
    every at, row in settings { describes(result[at], row, is_named: premium.has(row.name)) }
  }

  TrustTable.new(settings).honoring_customer_marks(premium).summaries()
}

// Each name is that of a row, which isn't mapped.
spec fn can_honor(settings: [PortSetting], premium: [Text]) -> Bool {
  every name in premium {
    any row in settings { row.name == name and row.trust is not :mapped(_) }
  }
}

// The summary has the row's name and its label, and a port that's shown as untrusted does bleach.
spec fn describes(summary: Summary, row: PortSetting, is_named: Bool) -> Bool {
  summary.port == row.name and match summary.treatment {
    :trusted => row.trust is :trusted
    :untrusted => row.trust is :untrusted
      and not is_named
      and every output in summary.outputs { output == 0 }
    :mapped => row.trust is :mapped(_)
    :honored => row.trust is :untrusted and is_named
  }
}

// The port did as its row says.
spec fn obeys(trust: Trust, incoming: Int, outgoing: Int) -> Bool {
  match trust {
    :trusted => outgoing == incoming
    :untrusted => outgoing == 0
    :mapped(translation) => (every rule in translation.rules {
      if rule.from == incoming { outgoing == rule.to }
    })
      and (outgoing == translation.otherwise
        or any rule in translation.rules { rule.from == incoming })
  }
}

// Whatever a customer sends, it can't get a mark that the engineer didn't write in its port's row.
spec fn allows(trust: Trust, outgoing: Int) -> Bool {
  match trust {
    :trusted => true
    :untrusted => outgoing == 0
    :mapped(translation) => outgoing == translation.otherwise
      or any rule in translation.rules { rule.to == outgoing }
  }
}
