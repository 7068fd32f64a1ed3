// The two fields of a traffic-class byte, which IPv4 calls the type of service. The upper six bits
// are the mark (RFC 2474), and the lower two are for congestion notification (RFC 3168).

part of remarker

const mark_count = 64

// A differentiated-services code point (DSCP), such as 46 for expedited forwarding.
pub type Mark = u8 where it < mark_count

pub const best_effort: Mark = 0

const all_marks = marks_in_order()

fn marks_in_order() -> [Mark; mark_count] {
  var marks = [best_effort; mark_count]
  for mark in 0..mark_count { marks[mark] = Mark(mark) }
  marks
}

pub fn mark_of(traffic_class: u8) -> Mark {
  claim result == traffic_class / 4

  traffic_class >> 2
}

pub fn congestion_of(traffic_class: u8) -> u8 {
  claim result == traffic_class % 4

  traffic_class & 0b11
}

// Returns the byte that has this mark, and the congestion bits of `traffic_class`.
pub fn with_mark(traffic_class: u8, mark: Mark) -> u8 {
  claim mark_of(result) == mark
  claim congestion_of(result) == congestion_of(traffic_class)

  (mark << 2) | congestion_of(traffic_class)
}
