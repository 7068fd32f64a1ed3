// Lists of frame types, both generated and extreme.

// Evenly spaced frame types. A few of these can make a list that's long, scattered or both.
pub data Stretch { first: u16, gap: Gap, count: Count, is_falling: Bool }
pub type Gap = u8 where it < 4
pub type Count = Int where 0 <= it <= 3000
pub type Stretches = List<Stretch> where it.size <= 3

pub fn types_in(stretches: [Stretch]) -> List<u16> {
  stretches.flat_map(stretch => {
    step = 1 + stretch.gap
    types = List.filled_by(stretch.count, n => u16((stretch.first + n * step) % 0x10000))
    if stretch.is_falling { types.reversed() } else { types }
  })
}

pub fn every_type() -> List<u16> { List.filled_by(0x10000, n => u16(n)) }

// Every other type from 1 up, so that each is a run of its own.
pub fn odd_types(count: Int) -> List<u16> { List.filled_by(count, n => u16(2 * n + 1)) }
