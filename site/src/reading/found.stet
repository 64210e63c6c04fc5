import ../fact { Value, are_alternatives }
import ./passage { Passage }

// A value that's stated by the tokens `from..to` of a passage.
pub data Found { value: Value, other_reading: Value? = none, from: Size, to: Size }
  where are_alternatives(value, other_reading)

pub spec fn Found.starts_at(self, passage: Passage, at: Int) -> Bool {
  @from == at and passage.holds(at, @to)
}

pub spec fn Found.is_within(self, passage: Passage, at: Int) -> Bool {
  at <= @from and passage.holds(@from, @to)
}
