import ../fact { Value }
import ./passage { Passage }

// A value that's stated by the tokens `from..to` of a passage.
pub data Found { value: Value, other_reading: Value? = none, from: Size, to: Size }

pub spec fn Found.starts_at(self, passage: Passage, at: Int) -> Bool {
  @from == at and passage.holds(at, @to)
}

pub spec fn Found.is_within(self, passage: Passage, at: Int) -> Bool {
  at <= @from and passage.holds(@from, @to)
}
