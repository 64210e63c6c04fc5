import ../fact { Value }

// A value that's stated by the tokens `from..to` of a passage.
pub data Found { value: Value, other_reading: Value? = none, from: Int, to: Int }
