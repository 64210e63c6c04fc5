import ../fact { Value }

// A value that's stated by the tokens `from..to` of a passage.
pub data Found { value: Value, from: Int, to: Int }
