// Reads phone numbers, e-mail and web addresses, and postal codes.
import ../fact { Quantity }
import ./addresses { read_address }
import ./found { Found }
import ./numeral { Numeral }
import ./passage { Passage, Place }
import ./quantities { read_lone_quantity }

pub fn read_contact(passage: Passage, at: Place) -> Found? {
  proved require passage.holds(at, at + 1)
  claim if result is some(found) { found.starts_at(passage, at) }

  read_address(passage, at) else read_phone(passage, at) else read_postal_code(passage, at)
}

fn read_phone(passage: Passage, at: Place) -> Found? {
  claim if result is some(found) { found.starts_at(passage, at) }

  // 9-1-1 is also written 911, which is read as a number.
  if passage.number(at, 1, 1) is some(first)
      and passage.after(at + 1, "-1-1") is some(to)
      and not passage.is_joint(to, "-") {
    size = Numeral.of(try Size.of(first * 100 + 11))
    return Found { value: :quantity(Quantity { size, unit: :bare }), from: at, to }
  }

  (number, end) = try (read_ten_digits(passage, at) else read_seven_digits(passage, at))
  if passage.after(passage.skip(end, ",|("), "ext|ext.|extension|x|poste") is some(next)
      and passage.has(next, :digits) {
    to = if passage.plain(end) == "(" { passage.skip(next + 1, ")") } else { next + 1 }
    return Found { value: :phone(number, passage.plain(next)), from: at, to }
  }

  Found { value: :phone(number, none), from: at, to: end }
}

// The 1 that's dialled before a long-distance number isn't part of it.
fn read_ten_digits(passage: Passage, at: Place) -> (Text, Int)? {
  claim if result is some((_, end)) { passage.holds(at, end) }

  start = passage.after(at, "1|1-|1.|+1|+1-") else at
  area = passage.skip(start, "(")
  exchange = passage.skip(area + 1, if area > start { ")|)-" } else { "-|." })
  line = passage.skip(exchange + 1, "-|.")
  for (part, size) in [(area, 3), (exchange, 3), (line, 4)] {
    if passage.number(part, size, size) is none { return none }
  }

  for part in at + 1..=line {
    if passage.is_apart(part) and passage.has(part - 1, :digits) { return none }
  }

  // A number that opens a list, as in "1. 506-555-0142", is no prefix.
  if passage.plain(start - 1) == "." and start > at and not passage.is_joined(start) { return none }
  ("{passage.plain(area)}-{passage.plain(exchange)}-{passage.plain(line)}", line + 1)
}

// With a unit after it, "500-1000" is a range.
fn read_seven_digits(passage: Passage, at: Place) -> (Text, Int)? {
  claim if result is some((_, end)) { passage.holds(at, end) }

  is_phone = passage.number(at, 3, 3) is not none
    and passage.is_joint(at + 1, "-")
    and passage.number(at + 2, 4, 4) is not none
    and read_lone_quantity(passage, at + 2)?.to == at + 3
  if is_phone { ("{passage.plain(at)}-{passage.plain(at + 2)}", at + 3) } else { none }
}

fn read_postal_code(passage: Passage, at: Place) -> Found? {
  claim if result is some(found) { found.starts_at(passage, at) }

  var code = ""
  for offset in 0..6 {
    part = passage.plain(at + offset)
    is_right_shape =
      part.size == 1 and passage.has(at + offset, if offset % 2 == 0 { :word } else { :digits })
    if not is_right_shape or (offset is 1 | 2 | 4 | 5 and not passage.is_joined(at + offset)) {
      return none
    }

    code.add(if offset == 3 { " {part}" } else { part })
  }

  Found { value: :postal_code(code.upper_ascii()), from: at, to: at + 6 }
}
