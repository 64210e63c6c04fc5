// Reads file and permit numbers, such as "EIA-2027-14", and clauses, such as "section 4.2".
import ./found { Found }
import ./passage { Passage, Place }

pub fn read_reference(passage: Passage, at: Place) -> Found? {
  claim if result is some(found) { found.starts_at(passage, at) }

  var to = at
  while is_code_part(passage, to) and (to == at or passage.is_joined(to)) {
    to += 1
    is_joint = passage.is_joint(to, "-") or passage.is_joint(to, "/") or passage.is_joint(to, ".")
    if is_joint and is_code_part(passage, to + 1) { to += 1 }
  }

  if to == at { return none }
  code = passage.typed(at, to)
  has_digit = code.bytes.any(byte => byte.is_digit())
  has_letter = code.bytes.any(byte => byte is 'A'..='Z')
  is_clause = code.has('.')
    and passage.follows(at, "section|subsection|article|paragraph|paragraphe|clause|version")
  if not has_digit or not (has_letter or is_clause) { return none }

  Found { value: :reference(passage.joined_plain(at, to, "").upper_ascii()), from: at, to }
}

fn is_code_part(passage: Passage, at: Place) -> Bool {
  passage.has(at, :digits)
    or (passage.has(at, :word) and passage.typed(at, at + 1).bytes.all(byte => byte is 'A'..='Z'))
}
