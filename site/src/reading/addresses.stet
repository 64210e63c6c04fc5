// Reads e-mail and web addresses.
import unicode
import ./found { Found }
import ./passage { Passage, Place }

const endings = "ca|com|org|net|gov|edu|info|quebec"
const after_host = ascii_set("/?#")

// Case doesn't matter in either, apart from a page's path.
pub fn read_address(passage: Passage, at: Place) -> Found? {
  proved require passage.holds(at, at + 1)
  claim if result is some(found) { found.starts_at(passage, at) }

  if passage.has(at, :symbol) or is_inside_address(passage, at) { return none }
  var to = at + 1
  while passage.is_joined(to) and is_address_part(passage, to) { to += 1 }
  while passage.has(to - 1, :symbol) and passage.plain(to - 1) != "/" { to -= 1 }

  typed = passage.typed(at, to)
  (_, rest) = typed.cut_text("://")
  (authority, _) = (rest else typed).cut_in(after_host)
  host = unicode.lower(authority)
  if not host.has('.') { return none }
  if host.has('@') {
    return Found { value: :email(unicode.lower(typed).trim_prefix("mailto:")), from: at, to }
  }

  is_web = rest is not none
    or host.starts_with("www.")
    or endings.split('|').any(ending => host.ends_with(".{ending}"))
  if not is_web { return none }
  page = (rest else typed)[authority.size..].trim_suffix("/")
  Found { value: :link("{host.trim_prefix("www.")}{page}"), from: at, to }
}

fn is_inside_address(passage: Passage, at: Place) -> Bool {
  passage.is_joined(at) and is_address_part(passage, at - 1) and passage.plain(at - 1) != ":"
}

fn is_address_part(passage: Passage, at: Place) -> Bool {
  if passage.plain(at) == ":" {
    return passage.starts(at, "://") or passage.has(at + 1, :digits)
  }

  not passage.has(at, :symbol) or "._-+@/?#=&%~".contains(passage.plain(at))
}
