// Reads e-mail and web addresses.
import unicode
import ./found { Found }
import ./passage { Passage, Place }

const endings = "ca|com|org|net|gov|edu|info|quebec|fr|eu|uk|us|io|ly|co|app"
const after_host = ascii_set("/?#")

// These end a host, but not a path.
const path_marks = "!$'()*,;:[]"

// Case doesn't matter in either, apart from a page's path.
pub fn read_address(passage: Passage, at: Place) -> Found? {
  proved require passage.holds(at, at + 1)
  claim if result is some(found) { found.starts_at(passage, at) }

  if passage.has(at, :symbol) or is_inside_address(passage, at) { return none }
  var to = at + 1, is_in_path = false
  while passage.is_joined(to)
      and (is_address_part(passage, to)
        or (is_in_path and path_marks.contains(passage.plain(to)))) {
    // The path starts at a slash after the host's ending, and not at the slashes before the host.
    if passage.plain(to) == "/" and passage.follows(to - 1, ".") { is_in_path = true }
    to += 1
  }

  while passage.has(to - 1, :symbol) and passage.plain(to - 1) != "/" { to -= 1 }

  typed = passage.typed(at, to)
  (_, rest) = typed.cut_text("://")
  (authority, _) = (rest else typed).cut_in(after_host)
  host = unicode.lower(authority)
  if not host.has('.') { return none }
  if host.has('@') {
    return Found { value: :email(unicode.lower(typed).trim_prefix("mailto:")), from: at, to }
  }

  page = (rest else typed)[authority.size..].trim_suffix("/")
  is_web = rest is not none
    or (page.starts_with("/") and could_end_host(authority.cut_last('.').1 else ""))
    or host.starts_with("www.")
    or endings.split('|').any(ending => host.ends_with(".{ending}"))
  if not is_web { return none }
  Found { value: :link("{host.trim_prefix("www.")}{page}"), from: at, to }
}

// Before a path, any ending will do that's two small letters or more, but for the feminine one
// of "étudiant.es/parents".
fn could_end_host(ending: Str) -> Bool {
  ending.size >= 2 and ending != "es" and ending.bytes.all(byte => byte is 'a'..='z')
}

fn is_inside_address(passage: Passage, at: Place) -> Bool {
  passage.is_joined(at) and is_address_part(passage, at - 1) and passage.plain(at - 1) != ":"
}

fn is_address_part(passage: Passage, at: Place) -> Bool {
  if passage.is_long_dash(at) { return false }
  if passage.plain(at) == ":" {
    return passage.starts(at, "://") or passage.has(at + 1, :digits)
  }

  not passage.has(at, :symbol) or "._-+@/?#=&%~".contains(passage.plain(at))
}
