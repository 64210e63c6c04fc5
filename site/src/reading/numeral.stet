// Numbers in digits, as each language writes them: 1,250.50 in English and 1 250,50 in French.
import ../language { Language }

// An exact number that isn't negative. It's kept as digits, so it has no limit and is never
// rounded. Zeros that don't count are left out, so each number has just one form.
pub type Numeral { pub readonly whole: Text, pub readonly fraction: Text }
  claim is_digits(@whole) and is_digits(@fraction)
  claim @whole.size == 0 or @whole[0] != '0'
  claim @fraction.size == 0 or @fraction[@fraction.size - 1] != '0'

fn is_digits(text: Str) -> Bool { text.bytes.all(byte => byte.is_digit()) }

// Takes the digits on each side of the decimal mark.
fn Numeral.new(whole: Str, fraction: Str) -> Numeral {
  require is_digits(whole) and is_digits(fraction)
  claim result.is_spelled(whole, fraction)

  var start = 0, end = fraction.size
  while start < whole.size and whole[start] == '0' { start += 1 }
  while end > 0 and fraction[end - 1] == '0' { end -= 1 }

  Numeral { whole: whole[start..], fraction: fraction[..end] }
}

// Whether these digits give this number, once the zeros at their outer ends are dropped.
spec fn Numeral.is_spelled(self, whole: [u8], fraction: [u8]) -> Bool {
  leading = whole.size - @whole.size
  leading >= 0
    and whole[leading..] == @whole.bytes
    and (every at in 0..leading { whole[at] == '0' })
    and @fraction.bytes.is_prefix_of(fraction)
    and every at in @fraction.size..fraction.size { fraction[at] == '0' }
}

pub fn Numeral.of(number: Size) -> Numeral { Numeral("{number}", "") }

// Returns none unless the whole text is a number by the language's conventions. Both languages may
// group their thousands with spaces, or not at all.
pub fn Numeral.read(text: Str, language: Language) -> Numeral? {
  // No digit is lost, added or moved across the decimal mark.
  claim if result is some(number) {
    (before, after) = text.bytes.cut(language.decimal_mark)
    number.is_spelled(before.filter(byte => byte.is_digit()), after else [])
  }

  (whole, after_mark) = text.cut(language.decimal_mark)
  fraction = after_mark else ""
  digits = digits_in(whole)
  is_well_grouped = whole == digits
    or whole == grouped(digits, language.group_mark)
    or whole == grouped(digits, ' ')
  if not is_well_grouped or not is_digits(fraction) or digits.size + fraction.size == 0 {
    return none
  }

  Numeral(digits, fraction)
}

// A fraction is padded to `places` digits, as the cents of a price are.
pub fn Numeral.written(self, language: Language, places: Size = 0) -> Text {
  var text = grouped(if @whole.is_empty() { "0" } else { @whole }, language.group_mark)
  if not @fraction.is_empty() {
    text.push(language.decimal_mark)
    text.add(@fraction.pad_end(places, '0'))
  }

  text
}

// A number of any size reads back the same from either language's style. So the two styles of one
// number always match, and those of two different numbers never do.
pub proof fn reads_back(number: Numeral, language: Language, places: Size) {
  claim Numeral.read(number.written(language, places), language) == number
}

// The number, if it's a whole one that has at most two digits.
pub fn Numeral.below_100(self) -> Size? {
  if @fraction != "" or @whole.size > 2 { return none }
  Size.of(try "0{@whole}".to_int())
}

pub fn Numeral.is_less(self, other: Numeral) -> Bool {
  (@whole.size, @whole, @fraction) < (other.whole.size, other.whole, other.fraction)
}

// Returns none unless the number is whole.
pub fn Numeral.plus_half(self) -> Numeral? {
  if @fraction == "" { Numeral(@whole, "5") } else { none }
}

// A power of ten. Those that are read go from hundredths to trillions.
pub type Power = Int where -99 <= it <= 99

// Multiplies by a power of ten.
pub fn Numeral.shifted(self, places: Power) -> Numeral {
  padding = "0".repeat(places.abs())
  digits = "{padding}{@whole}{@fraction}{padding}"
  mark = padding.size + @whole.size + places

  Numeral(digits[..mark], digits[mark..])
}

fn digits_in(text: Str) -> Text {
  claim result.bytes == text.bytes.filter(byte => byte.is_digit())

  var digits = ""
  for byte in text.bytes {
    if byte.is_digit() { digits.push(byte) }
  }

  digits
}

// Puts a mark between each group of three digits, counting from the right.
fn grouped(digits: Str, mark: Ascii) -> Text {
  require is_digits(digits)
  claim mark.is_digit() or result.bytes.filter(byte => byte.is_digit()) == digits.bytes
  claim every byte in result.bytes { byte.is_digit() or byte == mark }

  var text = ""
  for at, digit in digits.bytes {
    if at > 0 and (digits.size - at) % 3 == 0 { text.push(mark) }
    text.push(digit)
  }

  text
}
