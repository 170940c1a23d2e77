// Amounts of rain, and the numbers and units that she writes them with.
import unicode
import ./markup

pub type Millimetres = Decimal(3)
pub type Amount = Millimetres where it >= 0

// A `number` is anything that's written in figures, such as `4.5`, `-5`, `5-10` or `06:30`.
pub type Piece = number(Text) | word(Text) | sign(Char)

// Unlike `Words`, this parts `12mm` in two, and keeps `1/2` and `1,5` whole.
pub fn pieces(text: Str) -> List<Piece> {
  chars = markup.without_decoration(text).lower_ascii().char_list()
  var found = List<Piece>(), at = 0
  while at < chars.size {
    start = at
    at += 1
    if starts_number(chars, start) {
      while is_digit_at(chars, at) or joins_digits(chars, at) { at += 1 }
      found.push(:number(text_of(chars[start..at])))
    } else if unicode.is_letter(chars[start]) {
      while at < chars.size and (unicode.is_letter(chars[at]) or chars[at].is_digit()) { at += 1 }
      found.push(:word(text_of(chars[start..at])))
    } else if not chars[start].is_space() and chars[start] != '.' {
      found.push(:sign(chars[start]))
    }
  }

  found
}

fn starts_number(chars: [Char], at: Size) -> Bool {
  before = if at == 0 { ' ' } else { chars[at - 1] }
  match chars[at] {
    '-' => before.is_space() and is_digit_at(chars, at + 1)
    '.' => before != '.' and not unicode.is_letter(before) and is_digit_at(chars, at + 1)
    other => other.is_digit()
  }
}

fn is_digit_at(chars: [Char], at: Int) -> Bool { chars.get(at) is some(c) and c.is_digit() }

fn joins_digits(chars: [Char], at: Int) -> Bool {
  chars.get(at) is some('.' | ',' | ':' | '/' | '-') and is_digit_at(chars, at + 1)
}

fn text_of(chars: [Char]) -> Text {
  var text = ""
  for c in chars { text.push_char(c) }
  text
}

pub fn is_decimal(number: Str) -> Bool { number.bytes.all(byte => byte.is_digit() or byte == '.') }

// Nothing is rounded, so a number with more than three decimals isn't an amount.
pub fn parse(number: Str, unit: Str) -> Amount? {
  if not is_decimal(number) or (number.cut('.').1 else "").size > 3 { return none }
  value = try Millimetres.read(number)
  match unit {
    "mm" => Amount.of(value)
    "cm" => Amount.of(Millimetres.units(try value.units.checked_mul(10)))
    else => none
  }
}

pub fn show(amount: Amount) -> Text { amount.text().without_trailing_zeros() }

expect [show(100), show(4.5), show(0.001), show(1200)] == ["100", "4.5", "0.001", "1200"]
