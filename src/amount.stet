// Amounts of rain, and the numbers and units that she writes them with.

pub type Millimetres = Decimal(3)
pub type Amount = Millimetres where it >= 0

pub fn is_decimal(number: Str) -> Bool { number.bytes.all(byte => byte.is_digit() or byte == '.') }

// Nothing is rounded, so a number with more than three decimals isn't an amount.
pub fn parse(number: Str, unit: Str) -> Amount? {
  if not is_decimal(number) or (number.cut('.').1 else "").size > 3 { return none }
  value = try Millimetres.read(number)
  match unit {
    "mm" => Amount.of(value)
    "cm" => Amount.of(Millimetres.units(try value.units.checked_mul(10)))
    else => none
  }
}

pub fn show(amount: Amount) -> Text { amount.text().without_trailing_zeros() }

expect [show(100), show(4.5), show(0.001), show(1200)] == ["100", "4.5", "0.001", "1200"]
