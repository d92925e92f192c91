// The numbers that people enter, and how they're read and written.

pub type Amount = Decimal(3)

// These are written before a number, and any other unit after it.
const currency_signs: List<Text> = ["$", "€", "£", "¥", "₹", "₩"]

// Reads a number as people write one, such as "1850", "$1,850.50", "120k" or "35 min".
pub fn parse(typed: Str, unit: Str = "") -> Amount? { Amount.read(try bare_number(typed, unit)) }

// Whether it's a number that `parse` only refuses because it would have to be rounded.
pub fn has_too_many_decimals(typed: Str, unit: Str) -> Bool {
  number = bare_number(typed, unit) else return false
  Amount.read(number) is none
    and number.to_float() is some(rough)
    and Amount.from_float(rough, :down) is not none
}

fn bare_number(typed: Str, unit: Str) -> Text? {
  bare = try without_currency(without_unit(typed.trim(), unit), unit)
  digits = bare.trim().lower_ascii()
  if digits.strip_suffix("k") is some(thousands) and not is_in_thousands(unit) {
    return "{try without_commas(thousands.trim())}e3"
  }

  without_commas(digits)
}

// A unit such as "000" could be the end of the number, so it only counts after a space.
fn without_unit(typed: Str, unit: Str) -> Text {
  is_numeric = unit.bytes.all(byte => byte.is_digit() or byte is ',' | '.' | '-')
  typed.strip_suffix(if is_numeric { " {unit}" } else { unit }) else typed
}

// Returns none if a sign is among the digits, as in "12€50", or the unit is another currency.
fn without_currency(typed: Str, unit: Str) -> Text? {
  for sign in currency_signs {
    (before, some(after)) = typed.cut_text(sign) else continue
    if not unit.contains(sign) and currency_signs.any(own => unit.contains(own)) { return none }
    return if (before is "" | "-" | "+") or after.is_blank() { "{before}{after}" } else { none }
  }

  typed
}

// In a column of "$k", whoever types "120k" doesn't mean 120,000 of them.
fn is_in_thousands(unit: Str) -> Bool {
  var words = unit.lower_ascii().replace("/", " ")
  for sign in currency_signs { words = words.replace(sign, " ") }
  words.split(' ').any(word => word == "k")
}

// Returns none if a comma doesn't mark thousands, since whoever types "1,5" doesn't mean 15.
fn without_commas(number: Str) -> Text? {
  plain = number.replace(",", "")
  if plain == number { return plain }
  if ["0", "-0", "+0"].any(zero => number.starts_with(zero)) { return none }
  if plain.with_commas() == number { plain } else { none }
}

// Writes an amount of this unit, for where the unit is shown apart.
pub fn write_number(amount: Amount, unit: Str) -> Text {
  number = amount.text().without_trailing_zeros().with_commas()
  has_one_decimal = number.cut('.').1 is some(decimals) and decimals.size == 1
  if has_one_decimal and currency_signs.has(unit) { "{number}0" } else { number }
}

pub fn write(amount: Amount, unit: Str = "") -> Text {
  number = write_number(amount, unit)
  if currency_signs.has(unit) {
    return if number.strip_prefix("-") is some(size) { "-{unit}{size}" } else { "{unit}{number}" }
  }

  if unit is "" | "%" { "{number}{unit}" } else { "{number} {unit}" }
}
