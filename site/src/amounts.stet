// The numbers that people enter, and how they're read and written.

pub type Amount = Decimal(3)

// These are written before a number, and any other unit after it.
const currency_signs: List<Text> = ["$", "€", "£", "¥", "₹", "₩"]

// Reads a number as people write one, such as "1850", "$1,850.50", "120k" or "35 min".
pub fn parse(typed: Str, unit: Str = "") -> Amount? {
  var bare: Text = typed.trim().strip_suffix(unit) else typed
  for sign in currency_signs { bare = bare.replace(sign, "") }

  digits = bare.trim().lower_ascii()
  if digits.strip_suffix("k") is some(thousands) {
    return Amount.read("{try without_commas(thousands.trim())}e3")
  }

  Amount.read(try without_commas(digits))
}

// Returns none if a comma doesn't mark thousands, since whoever types "1,5" doesn't mean 15.
fn without_commas(number: Str) -> Text? {
  plain = number.replace(",", "")
  if plain == number { return plain }
  if number.starts_with("0") or number.starts_with("-0") { return none }
  if plain.with_commas() == number { plain } else { none }
}

pub fn write(amount: Amount, unit: Str = "") -> Text {
  number = amount.text().without_trailing_zeros().with_commas()
  if currency_signs.has(unit) {
    return if number.strip_prefix("-") is some(size) { "-{unit}{size}" } else { "{unit}{number}" }
  }

  if unit is "" | "%" { "{number}{unit}" } else { "{number} {unit}" }
}
