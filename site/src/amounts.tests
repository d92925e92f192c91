expect parse("1850") == some(1850)
expect parse(" $1,850.50 ") == some(1850.5)
expect parse("-€1,200") == some(-1200)
expect parse("120k") == some(120_000)
expect parse("1.2345 K") == some(1234.5)
expect parse("35 min", unit: "min") == some(35)

// A light's color is in kelvins, and not in thousands.
expect parse("2700K", unit: "K") == some(2700)

test "what could be misread is refused" {
  expect parse(each("", "k", "lots", "1,5", "0,500", "12,34,567", "1.850,50", "1 2", "35 km"))
    is none
  expect parse(each("0.0001", "99999999999999999999")) is none
}

expect write(1850, unit: "$") == "$1,850"
expect write(-0.5, unit: "£") == "-£0.50"
expect write(100, unit: "min") == "100 min"
expect write(4.25, unit: "%") == "4.25%"
expect write(0) == "0"

test "what's written reads back" (amount: Amount) {
  unit = each("", "$", "%", "sq ft", "k")
  expect parse(write(amount, unit: unit), unit: unit) == amount
}

test "twelve euros fifty isn't read as 1,250" { expect parse("12€50", unit: "€") is none }

test "digits with a sign or a unit between them are never joined" (before: u16, after: u16) {
  between = each(currency_signs + ["k", "min", " "])
  expect parse("{before}{between}{after}", unit: each("", between)) is none
}

test "a plain number is itself, whatever the unit" (amount: Amount) {
  typed = write(amount)
  for length in 0..=typed.size { expect parse(typed, unit: typed[length..]) == amount }
}

test "a sign is accepted at either end, unless the column is in another currency" {
  (sign, own) = (each(currency_signs), each(currency_signs))
  for typed in ["-{sign}5", "{sign}-5", "{sign} -5", "-5{sign}", "-5 {sign}"] {
    expect parse(typed, unit: "a month") == some(-5)
    expect parse(typed, unit: "{own} a month") == if sign == own { some(-5) } else { none }
  }
}

test "a column that's in thousands never multiplies them again" (count: u16) {
  unit = each("k", "K", "$k", "k$", "k USD", "$K/year")
  read = parse(each("{count}k", "{count}K", "${count}k"), unit: unit)
  expect read is none or read == Amount.units(Int(count) * 1000)
}

test "a comma after a lone zero never marks thousands" {
  expect parse("{each("", "+", "-")}{each("", "$")}0,500") is none
}

test "an amount has as few decimals as it needs, but money never has just one" (count: i32) {
  amount = Amount.units(Int(count) * each(1, 10, 100, 1000))
  unit = each(currency_signs + ["", "%", "min", "$k"])
  needed = [1000, 100, 10].count(step => amount.units % step != 0)
  written = write(amount, unit: unit)
  shown = (written.cut('.').1 else "").bytes.count(byte => byte.is_digit())
  expect shown == if needed == 1 and currency_signs.has(unit) { 2 } else { needed }
}
