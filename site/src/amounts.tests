expect parse("1850") == some(1850)
expect parse(" $1,850.50 ") == some(1850.5)
expect parse("-€1,200") == some(-1200)
expect parse("120k") == some(120_000)
expect parse("1.2345 K") == some(1234.5)
expect parse("35 min", unit: "min") == some(35)

// A light's color is in kelvins, and not in thousands.
expect parse("2700K", unit: "K") == some(2700)

test "what could be misread is refused" {
  expect parse(each("", "k", "lots", "1,5", "0,500", "12,34,567", "1.850,50", "1 2", "35 km"))
    is none
  expect parse(each("0.0001", "99999999999999999999")) is none
}

expect write(1850, unit: "$") == "$1,850"
expect write(-0.5, unit: "£") == "-£0.5"
expect write(100, unit: "min") == "100 min"
expect write(4.25, unit: "%") == "4.25%"
expect write(0) == "0"

test "what's written reads back" (amount: Amount) {
  unit = each("", "$", "%", "sq ft", "k")
  expect parse(write(amount, unit: unit), unit: unit) == amount
}

test "twelve euros fifty isn't read as 1,250" { expect parse("12€50", unit: "€") is none }
