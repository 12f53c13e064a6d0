const point = Marks { thousands: ",", decimal: "." }

test "a rate is from 0.0001 to 100,000, with up to four decimals" {
  for (typed, rate) in [
    (" 83.10 ", Rate(83.1)), ("0.0001", 0.0001), (".5", 0.5), ("83.", 83), ("83.1234", 83.1234),
    ("25400", 25_400), ("25,400.5", 25_400.5), ("100,000", 100_000), ("1,00,000", 100_000),
  ] {
    expect parse_with(typed, point) == rate
  }

  for typed in [
    "", ".", "0", "0.0000", "-2", "100000.0001", "83.12345", "83.10000", "abc", "1e3", "1.2.3",
    "83,1", "0,307", ",307", "1234,567", "1,,000", "1.2,3", "99999999999999999999999",
  ] {
    expect (typed, parse_with(typed, point)) == (typed, none)
  }
}

test "where the page writes a decimal comma, a rate is typed with one" {
  comma = Marks { thousands: ".", decimal: "," }
  expect parse_with("83,125", comma) == 83.125 and parse_with("25.400", comma) == 25_400
  expect parse_with("83.1", comma) is none and parse_with("0.307", comma) is none
}

test "any space or apostrophe groups digits where the bills have one, and then nothing else does" {
  spaced = Marks { thousands: each("\u{a0}", "\u{202f}"), decimal: "," }
  expect parse_with("25 400,5", spaced) == 25_400.5 and parse_with("25\u{a0}400", spaced) == 25_400
  expect parse_with("83.125", spaced) is none and parse_with("83 1", spaced) is none

  swiss = Marks { thousands: each("'", "’"), decimal: "." }
  expect parse_with("25'400", swiss) == 25_400 and parse_with("25’400.5", swiss) == 25_400.5
  expect parse_with("83,125", swiss) is none and parse_with("25 400", point) is none
}

test "any rate reads back as itself" (rate: Rate) { expect parse_with(rate.text(), point) == rate }
