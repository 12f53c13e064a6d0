// How a home rate is written and read, which is with the marks of the school's bills.
import unicode
import ./rules/home { FourPlaces, Rate }
import ./words { figure }

// These stand between the digits of the school's bills, in the reader's region.
data Marks { thousands: Text, decimal: Text }

// The browser doesn't say what a bill's marks are, so they're taken from samples. Some regions
// don't group a number until it has five digits.
fn bills_marks() -> Marks {
  (ten_thousand, one_point_zero) = (figure(10_000, 0), figure(1, 1))
  Marks { thousands: without_digits(ten_thousand), decimal: without_digits(one_point_zero) }
}

fn without_digits(sample: Str) -> Text { sample.replace("0", "").replace("1", "") }

// This is for a sentence, so its thousands are grouped.
pub fn written(rate: Rate) -> Text {
  (_, decimals) = rate.text().without_trailing_zeros().cut('.')
  figure(rate, decimals?.size else 0)
}

// This is for a field, so they aren't.
pub fn as_typed(rate: Rate) -> Text {
  rate.text().without_trailing_zeros().replace(".", bills_marks().decimal)
}

pub fn parse(typed: Str) -> Rate? { parse_with(typed, bills_marks()) }

// A rate is typed as those bills are written, so 25,400 is a whole one if they group with a comma.
fn parse_with(typed: Str, marks: Marks) -> Rate? {
  (whole, rest) = unicode.trim(typed).cut_text(marks.decimal)
  decimals = rest else ""
  groups = as_keyed(whole).split_text(as_keyed(marks.thousands)).list()
  if decimals.size > 4 or not are_thousands(groups) { return none }
  if not (groups.join("") + decimals).bytes.all(digit => digit.is_digit()) { return none }
  Rate.of(try FourPlaces.read("{groups.join("")}.{decimals}"))
}

// Some regions group digits with a space or an apostrophe that no key makes.
fn as_keyed(text: Str) -> Text {
  text.replace("\u{a0}", " ").replace("\u{202f}", " ").replace("’", "'")
}

// This tells 25,400 and India's 1,00,000 from 83,1 and 0,307, which are slips for a decimal mark.
fn are_thousands(groups: [Str]) -> Bool {
  match groups {
    [_] => true
    [first, .., last] => 1 <= first.size <= 3
      and not first.starts_with("0")
      and groups[1..].all(group => group.size >= 2)
      and last.size == 3
    else => false
  }
}
