// The currency that the student's family pays in, and what a bill comes to there.
import unicode
import ./amounts { Money }
import ./statement { Statement }

pub type HomeCode = Text where it.size == 3 and it.bytes.all(letter => letter is 'A'..='Z')

pub type FourPlaces = Decimal(4)

// This is what one unit of the school's currency costs at home.
pub type Rate = FourPlaces where 0.0001 <= it <= 100_000

pub data Home { code: HomeCode, rate: Rate }

pub fn read_code(typed: Str) -> HomeCode? { HomeCode.of(unicode.trim(typed).upper_ascii()) }

// These are whole units. A large bill at a high rate doesn't fit in an Int.
pub type HomeAmount = i128

// Cents times ten-thousandths of a rate are millionths.
const millionths = 1_000_000

pub fn Home.bill(self, bill: Money) -> HomeAmount {
  claim result == @rounded(bill.units)

  (i128(bill.units) * @rate.units).div_round(millionths, :half_up) else never
}

// This is the nearest whole unit, and a half goes away from zero.
spec fn Home.rounded(self, cents: Int) -> Int {
  exact = cents * @rate.units
  if exact >= 0 { (exact + 500_000) / 1_000_000 } else { -((500_000 - exact) / 1_000_000) }
}

// A change isn't rounded by itself, or it might not add up with the bills on each side of it.
pub fn Home.change(self, before: Money, after: Money) -> HomeAmount {
  claim @rounded(before.units) + result == @rounded(after.units)
  claim @is_fair(result, after.units - before.units)

  @bill(after) - @bill(before)
}

// The family is never shown a saving as a cost, a cost as a saving, or either one where the bill
// hasn't moved. Nor is a change more than one unit from its exact worth.
spec fn Home.is_fair(self, shown: Int, cents: Int) -> Bool {
  (cents > 0 or shown <= 0)
    and (cents < 0 or shown >= 0)
    and -1_000_000 <= shown * 1_000_000 - cents * @rate.units <= 1_000_000
}

// Returns a home amount for each of the statement's adjustments.
pub fn Home.adjustments(self, statement: Statement) -> List<HomeAmount> {
  claim result.size == statement.adjustments.size

  // The original bill plus the dated adjustments equals the final bill exactly, at home too.
  claim @rounded(statement.original.cents()) + result.sum() == @rounded(statement.final.cents())
  claim every at, _ in statement.adjustments {
    result[at] == @rounded(cents_after(statement, at + 1)) - @rounded(cents_after(statement, at))
  }

  claim every at, it in statement.adjustments { @is_fair(result[at], it.change.cents()) }

  var amounts = List<HomeAmount>(), billed = statement.original.total()
  for at, adjustment in statement.adjustments {
    invariant amounts.size == at and billed.units == cents_after(statement, at)
    invariant @rounded(statement.original.cents()) + amounts.sum() == @rounded(billed.units)

    next = billed + adjustment.change.total()
    amounts.push(@change(billed, next))
    billed = next
  }

  amounts
}

// This is the bill after that many adjustments.
spec fn cents_after(statement: Statement, count: Int) -> Int {
  statement.original.cents() + statement.adjustments[..count].sum(it => it.change.cents())
}
