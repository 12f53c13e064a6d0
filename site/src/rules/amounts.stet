// Money and credits are exact decimals, so `share` is the only place where a bill is rounded.

pub type Money = Decimal(2)
pub type Price = Money where 0 <= it <= 10_000_000, "Enter an amount from 0 to 10,000,000."

// Some labs and seminars carry half a credit.
pub type Credits = Decimal(1)
pub type StatedCredits = Credits where 0 <= it <= 999, "Enter from 0 to 999 credits."

pub type Percent = Int where 0 <= it <= 100, "Enter a whole number from 0 to 100."

// Returns `part / whole` of an amount to the nearest cent. Half a cent rounds up.
pub fn share(amount: Money, part: Int, whole: Int) -> Money {
  require amount >= 0 and part >= 0 and whole > 0
  claim -whole < 2 * (result.units * whole - amount.units * part) <= whole
  claim result >= 0
  claim if part <= whole { result <= amount }

  Money.units((2 * amount.units * part + whole) / (2 * whole))
}

pub fn price_of_credits(credits: Credits, per_credit: Price) -> Money {
  share(per_credit, credits.units, Credits(1).units)
}

expect share(100, 1, 3) == 33.33
expect share(100, 2, 3) == 66.67
expect share(0.01, 50, 100) == 0.01
expect price_of_credits(1.5, 333.33) == 500
