// The falls in the price of tuition so far, which decide what a later rise is charged.
import ./amounts { Money, Percent, share }

// This is what's left of one day's fall, with that day's refund rate.
pub data Fall { from: Money, to: Money, percent: Percent } where 0 <= to <= from

pub fn Fall.refund(self) -> Money {
  claim result.units == @from.units - @to.units - @cents_kept_above(0)

  share(@from - @to, @percent, 100)
}

fn Fall.kept(self) -> Money { @from - @to - @refund() }

pub spec fn Fall.cents_kept_above(self, price: Int) -> Int {
  left = max(@from.units - max(@to.units, price), 0)
  left - (left * @percent + 50) / 100
}

pub spec fn cents_kept_above(falls: [Fall], price: Int) -> Int {
  falls.sum(fall => fall.cents_kept_above(price))
}

// Each fall starts no higher than the one before it ends, so a rising price undoes the latest
// first. Returns how much of the rise the school had already kept.
pub fn undo_up_to(edit falls: List<Fall>, price: Money) -> Money {
  claim result.units == cents_kept_above(old falls, 0) - cents_kept_above(old falls, price.units)
  claim every later: Int {
    cents_kept_above(falls, later) == cents_kept_above(old falls, max(later, price.units))
  }

  var rest = List<Fall>(), already_kept = Money(0)
  for at, fall in falls {
    invariant every later: Int {
      cents_kept_above(rest, later) == cents_kept_above(falls[..at], max(later, price.units))
    }

    left = Fall { ..fall, to: min(max(fall.to, price), fall.from) }
    if left != fall { already_kept += fall.kept() - left.kept() }
    if left.to < left.from { rest.push(left) }
  }

  falls = rest
  already_kept
}
