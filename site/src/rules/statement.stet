// The term's bill from start to finish: the original, each dated adjustment, and the final bill.
import ./adjustment { Adjustment, adjust }
import ./amounts { Money }
import ./bill { Bill, Line, at_registration }
import ./courses {
  AsOf, Course, after_days, change_days, credits_hold_until_next_change, load, tenths_held,
}
import ./policy
import ./terms { Terms }

pub type Statement {
  pub readonly original: Bill,
  pub readonly adjustments: List<Adjustment>,
  pub readonly final: Bill,
  // This is what the tuition would be if the student had registered for just the final courses.
  pub readonly price_of_final_credits: Money,
  pub readonly kept_tuition: Money,
}
  // The original bill plus the dated adjustments equals the final bill exactly.
  claim @original.cents() + @adjustments.sum(it => it.change.cents()) == @final.cents()
  // So does each line, which means that no amount moves from one line to another.
  claim every line: Line {
    @original.cents_on(line) + @adjustments.sum(it => it.change.cents_on(line))
      == @final.cents_on(line)
  }
  // No order of adds and drops takes the tuition below the price of the credits that are left.
  claim @final.tuition == @price_of_final_credits + @kept_tuition and @kept_tuition >= 0

pub fn Statement.new(terms: Terms, courses: [Course]) -> Statement {
  claim result.original.is_original(terms, courses)

  // Every add and drop has its day's adjustment.
  claim result.adjustments.map(it => it.day) == change_days(courses)
  claim every it in result.adjustments { it.describes_its_day(terms, courses) }

  claim every it in result.adjustments {
    it.change.tuition.units == policy.tuition_change(terms, courses, it.day)
  }

  claim result.price_of_final_credits.units == policy.tuition(terms, courses, :finish)

  // A drop that stays within the flat-rate range refunds no tuition.
  claim every it in result.adjustments {
    if is_in_flat_range(terms, courses, :start_of(it.day))
        and is_in_flat_range(terms, courses, :end_of(it.day)) {
      it.change.tuition == 0
    }
  }

  // No order of adds and drops charges insurance or term fees twice.
  claim result.final.charges_once(terms)

  original = at_registration(terms, courses)
  days = change_days(courses)
  var adjustments = List<Adjustment>(), billed = original
  var kept_tuition = Money(0)
  for at, day in days {
    invariant original.cents() + adjustments.sum(it => it.change.cents()) == billed.cents()
    invariant every line: Line {
      original.cents_on(line) + adjustments.sum(it => it.change.cents_on(line))
        == billed.cents_on(line)
    }

    invariant adjustments.map(it => it.day) == days[..at]
    invariant billed.tuition.units
      == policy.tuition(terms, courses, after_days(days, at)) + kept_tuition.units
    invariant kept_tuition >= 0

    proof credits_hold_until_next_change(courses, days, at, :start_of(day), :total)
    next = adjust(terms, courses, day, billed)
    billed = billed.plus(next.change)
    kept_tuition += next.kept_tuition
    adjustments.push(next)
  }

  proof credits_hold_until_next_change(courses, days, days.size, :finish, :total)
  price_of_final_credits = terms.tuition.price(load(courses, :finish).credits)
  Statement { original, adjustments, final: billed, price_of_final_credits, kept_tuition }
}

pub fn Statement.adjusted_by(self) -> Money {
  claim result.units == @adjustments.sum(it => it.change.cents())

  @final.total() - @original.total()
}

spec fn is_in_flat_range(terms: Terms, courses: [Course], as_of: AsOf) -> Bool {
  terms.tuition.flat_from.units
    <= tenths_held(courses, as_of, :total)
    <= terms.tuition.flat_to.units
}
