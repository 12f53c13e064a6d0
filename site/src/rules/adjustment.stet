// What one day's adds and drops do to the bill. They're priced together, so swapping one course for
// another on the same day doesn't depend on which comes first.
import time { Date }
import ./amounts { Money, Percent, share }
import ./bill { Bill, Line }
import ./courses { Course, Load, fees_held, load, tenths_held }
import ./falls { Fall, cents_kept_above, undo_up_to }
import ./policy
import ./terms { Terms, refund_percent }

pub data Adjustment {
  key day: Date,
  before: Load,
  after: Load,
  percent: Percent,
  change: Bill,
  // This is the tuition that the school keeps for credits that are no longer taken. It's negative
  // when what was kept earlier pays for part of a rise.
  kept_tuition: Money,
}

// The credits and the refund rate that are given as its reasons are the real ones.
pub spec fn Adjustment.describes_its_day(self, terms: Terms, courses: [Course]) -> Bool {
  @before.credits.units == tenths_held(courses, :start_of(@day), :total)
    and @after.credits.units == tenths_held(courses, :end_of(@day), :total)
    and @percent == refund_percent(terms.refunds, @day)
}

// `billed` and `falls` are as the day begins, and `falls` is left as the day ends.
pub fn adjust(
  terms: Terms,
  courses: [Course],
  day: Date,
  billed: Bill,
  edit falls: List<Fall>,
) -> Adjustment {
  proved require billed.term_fees.units == policy.term_fees(terms, courses, :start_of(day))
  proved require billed.insurance.units == policy.insurance(terms, courses, :start_of(day))
  proved require policy.are_falls(falls, terms, courses, :start_of(day))
  proved require policy.kept_follows_from_the_day_before(terms, courses, day)
  claim policy.are_falls(falls, terms, courses, :end_of(day))
  claim result.kept_tuition.units
    == policy.kept_above(terms, courses, :end_of(day), 0)
      - policy.kept_above(terms, courses, :start_of(day), 0)
  claim result.day == day and result.describes_its_day(terms, courses)
  claim every line: Line {
    result.change.cents_on(line) == policy.change(terms, courses, day, line)
  }

  claim if terms.census is some(census) and day > census { result.change.scholarships == 0 }

  spec fall =
    policy.tuition(terms, courses, :start_of(day)) - policy.tuition(terms, courses, :end_of(day))
  spec refund = -result.change.tuition.units
  claim refund + result.kept_tuition.units == fall
  claim if fall == 0 { refund == 0 }

  claim if billed.charges_once(terms) { billed.plus(result.change).charges_once(terms) }

  before = load(courses, :start_of(day))
  after = load(courses, :end_of(day))
  percent = refund_percent(terms.refunds, day)
  (old_price, new_price) = (terms.tuition.price(before.credits), terms.tuition.price(after.credits))
  repriced = new_price - old_price

  proof policy.term_fees_follow_from_the_day_before(terms, courses, day)
  proof policy.insurance_follows_from_the_day_before(terms, courses, day)
  proof policy.scholarships_move_only_through_the_census(terms, courses, day)
  change = Bill {
    tuition: tuition_change(edit falls, old_price, new_price, percent),
    course_fees: course_fee_change(terms, courses, day),
    term_fees: term_fee_change(terms, after, percent, billed.term_fees),
    late_fees: late_fees(terms, courses, day),
    insurance: insurance_change(terms, after, day, billed.insurance),
    scholarships: scholarship_change(terms, before, after, day),
  }

  // Taking these lines one at a time keeps the search short.
  prove change.tuition.units == policy.change(terms, courses, day, :tuition)
  prove change.term_fees.units == policy.change(terms, courses, day, :term_fees)
  prove change.insurance.units == policy.change(terms, courses, day, :insurance)
  prove change.scholarships.units == policy.change(terms, courses, day, :scholarships)

  Adjustment { day, before, after, percent, change, kept_tuition: change.tuition - repriced }
}

fn tuition_change(edit falls: List<Fall>, from: Money, to: Money, percent: Percent) -> Money {
  if to >= from { return to - from - undo_up_to(edit falls, to) }
  fall = Fall { from, to, percent }
  falls.push(fall)
  -fall.refund()
}

fn course_fee_change(terms: Terms, courses: [Course], day: Date) -> Money {
  claim result.units == policy.course_fee_change(terms, courses, day)

  added: Money = courses.filter(course => course.joins_on(day)).sum(course => course.fee)
  dropped: Money = courses.filter(course => course.leaves_on(day)).sum(course => course.fee)
  prove added.units == policy.fees_joining(courses, day)
  prove dropped.units == policy.fees_leaving(courses, day)
  if not terms.refunds_course_fees { return added }
  added - share(dropped, refund_percent(terms.refunds, day), 100)
}

// Term fees come back only to a student who drops everything while the refund is still whole.
fn term_fee_change(terms: Terms, after: Load, percent: Percent, billed: Money) -> Money {
  if after.credits > 0 { return terms.term_fees - billed }
  if percent == 100 { -billed } else { 0 }
}

fn late_fees(terms: Terms, courses: [Course], day: Date) -> Money {
  claim result.units == policy.late_fees(terms, courses, day)

  if day <= terms.late_add.free_through { return 0 }
  terms.late_add.fee * courses.count(course => course.joins_on(day))
}

fn insurance_change(terms: Terms, after: Load, day: Date, billed: Money) -> Money {
  if terms.insurance.covers(after.credits) { return terms.insurance.premium - billed }
  if day <= terms.insurance.refund_through { -billed } else { 0 }
}

fn scholarship_change(terms: Terms, before: Load, after: Load, day: Date) -> Money {
  if terms.is_past_census(day) { return 0 }
  terms.awards(before.credits) - terms.awards(after.credits)
}
