// Plans for generated tests, at schools that differ in every term that sets a price or a warning.
import time { Date }
import ../example { basket, example_plan, spring }
import ./amounts { Credits, Money, Percent }
import ./courses { Course, Mode }
import ./options { Choices }
import ./plan { Change }
import ./terms {
  Calendar, Insurance, LateAdd, Minimums, RefundStep, Scholarship, Terms, Tuition, WhenShort,
}

// These days are on each side of Lakeside's deadlines, and are few so that changes and deadlines
// often share one. The first two are before classes, and the last is after a generated term.
const days_into_term = [-3, -1, 0, 6, 7, 13, 14, 20, 21, 27, 28, 41, 42, 45]

type Pick = Int where 0 <= it < days_into_term.size
type Deadline = Int where 0 <= it < days_into_term.size - 1

// Credits are drawn in halves.
type Halves = Int where 0 <= it <= 14
type Threshold = Int where 0 <= it <= 30
type Cents = Int where 0 <= it <= 2_000_000

fn date(pick: Pick) -> Date {
  spring(1, 18).plus_days(days_into_term[pick]) else panic("that's in 2027")
}

pub fn dates() -> List<Date> { List.filled_by(days_into_term.size, pick => date(pick)) }

fn credits(halves: Int) -> Credits { Credits.units(halves * 5) }

pub data Entry { halves: Halves, fee_cents: u16, mode: Mode, added: Pick?, dropped: Pick? }

pub fn courses(entries: [Entry]) -> List<Course> {
  List.filled_by(entries.size, at => {
    entry = entries[at]
    Course {
      code: "ANY {at}",
      credits: credits(entry.halves),
      mode: entry.mode,
      fee: Money.units(entry.fee_cents),
      added: entry.added.map(date),
      dropped: entry.dropped.map(pick => date(max(pick, entry.added else 0))),
    }
  })
}

type Steps = List<(Deadline, Percent)> where it.size <= 4
type Awards = List<(Cents, Threshold, WhenShort)> where it.size <= 3

pub type School {
  flat_rate: Cents,
  flat_above: Halves,
  flat_width: Halves,
  per_credit_below: Cents,
  per_credit_above: Cents,
  refunds: Steps,
  refunds_course_fees: Bool,
  term_fees: Cents,
  adds_free_through: Deadline,
  late_fee: Cents,
  premium: Cents,
  insured_from: Threshold,
  premium_refunded_through: Deadline,
  is_waived: Bool,
  awards: Awards,
  census: Deadline?,
  least_total: Threshold,
  least_in_person: Threshold,
}

pub fn School.terms(self) -> Terms {
  Terms {
    school: "Any school",
    term: "Spring 2027",
    currency: :usd,
    calendar: Calendar { first_day: spring(1, 18), last_day: spring(3, 2) },
    tuition: Tuition {
      flat_rate: Money.units(@flat_rate),
      flat_from: credits(@flat_above + 1),
      flat_to: credits(@flat_above + 1 + @flat_width),
      per_credit_below: Money.units(@per_credit_below),
      per_credit_above: Money.units(@per_credit_above),
    },
    refunds: refund_steps(@refunds),
    refunds_course_fees: @refunds_course_fees,
    term_fees: Money.units(@term_fees),
    late_add: LateAdd { free_through: date(@adds_free_through), fee: Money.units(@late_fee) },
    insurance: Insurance {
      premium: Money.units(@premium),
      min_credits: credits(@insured_from),
      refund_through: date(@premium_refunded_through),
      is_waived: @is_waived,
    },
    scholarships: scholarships(@awards),
    census: @census.map(pick => date(pick)),
    minimums: Minimums { total: credits(@least_total), in_person: credits(@least_in_person) },
  }
}

// The steps stay in the order that they were drawn in, and each is raised to match any later one.
fn refund_steps(steps: Steps) -> List<RefundStep> {
  List.filled_by(steps.size, id => {
    (through, percent) = steps[id]
    later = steps.filter(step => step.0 >= through).map(step => step.1)
    RefundStep { id, through: date(through), percent: later.max() else percent }
  })
}

fn scholarships(awards: Awards) -> List<Scholarship> {
  List.filled_by(awards.size, id => {
    (cents, halves, when_short) = awards[id]
    Scholarship {
      id,
      name: "Award {id}",
      amount: Money.units(cents),
      min_credits: credits(halves),
      when_short,
    }
  })
}

// The example's student may drop chemistry, swap it for biology in person or online, or leave.
// The options' ids are 1 to 4.
pub fn four_options() -> Choices {
  var choices = Choices(example_plan())
  choices.add_copy(2, 1)
  choices.add_copy(3, 1)
  choices.add_unchanged(4)
  for course in basket() {
    choices.set_date(4, Change { code: course.code, kind: :drop }, spring(3, 1))
  }

  biology = Course { code: "BIO 120", credits: 3, added: spring(2, 3) }
  {
    for at, name in ["Drop", "Swap", "Online", "Leave"] { choices.rename(at + 1, name) }
    choices.put(2, biology)
    choices.put(3, Course { ..biology, credits: 4, mode: :online })
  } catch _ {
    panic("none of that is refused")
  }

  choices
}
