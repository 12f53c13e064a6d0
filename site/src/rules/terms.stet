// The school's terms as the adviser enters them, and the price that each of them sets.
import time { Date }
import ./amounts { Credits, Money, Percent, Price, StatedCredits, price_of_credits, share }

pub data Tuition {
  flat_rate: Price,
  flat_from: StatedCredits,
  flat_to: StatedCredits,
  per_credit_below: Price,
  per_credit_above: Price,
}
  where 0 < flat_from <= flat_to,
    "The flat-rate range has to start above 0, and can't end before it starts."

pub fn Tuition.is_flat(self, credits: Credits) -> Bool { @flat_from <= credits <= @flat_to }

// Below the range the price stops at the flat rate, or else a drop could raise the tuition.
pub fn Tuition.price(self, credits: Credits) -> Money {
  require credits >= 0
  claim result.units == @cents_for(credits.units)
  claim result >= 0
  claim if @flat_from <= credits <= @flat_to { result == @flat_rate }

  if credits < @flat_from {
    return min(price_of_credits(credits, @per_credit_below), @flat_rate)
  }

  if credits <= @flat_to { return @flat_rate }
  @flat_rate + price_of_credits(credits - @flat_to, @per_credit_above)
}

// Claims go by this price and not by `price`. Adding 5 tenths of a cent rounds a half up.
pub spec fn Tuition.cents_for(self, tenths: Int) -> Int {
  opaque

  part_time = (tenths * @per_credit_below.units + 5) / 10
  extra = (max(tenths - @flat_to.units, 0) * @per_credit_above.units + 5) / 10
  if tenths < @flat_from.units {
    min(part_time, @flat_rate.units)
  } else {
    @flat_rate.units + extra
  }
}

pub proof fn fewer_credits_never_cost_more(tuition: Tuition, fewer: Credits, more: Credits) {
  require 0 <= fewer <= more
  claim tuition.price(fewer) <= tuition.price(more)
}

// A drop on or before `through` gets back this much of what it takes off the price.
pub data RefundStep { key id: Int, through: Date, percent: Percent }

pub type Refunds = List<RefundStep>
  where is_shrinking(it),
    "Each date needs one refund, which can't be larger than an earlier date's."

fn is_shrinking(steps: [RefundStep]) -> Bool {
  steps.all(a => steps.all(b => a.through > b.through or a.percent >= b.percent))
}

// The steps may be in any order. After the last of them, nothing is refunded.
pub fn refund_percent(steps: [RefundStep], day: Date) -> Percent {
  claim every step in steps {
    if day <= step.through { result >= step.percent }
  }

  claim result == 0 or any step in steps { day <= step.through and result == step.percent }

  var best: Percent = 0
  for step in steps {
    if day <= step.through { best = max(best, step.percent) }
  }

  best
}

pub proof fn refunds_only_shrink(steps: [RefundStep], earlier: Date, later: Date) {
  require earlier <= later
  claim refund_percent(steps, earlier) >= refund_percent(steps, later)
}

// The premium is charged from `min_credits` up. A student who falls below that gets it back only
// through `refund_through`.
pub data Insurance {
  premium: Price,
  min_credits: StatedCredits,
  refund_through: Date,
  is_waived: Bool = false,
}

pub fn Insurance.covers(self, credits: Credits) -> Bool {
  claim result == @is_required_at(credits.units)

  not @is_waived and credits > 0 and credits >= @min_credits
}

pub spec fn Insurance.is_required_at(self, tenths: Int) -> Bool {
  not @is_waived and tenths >= max(@min_credits.units, 1)
}

pub type Name = Text where not it.is_blank(), "Enter a name."

pub table WhenShort | label: Str {
  lost              | "Lost in full"
  prorated          | "Prorated"
}

pub data Scholarship {
  key id: Int,
  name: Name,
  amount: Price,
  min_credits: StatedCredits,
  when_short: WhenShort = :lost,
}

pub fn Scholarship.award(self, credits: Credits) -> Money {
  claim result.units == @cents_for(credits.units)
  claim 0 <= result <= @amount
  claim if credits > 0 and credits >= @min_credits { result == @amount }

  if credits <= 0 { return 0 }
  if credits >= @min_credits { return @amount }
  match @when_short {
    :lost => 0
    :prorated => share(@amount, credits.units, @min_credits.units)
  }
}

pub spec fn Scholarship.cents_for(self, tenths: Int) -> Int {
  needed = @min_credits.units
  if tenths >= max(needed, 1) { return @amount.units }
  if tenths <= 0 or @when_short == :lost { return 0 }
  (2 * @amount.units * tenths + needed) / (2 * needed)
}

pub data LateAdd { free_through: Date, fee: Price }
pub data Minimums { total: StatedCredits, in_person: StatedCredits }

pub data Calendar { first_day: Date, last_day: Date }
  where 0 < time.days_between(first_day, last_day) <= 366,
    "The term has to end after it starts, and within a year."

// The first week is 1, and any day before it is in week 0.
pub fn Calendar.week_of(self, day: Date) -> Int {
  max(time.days_between(@first_day, day).floor_div(7) + 1, 0)
}

// A deadline far from the term is a slip, or is left over from another term.
pub fn Calendar.is_near(self, deadline: Date) -> Bool {
  time.days_between(deadline, @first_day) <= 120 and deadline <= @last_day
}

pub table Currency | code: Str {
  usd              | "USD"
  cad              | "CAD"
  aud              | "AUD"
  nzd              | "NZD"
  gbp              | "GBP"
  eur              | "EUR"
}

pub data Terms {
  school: Name,
  term: Name,
  currency: Currency,
  calendar: Calendar,
  tuition: Tuition,
  refunds: Refunds,
  refunds_course_fees: Bool,
  term_fees: Price,
  late_add: LateAdd,
  insurance: Insurance,
  scholarships: List<Scholarship>,
  // Changes after this day leave the scholarships as they are.
  census: Date?,
  minimums: Minimums,
}
  where deadlines(refunds, late_add, insurance, census).all(day => calendar.is_near(day)),
    "Every deadline has to be in the term, or in the 120 days before it."

pub fn Terms.deadlines(self) -> List<Date> { deadlines(@refunds, @late_add, @insurance, @census) }

fn deadlines(
  refunds: [RefundStep],
  late_add: LateAdd,
  insurance: Insurance,
  census: Date?,
) -> List<Date> {
  var days = refunds.map(step => step.through) + [late_add.free_through, insurance.refund_through]
  if census is some(day) { days.push(day) }
  days
}

pub fn Terms.awards(self, credits: Credits) -> Money {
  claim result.units == @cents_awarded(credits.units)

  @scholarships.sum(scholarship => scholarship.award(credits))
}

pub spec fn Terms.cents_awarded(self, tenths: Int) -> Int {
  @scholarships.sum(scholarship => scholarship.cents_for(tenths))
}

pub fn Terms.is_past_census(self, day: Date) -> Bool { @census is some(census) and day > census }
