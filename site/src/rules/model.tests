// Compares the statement with a slow bursar, who goes through the term a day at a time with a
// roster, counts in whole cents and tenths of a credit, and calls no function of the rules.
import time { Date }
import ../example { basket, lakeside, spring }
import ./amounts { Money }
import ./bill { Bill }
import ./courses { Course }
import ./samples { Entry, School }
import ./statement { Statement }
import ./terms { Terms, Tuition }

pub data Account { original: Bill, days: List<(Date, Bill)>, final: Bill }

fn tenths_of(roster: [Course]) -> Int { roster.sum(course => course.credits.units) }
fn fees_of(roster: [Course]) -> Int { roster.sum(course => course.fee.units) }

fn rounded(top: Int, bottom: Int) -> Int {
  top / bottom + if top % bottom * 2 >= bottom { 1 } else { 0 }
}

fn tuition_cents(rates: Tuition, tenths: Int) -> Int {
  flat = rates.flat_rate.units
  if tenths > rates.flat_to.units {
    return flat + rounded((tenths - rates.flat_to.units) * rates.per_credit_above.units, 10)
  }

  by_credit = rounded(tenths * rates.per_credit_below.units, 10)
  if tenths >= rates.flat_from.units or by_credit > flat { flat } else { by_credit }
}

fn refund_rate(terms: Terms, day: Date) -> Int {
  next_deadline = terms.refunds.filter(step => step.through >= day).min_by(step => step.through)
  next_deadline?.percent else 0
}

fn is_insured(terms: Terms, tenths: Int) -> Bool {
  tenths != 0 and tenths >= terms.insurance.min_credits.units and not terms.insurance.is_waived
}

fn awarded_cents(terms: Terms, tenths: Int) -> Int {
  if tenths == 0 { return 0 }
  terms.scholarships.sum(award => {
    if tenths >= award.min_credits.units { return award.amount.units }
    if award.when_short == :lost { return 0 }
    rounded(award.amount.units * tenths, award.min_credits.units)
  })
}

// These are the student's courses, and what's on each line of the bill so far.
data Books {
  roster: List<Course>,
  // Each fall in price that isn't undone yet has its cents and its day's rate. The latest is last.
  falls: List<(Int, Int)> = [],
  tuition: Int,
  course_fees: Int,
  term_fees: Int,
  late_fees: Int,
  insurance: Int,
  awarded: Int,
}

fn Books.new(terms: Terms, roster: [Course]) -> Books {
  tenths = tenths_of(roster)
  Books {
    roster,
    tuition: tuition_cents(terms.tuition, tenths),
    course_fees: fees_of(roster),
    term_fees: if tenths > 0 { terms.term_fees.units } else { 0 },
    late_fees: 0,
    insurance: if is_insured(terms, tenths) { terms.insurance.premium.units } else { 0 },
    awarded: awarded_cents(terms, tenths),
  }
}

fn Books.charge_rise(edit self, rise: Int) {
  var rest = rise
  while rest > 0 {
    (fall, rate) = @falls.pop() else break
    left = max(fall - rest, 0)
    @tuition += rounded(fall * rate, 100) - rounded(left * rate, 100)
    if left > 0 { @falls.push((left, rate)) }
    rest -= fall - left
  }

  @tuition += rest
}

fn Books.post(edit self, terms: Terms, courses: [Course], day: Date) {
  joined = courses.filter(course => course.added == day and course.dropped != day)
  left = @roster.filter(course => course.dropped == day)
  last_price = tuition_cents(terms.tuition, tenths_of(@roster))
  @roster = @roster.filter(course => course.dropped != day) + joined
  (tenths, rate) = (tenths_of(@roster), refund_rate(terms, day))

  rise = tuition_cents(terms.tuition, tenths) - last_price
  if rise < 0 {
    @falls.push((-rise, rate))
    @tuition -= rounded(-rise * rate, 100)
  } else {
    @charge_rise(rise)
  }

  @course_fees += fees_of(joined)
  if terms.refunds_course_fees { @course_fees -= rounded(fees_of(left) * rate, 100) }
  if day > terms.late_add.free_through { @late_fees += joined.size * terms.late_add.fee.units }

  // Until its deadline, each of these is whatever a new student with this roster would have.
  fresh = Books(terms, @roster)
  @term_fees = max(fresh.term_fees, if rate < 100 { @term_fees } else { 0 })
  @insurance =
    max(fresh.insurance, if day > terms.insurance.refund_through { @insurance } else { 0 })
  if day <= (terms.census else day) { @awarded = fresh.awarded }
}

fn Books.since(self, earlier: Books) -> Bill {
  Bill {
    tuition: Money.units(@tuition - earlier.tuition),
    course_fees: Money.units(@course_fees - earlier.course_fees),
    term_fees: Money.units(@term_fees - earlier.term_fees),
    late_fees: Money.units(@late_fees - earlier.late_fees),
    insurance: Money.units(@insurance - earlier.insurance),
    scholarships: Money.units(earlier.awarded - @awarded),
  }
}

// The bursar sees no change outside these days, so a test's term has to fit in them.
pub fn bursars_days() -> List<Date> { spring(1, 10).through(spring(3, 6)) }

pub fn bursars_account(terms: Terms, courses: [Course]) -> Account {
  nothing = Books(terms, [])
  var books = Books(terms, courses.filter(course => course.added is none))
  original = books.since(nothing)
  var days = List<(Date, Bill)>()
  for day in bursars_days() {
    morning = copy books
    books.post(terms, courses, day)
    if books != morning or courses.any(course => course.added == day or course.dropped == day) {
      days.push((day, books.since(morning)))
    }
  }

  Account { original, days, final: books.since(nothing) }
}

// Unlike `bursars_account`, this posts only the days that have changes, wherever they fall.
fn bursars_total(terms: Terms, courses: [Course]) -> Int {
  var books = Books(terms, courses.filter(course => course.added is none))
  for day in Set.of(dates_in(courses)).keys().sorted() { books.post(terms, courses, day) }
  charges = books.tuition + books.course_fees + books.term_fees + books.late_fees + books.insurance
  charges - books.awarded
}

fn dates_in(courses: [Course]) -> List<Date> {
  courses.filter_map(course => course.added) + courses.filter_map(course => course.dropped)
}

// Moves every change a day at a time. Returns the first one's last date with the same bill, and the
// cents that the next day adds, unless that day would take a change past the end of classes.
pub fn bursars_same_bill(terms: Terms, courses: [Course]) -> (Date, Int?)? {
  var moved: List<Course> = courses
  loop {
    first = try dates_in(moved).min()
    if dates_in(moved).any(day => day >= terms.calendar.last_day) { return (first, none) }
    moved = moved.map(it => Course {
      ..it,
      added: it.added?.plus_days(1),
      dropped: it.dropped?.plus_days(1),
    })

    more = bursars_total(terms, moved) - bursars_total(terms, courses)
    if more != 0 { return (first, more) }
  }
}

fn expect_agreement(terms: Terms, courses: [Course]) {
  (statement, account) = (Statement(terms, courses), bursars_account(terms, courses))
  expect statement.original == account.original
  expect statement.adjustments.map(it => (it.day, it.change)) == account.days
  expect statement.final == account.final

  remaining = tenths_of(courses.filter(course => course.dropped is none))
  expect statement.price_of_final_credits.units == tuition_cents(terms.tuition, remaining)
}

test "each line of each day is a slow bursar's, at Lakeside" (entries: List<Entry>) {
  // An odd price makes the refunds round.
  var terms = lakeside()
  terms.tuition.per_credit_below = 1050.33
  expect_agreement(terms, samples.courses(entries))
}

test "each line of each day is a slow bursar's, at any school" (
  school: School,
  entries: List<Entry>,
) {
  expect_agreement(school.terms(), samples.courses(entries))
}

// Generated schools only meet these by chance.
test "the bursar agrees on a waiver, a blank census, kept fees and the cap, on any two dates" {
  var terms = lakeside()
  terms.insurance.is_waived = each(false, true)
  terms.refunds_course_fees = each(false, true)
  if each(false, true) { terms.census = none }

  // At the higher price, the 11 credits that this plan ends with would pass the flat rate.
  terms.tuition.per_credit_below = each(1050.33, 1400)

  for dropped in samples.dates() {
    for added in samples.dates() {
      var courses = basket()
      for at in 0..3 { courses[at].dropped = dropped }
      courses.push(Course { code: "ART", credits: 7, fee: 33.33, added })
      expect_agreement(terms, courses)
    }
  }
}
