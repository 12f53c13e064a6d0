// A bill's lines, and what they come to at registration.
import ./amounts { Money }
import ./courses { Course, Load, fees_held, load, tenths_held }
import ./terms { Terms }

pub table Line | label: Str {
  tuition      | "Tuition"
  course_fees  | "Course fees"
  term_fees    | "Term fees"
  late_fees    | "Late-add fees"
  insurance    | "Health insurance"
  scholarships | "Scholarships"
}

// This is either a whole bill or a change to one. What the student is given is negative.
pub data Bill {
  tuition: Money = 0,
  course_fees: Money = 0,
  term_fees: Money = 0,
  late_fees: Money = 0,
  insurance: Money = 0,
  scholarships: Money = 0,
}

pub fn Bill.amount(self, line: Line) -> Money {
  claim result.units == @cents_on(line)

  match line {
    :tuition => @tuition
    :course_fees => @course_fees
    :term_fees => @term_fees
    :late_fees => @late_fees
    :insurance => @insurance
    :scholarships => @scholarships
  }
}

pub spec fn Bill.cents_on(self, line: Line) -> Int {
  match line {
    :tuition => @tuition.units
    :course_fees => @course_fees.units
    :term_fees => @term_fees.units
    :late_fees => @late_fees.units
    :insurance => @insurance.units
    :scholarships => @scholarships.units
  }
}

pub fn Bill.total(self) -> Money {
  claim result.units == @cents()

  @tuition + @course_fees + @term_fees + @late_fees + @insurance + @scholarships
}

// This is the total that claims speak of, since its sum can't overflow.
pub spec fn Bill.cents(self) -> Int {
  @tuition.units
    + @course_fees.units
    + @term_fees.units
    + @late_fees.units
    + @insurance.units
    + @scholarships.units
}

pub fn Bill.plus(self, change: Bill) -> Bill {
  Bill {
    tuition: @tuition + change.tuition,
    course_fees: @course_fees + change.course_fees,
    term_fees: @term_fees + change.term_fees,
    late_fees: @late_fees + change.late_fees,
    insurance: @insurance + change.insurance,
    scholarships: @scholarships + change.scholarships,
  }
}

pub data Item { key line: Line, amount: Money }

// Lists each line that has an amount, and any others that are asked for.
pub fn Bill.items(self, even_if_zero: [Line]) -> List<Item> {
  claim result.sum(item => item.amount.units) == @cents()
  claim every item in result { item.amount.units == @cents_on(item.line) }
  claim every line: Line {
    result.count(item => item.line == line)
      == if @cents_on(line) != 0 or even_if_zero.has(line) { 1 } else { 0 }
  }

  var items = List<Item>()
  for at, line in Line.all {
    invariant items.sum(item => item.amount.units) == Line.all[..at].sum(done => @cents_on(done))
    invariant every other: Line {
      is_listed = Int(other) < at and (@cents_on(other) != 0 or even_if_zero.has(other))
      items.count(item => item.line == other) == if is_listed { 1 } else { 0 }
    }

    amount = @amount(line)
    if amount != 0 or even_if_zero.has(line) { items.push(Item { line, amount }) }
  }

  items
}

// Insurance and term fees are each on the bill once, or not at all.
pub spec fn Bill.charges_once(self, terms: Terms) -> Bool {
  (@insurance == 0 or @insurance == terms.insurance.premium)
    and (@term_fees == 0 or @term_fees == terms.term_fees)
}

// This is the school's price for the courses on the registration, whatever happens to them later.
pub spec fn Bill.is_original(self, terms: Terms, courses: [Course]) -> Bool {
  tenths = tenths_held(courses, :registration, :total)
  is_insured = terms.insurance.is_required_at(tenths)
  @tuition.units == terms.tuition.cents_for(tenths)
    and @course_fees.units == fees_held(courses, :registration)
    and @term_fees == (if tenths == 0 { 0 } else { terms.term_fees })
    and @late_fees == 0
    and @insurance == (if is_insured { terms.insurance.premium } else { 0 })
    and @scholarships.units == -terms.cents_awarded(tenths)
}

pub fn at_registration(terms: Terms, courses: [Course]) -> Bill {
  claim result.is_original(terms, courses)

  Load { credits, fees, .. } = load(courses, :registration)
  Bill {
    tuition: terms.tuition.price(credits),
    course_fees: fees,
    term_fees: if credits > 0 { terms.term_fees } else { 0 },
    insurance: if terms.insurance.covers(credits) { terms.insurance.premium } else { 0 },
    scholarships: -terms.awards(credits),
  }
}

// A school may take scholarships back from a student who leaves, though its terms fix them.
pub data AtRisk { scholarships: Money, bill_without: Money }

pub fn at_risk(final: Bill, courses: [Course]) -> AtRisk? {
  claim (result is not none)
    == (tenths_held(courses, :finish, :total) == 0 and final.scholarships != 0)
  claim if result is some(it) {
    it.scholarships.units == -final.scholarships.units
      and it.bill_without.units == final.cents() + it.scholarships.units
  }

  if load(courses, :finish).credits > 0 or final.scholarships == 0 { return none }
  AtRisk { scholarships: -final.scholarships, bill_without: final.total() - final.scholarships }
}
