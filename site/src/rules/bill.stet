// A bill's lines, and what they come to at registration.
import ./amounts { Money }
import ./courses { Load }
import ./terms { Terms }

pub table Line | label: Str {
  tuition      | "Tuition"
  course_fees  | "Course fees"
  term_fees    | "Term fees"
  late_fees    | "Late-add fees"
  insurance    | "Health insurance"
  scholarships | "Scholarships"
}

// This is either a whole bill or a change to one. What the student is given is negative.
pub data Bill {
  tuition: Money = 0,
  course_fees: Money = 0,
  term_fees: Money = 0,
  late_fees: Money = 0,
  insurance: Money = 0,
  scholarships: Money = 0,
}

pub fn Bill.amount(self, line: Line) -> Money {
  match line {
    :tuition => @tuition
    :course_fees => @course_fees
    :term_fees => @term_fees
    :late_fees => @late_fees
    :insurance => @insurance
    :scholarships => @scholarships
  }
}

pub fn Bill.total(self) -> Money {
  claim result.units == @cents()

  @tuition + @course_fees + @term_fees + @late_fees + @insurance + @scholarships
}

// This is the total that claims speak of, since its sum can't overflow.
pub spec fn Bill.cents(self) -> Int {
  @tuition.units
    + @course_fees.units
    + @term_fees.units
    + @late_fees.units
    + @insurance.units
    + @scholarships.units
}

pub fn Bill.plus(self, change: Bill) -> Bill {
  Bill {
    tuition: @tuition + change.tuition,
    course_fees: @course_fees + change.course_fees,
    term_fees: @term_fees + change.term_fees,
    late_fees: @late_fees + change.late_fees,
    insurance: @insurance + change.insurance,
    scholarships: @scholarships + change.scholarships,
  }
}

// Insurance and term fees are each on the bill once, or not at all.
pub spec fn Bill.charges_once(self, terms: Terms) -> Bool {
  (@insurance == 0 or @insurance == terms.insurance.premium)
    and (@term_fees == 0 or @term_fees == terms.term_fees)
}

pub fn at_registration(terms: Terms, load: Load) -> Bill {
  Bill {
    tuition: terms.tuition.price(load.credits),
    course_fees: load.fees,
    term_fees: if load.credits > 0 { terms.term_fees } else { 0 },
    insurance: if terms.insurance.covers(load.credits) { terms.insurance.premium } else { 0 },
    scholarships: -terms.awards(load.credits),
  }
}
