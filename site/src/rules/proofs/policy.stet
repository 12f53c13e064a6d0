// The lemmas that carry what's owed from one point in the term to the next.
part of policy

pub proof fn term_fees_follow_from_the_day_before(terms: Terms, courses: [Course], day: Date) {
  claim term_fees(terms, courses, :end_of(day))
    == if tenths_held(courses, :end_of(day), :total) > 0 {
      terms.term_fees.units
    } else if refund_percent(terms.refunds, day) == 100 {
      0
    } else {
      term_fees(terms, courses, :start_of(day))
    }

  // If the refund is whole on this day, it was on every earlier one.
  prove every earlier: Date {
    if earlier <= day {
      refund_percent(terms.refunds, earlier) >= refund_percent(terms.refunds, day)
    }
  } by {
    refunds_only_shrink(terms.refunds, earlier, day)
  }
}

pub proof fn insurance_follows_from_the_day_before(terms: Terms, courses: [Course], day: Date) {
  claim insurance(terms, courses, :end_of(day))
    == if needs_insurance(terms, courses, :end_of(day)) {
      terms.insurance.premium.units
    } else if day <= terms.insurance.refund_through {
      0
    } else {
      insurance(terms, courses, :start_of(day))
    }
}

pub proof fn scholarships_move_only_through_the_census(terms: Terms, courses: [Course], day: Date) {
  spec before = awarded(terms, courses, :start_of(day))
  spec after = awarded(terms, courses, :end_of(day))
  claim if terms.census is some(census) and day > census {
    after == before
  } else {
    after == terms.cents_awarded(tenths_held(courses, :end_of(day), :total))
      and before == terms.cents_awarded(tenths_held(courses, :start_of(day), :total))
  }
}

// Between one day that has changes and the next, the student owes the same.
pub proof fn nothing_moves_until_next_change(
  terms: Terms,
  courses: [Course],
  days: [Date],
  done: Size,
  as_of: AsOf,
) {
  require are_change_days(days, courses)
  require done <= days.size
  require done == 0 or has_happened(days[done - 1], as_of)
  require done == days.size or not has_happened(days[done], as_of)

  spec last_change = after_days(days, done)
  claim tuition(terms, courses, as_of) == tuition(terms, courses, last_change)
  claim fees_held(courses, as_of) == fees_held(courses, last_change)
  claim awarded(terms, courses, as_of) == awarded(terms, courses, last_change)
  claim term_fees(terms, courses, as_of) == term_fees(terms, courses, last_change)
  claim insurance(terms, courses, as_of) == insurance(terms, courses, last_change)

  credits_hold_until_next_change(courses, days, done, as_of, :total)

  // The census may have passed in the meantime.
  if terms.census is some(census)
      and has_happened(census, as_of)
      and not has_happened(census, last_change) {
    credits_hold_until_next_change(courses, days, done, :end_of(census), :total)
  }

  // So may a deadline for a refund, but each of those days began with the same credits.
  prove every day: Date {
    if has_happened(day, as_of) and not has_happened(day, last_change) {
      tenths_held(courses, :start_of(day), :total) == tenths_held(courses, last_change, :total)
    }
  } by {
    credits_hold_until_next_change(courses, days, done, :start_of(day), :total)
  }
}
