// The lemmas that carry what's owed from one point in the term to the next.
part of policy

pub proof fn term_fees_follow_from_the_day_before(terms: Terms, courses: [Course], day: Date) {
  claim term_fees(terms, courses, :end_of(day))
    == if tenths_held(courses, :end_of(day), :total) > 0 {
      terms.term_fees.units
    } else if refund_percent(terms.refunds, day) == 100 {
      0
    } else {
      term_fees(terms, courses, :start_of(day))
    }

  // If the refund is whole on this day, it was on every earlier one.
  prove every earlier: Date {
    if earlier <= day {
      refund_percent(terms.refunds, earlier) >= refund_percent(terms.refunds, day)
    }
  } by {
    // A later day never has a higher rate.
    refunds_only_shrink(terms.refunds, earlier, day)
  }
}

pub proof fn insurance_follows_from_the_day_before(terms: Terms, courses: [Course], day: Date) {
  claim insurance(terms, courses, :end_of(day))
    == if needs_insurance(terms, courses, :end_of(day)) {
      terms.insurance.premium.units
    } else if day <= terms.insurance.refund_through {
      0
    } else {
      insurance(terms, courses, :start_of(day))
    }
}

pub proof fn scholarships_move_only_through_the_census(terms: Terms, courses: [Course], day: Date) {
  spec before = awarded(terms, courses, :start_of(day))
  spec after = awarded(terms, courses, :end_of(day))
  claim if terms.census is some(census) and day > census {
    after == before
  } else {
    after == terms.cents_awarded(tenths_held(courses, :end_of(day), :total))
      and before == terms.cents_awarded(tenths_held(courses, :start_of(day), :total))
  }
}

// Between one day that has changes and the next, the student owes the same.
pub proof fn nothing_moves_until_next_change(
  terms: Terms,
  courses: [Course],
  days: [Date],
  done: Size,
  as_of: AsOf,
) {
  require are_change_days(days, courses)
  require done <= days.size
  require done == 0 or has_happened(days[done - 1], as_of)
  require done == days.size or not has_happened(days[done], as_of)

  spec last_change = after_days(days, done)
  claim tuition(terms, courses, as_of) == tuition(terms, courses, last_change)
  claim fees_held(courses, as_of) == fees_held(courses, last_change)
  claim awarded(terms, courses, as_of) == awarded(terms, courses, last_change)
  claim term_fees(terms, courses, as_of) == term_fees(terms, courses, last_change)
  claim insurance(terms, courses, as_of) == insurance(terms, courses, last_change)

  credits_hold_until_next_change(courses, days, done, as_of, :total)

  // The census may have passed in the meantime.
  if terms.census is some(census)
      and has_happened(census, as_of)
      and not has_happened(census, last_change) {
    credits_hold_until_next_change(courses, days, done, :end_of(census), :total)
  }

  // So may a deadline for a refund, but each of those days began with the same credits.
  prove every day: Date {
    if has_happened(day, as_of) and not has_happened(day, last_change) {
      tenths_held(courses, :start_of(day), :total) == tenths_held(courses, last_change, :total)
    }
  } by {
    credits_hold_until_next_change(courses, days, done, :start_of(day), :total)
  }
}

// The days that have happened are the first ones.
proof fn counts_the_days_done(courses: [Course], days: [Date], done: Size, as_of: AsOf) {
  require are_change_days(days, courses)
  require done <= days.size
  require done == 0 or has_happened(days[done - 1], as_of)
  require done == days.size or not has_happened(days[done], as_of)
  claim days.count(day => has_happened(day, as_of)) == done

  prove every at, day in days { has_happened(day, as_of) == (at < done) }
}

pub proof fn falls_hold_until_next_change(
  terms: Terms,
  courses: [Course],
  days: [Date],
  done: Size,
  as_of: AsOf,
  falls: [Fall],
) {
  require days == change_days(courses)
  require done <= days.size
  require done == 0 or has_happened(days[done - 1], as_of)
  require done == days.size or not has_happened(days[done], as_of)

  spec last_change = after_days(days, done)
  claim are_falls(falls, terms, courses, as_of) == are_falls(falls, terms, courses, last_change)
  claim kept_above(terms, courses, as_of, 0) == kept_above(terms, courses, last_change, 0)

  counts_the_days_done(courses, days, done, as_of)
  counts_the_days_done(courses, days, done, last_change)
}

pub proof fn nothing_has_fallen_at_registration(terms: Terms, courses: [Course], days: [Date]) {
  require days == change_days(courses)
  claim are_falls([], terms, courses, :registration)
  claim kept_above(terms, courses, :registration, 0) == 0
}

// A day's fall joins the earlier ones, and its rise undoes what's below the new price.
pub spec fn kept_follows_from_the_day_before(terms: Terms, courses: [Course], day: Date) -> Bool {
  opaque

  (from, to) = (tuition(terms, courses, :start_of(day)), tuition(terms, courses, :end_of(day)))
  every price: Int {
    left = max(from - max(price, to), 0)
    earlier = kept_above(terms, courses, :start_of(day), max(price, to))
    kept_above(terms, courses, :end_of(day), price) == left - refund_of(left, terms, day) + earlier
      and kept_above(terms, courses, :start_of(day), price)
        == kept_above(terms, courses, :start_of(day), max(price, from))
  }
}

pub proof fn kept_follows_on_each_day(terms: Terms, courses: [Course], days: [Date], at: Size) {
  require days == change_days(courses) and at < days.size
  claim kept_follows_from_the_day_before(terms, courses, days[at])

  counts_the_days_done(courses, days, at, :start_of(days[at]))
  counts_the_days_done(courses, days, at + 1, :end_of(days[at]))
  nothing_moves_until_next_change(terms, courses, days, at, :start_of(days[at]))
}

// What's left of the falls fits between the price now and the highest so far.
proof fn kept_fits_below_a_peak(
  terms: Terms,
  courses: [Course],
  days: [Date],
  done: Size,
  price: Int,
) {
  require are_change_days(days, courses) and done <= days.size

  spec now = max(price, tuition(terms, courses, after_days(days, done)))
  claim any peak in 0..=done {
    now + kept_of_first(terms, courses, days, done, price)
      <= max(price, tuition(terms, courses, after_days(days, peak)))
  }

  if done > 0 {
    nothing_moves_until_next_change(terms, courses, days, done - 1, :start_of(days[done - 1]))
    kept_fits_below_a_peak(terms, courses, days, done - 1, now)
  }
}

pub proof fn price_plus_kept_is_fair(
  terms: Terms,
  courses: [Course],
  days: [Date],
  done: Size,
  as_of: AsOf,
) {
  require days == change_days(courses)
  require done <= days.size
  require done == 0 or has_happened(days[done - 1], as_of)
  require done == days.size or not has_happened(days[done], as_of)

  spec kept = kept_above(terms, courses, as_of, 0)
  claim kept >= 0
  claim is_fair_tuition(terms, courses, as_of, tuition(terms, courses, as_of) + kept)

  counts_the_days_done(courses, days, done, as_of)
  nothing_moves_until_next_change(terms, courses, days, done, as_of)
  kept_fits_below_a_peak(terms, courses, days, done, 0)
}
