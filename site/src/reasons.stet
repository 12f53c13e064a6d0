// Says why each line of an adjustment is what it is.
import ./rules/adjustment { Adjustment }
import ./rules/amounts { Money }
import ./rules/bill { Line }
import ./rules/plan { Plan }
import ./rules/terms { Scholarship, Terms }
import ./words { credits, money, number }

pub data Reason { key line: Line, amount: Money, why: Text }

// A line that doesn't move is left out, unless the student might have expected a refund from it.
// One that moves is listed even if it lacks a reason, so that the lines always add up to their day.
pub fn reasons(plan: Plan, adjustment: Adjustment) -> List<Reason> {
  explained = Line.all.filter(line => why(plan, adjustment, line) is not none)
  adjustment.change.items(explained).map(item => Reason {
    line: item.line,
    amount: item.amount,
    why: why(plan, adjustment, item.line) else "",
  })
}

fn why(plan: Plan, adjustment: Adjustment, line: Line) -> Text? {
  amount = adjustment.change.amount(line)
  match line {
    :tuition => why_tuition(plan.terms, adjustment)
    :course_fees => why_course_fees(plan, adjustment)
    :insurance => why_insurance(plan.terms, adjustment)
    :scholarships => why_scholarships(plan.terms, adjustment)
    :term_fees if amount > 0 => "These are charged once the student has credits."
    :term_fees if amount < 0 => "No credits are left, and the refund is still 100%."
    :late_fees if amount > 0 =>
      "Adds are free only through {words.day(plan.terms.late_add.free_through)}."
    :term_fees | :late_fees => none
  }
}

fn why_tuition(terms: Terms, adjustment: Adjustment) -> Text {
  (tuition, before, after) = (terms.tuition, adjustment.before.credits, adjustment.after.credits)
  if before == after { return "The number of credits stays the same." }
  if tuition.is_flat(before) and tuition.is_flat(after) {
    outcome = if after < before { "no tuition is refunded" } else { "there's no extra tuition" }
    return "This stays in the flat-rate range of {number(tuition.flat_from)}–{credits(tuition.flat_to)}, so {outcome}."
  }

  fall = tuition.price(before) - tuition.price(after)
  if fall == 0 { return "The price is the same for {credits(after)}." }
  if fall < 0 and adjustment.kept_tuition < 0 {
    return "The price rises by {money(-fall)}, and the school had already kept {money(-adjustment.kept_tuition)} of that."
  }

  if fall < 0 {
    return "The price rises to {money(tuition.price(after))} for {credits(after)}."
  }

  refund = if adjustment.percent == 0 {
    "but refunds have ended"
  } else {
    "and {adjustment.percent}% of that is refunded"
  }

  "The price falls by {money(fall)}, {refund}."
}

fn why_course_fees(plan: Plan, adjustment: Adjustment) -> Text? {
  is_refunded = plan.terms.refunds_course_fees and adjustment.percent > 0
  refund = if is_refunded { "is refunded at {adjustment.percent}%" } else { "isn't refunded" }
  sentences(plan.courses.filter_map(course => {
    if course.fee == 0 { return none }
    fee = "The {money(course.fee)} fee for {course.code}"
    if course.joins_on(adjustment.day) { return "{fee} is charged." }
    if course.leaves_on(adjustment.day) { "{fee} {refund}." } else { none }
  }))
}

fn why_insurance(terms: Terms, adjustment: Adjustment) -> Text? {
  insurance = terms.insurance
  is_covered = insurance.covers(adjustment.after.credits)
  if insurance.premium == 0 or is_covered == insurance.covers(adjustment.before.credits) {
    return none
  }

  match (is_covered, adjustment.change.insurance != 0) {
    (true, true) => "The student now has enough credits to be charged for it."
    (true, false) => "It's already on the bill."
    (false, true) => "Too few credits are left, so it's refunded. The student may need other cover."
    (false, false) => "Too few credits are left, but it's refunded only through {words.day(insurance.refund_through)}."
  }
}

fn why_scholarships(terms: Terms, adjustment: Adjustment) -> Text? {
  moves = try sentences(terms.scholarships.filter_map(it => how_it_moves(it, adjustment)))
  if terms.census is some(census) and terms.is_past_census(adjustment.day) {
    return "They're fixed after {words.day(census)}."
  }

  moves
}

fn how_it_moves(scholarship: Scholarship, adjustment: Adjustment) -> Text? {
  before = scholarship.award(adjustment.before.credits)
  after = scholarship.award(adjustment.after.credits)
  if after == before { return none }
  if after > before { return "{scholarship.name} rises to {money(after)}." }
  if adjustment.after.credits == 0 { return "{scholarship.name} is lost." }
  outcome = if after == 0 { "it's lost" } else { "it's cut to {money(after)}" }
  "{scholarship.name} needs {credits(scholarship.min_credits)}, so {outcome}."
}

fn sentences(parts: [Text]) -> Text? {
  if parts.is_empty() { none } else { parts.join(" ") }
}
