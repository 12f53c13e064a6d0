// The school's terms in words, so that anyone can check what the figures rest on.
import locale
import ../rules/amounts { Money }
import ../rules/terms { Terms }
import ../state
import ../words { credits, day, number }

pub view TermsSummary() {
  <dl class="terms">
    for (topic, text) in topics(state.terms) key topic {
      <div><dt>{topic}</dt><dd>{text}</dd></div>
    }
  </dl>
}

fn topics(terms: Terms) -> List<(Text, Text)> {
  [
    (
      "Classes",
      "{locale.date(terms.calendar.first_day)} to {locale.date(terms.calendar.last_day)}.",
    ),
    (
      "Minimums",
      "{credits(terms.minimums.total)}, with {number(terms.minimums.in_person)} in person.",
    ),
    ("Tuition", tuition(terms)),
    ("Refunds", refunds(terms)),
    ("Fees", fees(terms)),
    ("Insurance", insurance(terms)),
    ("Scholarships", scholarships(terms)),
  ]
}

fn price(amount: Money) -> Text { words.money(amount, is_brief: true) }

fn tuition(terms: Terms) -> Text {
  rates = terms.tuition
  "{price(rates.flat_rate)} flat for {number(rates.flat_from)}–{credits(rates.flat_to)}. "
    + "{price(rates.per_credit_below)} a credit below that, up to the flat rate, "
    + "and {price(rates.per_credit_above)} for each one above."
}

fn refunds(terms: Terms) -> Text {
  if terms.refunds.is_empty() { return "None." }
  steps = terms.refunds
    .sorted_by(step => step.through)
    .map(step => "{step.percent}% through {day(step.through)}")
  "{steps.join(", ")}, and then none. Course fees {if terms.refunds_course_fees { "are" } else { "aren't" }} included."
}

fn fees(terms: Terms) -> Text {
  late = terms.late_add
  for_the_term = "{price(terms.term_fees)} for the term"
  if late.fee == 0 { return "{for_the_term}." }
  "{for_the_term}, and {price(late.fee)} for each course added after {day(late.free_through)}."
}

fn insurance(terms: Terms) -> Text {
  plan = terms.insurance
  if plan.is_waived { return "Waived." }
  if plan.premium == 0 { return "None." }
  "{price(plan.premium)} from {credits(plan.min_credits)} up, refundable through {day(plan.refund_through)}."
}

fn scholarships(terms: Terms) -> Text {
  if terms.scholarships.is_empty() { return "None." }
  var sentences = terms.scholarships.map(
    it => "{it.name}: {price(it.amount)}, {it.when_short.name} below {credits(it.min_credits)}."
  )
  if terms.census is some(census) { sentences.push("Fixed after {day(census)}.") }
  sentences.join(" ")
}
