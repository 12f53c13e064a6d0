// The warnings about credits, which the plan and the printed comparison share.
import icons { Icon }
import ../rules/amounts { Money }
import ../rules/bill { AtRisk, at_risk }
import ../rules/courses { Count }
import ../rules/minimums { Stretch, minimum, shortfalls }
import ../rules/plan { Plan, outside_the_term }
import ../rules/span { shifted }
import ../state
import ../words

pub table count_label(count: Count) -> Str {
  :total     => "Total credits"
  :in_person => "In-person credits"
}

fn when(stretch: Stretch) -> Text {
  start = stretch.from.map(words.day) else "registration"
  last_day = shifted(stretch.until else return "from {start} on", -1)
  if stretch.from == last_day { "on {start}" } else { "from {start} through {words.day(last_day)}" }
}

pub view Warnings() {
  live minimums = state.terms.minimums

  if state.is_short {
    <div class="standing short">
      <Icon name={icons.triangle_alert}/>
      <div>
        <h2>"Below the school's credit minimum"</h2>
        <Shortfalls plan={state.shown_plan} saving={-state.statement.adjusted_by()}/>
      </div>
    </div>
  } else {
    <div class="standing">
      <Icon name={icons.circle_check}/>
      <div>
        <h2>"Meets the school's credit minimums"</h2>
        <p>
          "The student has at least {words.credits(@minimums.total)} all term, "
          "with at least {words.number(@minimums.in_person)} in person."
        </p>
      </div>
    </div>
  }
  if at_risk(state.statement.final, state.shown_plan.courses) is some(risk) {
    <p class="alert warning leaving">{leaving_notice(risk)}</p>
  }
}

pub view Shortfalls(plan: Plan, saving: Money) {
  live minimums = plan.terms.minimums

  <ul>
    for count in Count.all {
      for i, stretch in shortfalls(@minimums, plan.courses, count) key i {
        <li>
          <strong>"{count_label(count)}: {words.number(stretch.credits)}"</strong>
          " {when(stretch)}. The minimum is {words.number(minimum(@minimums, count))}."
        </li>
      }
    }
  </ul>
  <p>
    if saving > 0 { "This plan saves {words.money(saving)}, but it" } else { "This plan" }
    " may put the student's visa status at risk. Ask the international office first."
  </p>
}

pub fn leaving_notice(risk: AtRisk) -> Text {
  "The student ends with no credits, and this bill still counts {words.money(risk.scholarships)} of scholarships. "
    + "If the school takes them back, the bill is {words.money(risk.bill_without)}."
}

pub fn outside_notices(plan: Plan) -> List<Text> {
  outside_the_term(plan).map(change => {
    day = plan.date_of(change) else panic("a change that's outside the term has a date")
    "{change.label()} is dated {words.day(day)}, which is outside the term. "
      + "The bill goes by that date."
  })
}
