// The sheet that the student takes away. It's what the page prints, whichever tab is open.
import fields
import extra/data_table
import ../rules/courses { AsOf, Count, Course, load }
import ../rules/minimums { minimum }
import ../rules/outlook { effect_parts, periods }
import ../rules/plan { Change, Plan }
import ../rules/span { whole_term }
import ../state
import ../words
import ./home_amounts { HomeRate }
import ./ledger { Ledger }
import ./side_by_side { SideBySide }
import ./terms_summary { TermsSummary }
import ./totals { BillTable, Effect, Equation, SplitEffect }
import ./warnings { Warnings, count_label, outside_notices }

pub view Comparison() {
  <article class="sheet">
    if state.shown_choices.options.size > 1 {
      <SideBySide/>
      <h2 class="option-name">{state.open.name}</h2>
    }
    <header>
      <div>
        <h2>
          "Tuition comparison"
          if not state.shown_plan.student.is_blank() { " for {state.shown_plan.student}" }
        </h2>
        <p class="muted">"{state.terms.school} · {state.terms.term}"</p>
        // With several options the rate is over their table, which comes first.
        if state.shown_choices.options.size == 1 { <HomeRate/> }
      </div>
      <Equation/>
    </header>
    <Warnings/>
    for notice in outside_notices(state.shown_plan) {
      <p class="alert warning outside">{notice}</p>
    }
    <section><h3>"Courses and credits"</h3><CourseTable/></section>
    <div class="halves">
      <section><h3>"The bill"</h3><BillTable/></section>
      <section><h3>"Dated adjustments"</h3><Ledger/></section>
    </div>
    for change in state.changes key change {
      <section>
        <h3>"{change.kind.doing} {change.code} on another date"</h3>
        <OtherDates change={change}/>
      </section>
    }
    <section><h3>"The school's terms, as entered"</h3><TermsSummary/></section>
    <p class="muted">
      "This is an estimate from the terms above. It isn't the school's bill, or immigration advice."
    </p>
  </article>
}

data CourseRow { id: Text, name: Text, taught: Text = "", note: Text, original: Text, final: Text }
pub CourseRow is fields.Fields

fn course_row(course: Course) -> CourseRow {
  var dates = List<Text>()
  if course.added is some(day) { dates.push("Add {words.day(day)}") }
  if course.dropped is some(day) { dates.push("Drop {words.day(day)}") }
  CourseRow {
    id: "course {course.code}",
    name: "{course.code} {course.title}",
    taught: course.mode.label,
    note: dates.join(", "),
    original: credits_held(course, :registration),
    final: credits_held(course, :finish),
  }
}

fn credits_held(course: Course, as_of: AsOf) -> Text {
  if course.is_held(as_of) { words.number(course.credits) } else { "–" }
}

fn total_row(plan: Plan, count: Count) -> CourseRow {
  CourseRow {
    id: count.name,
    name: count_label(count),
    note: "Minimum {words.number(minimum(plan.terms.minimums, count))}",
    original: words.number(load(plan.courses, :registration).counted(count)),
    final: words.number(load(plan.courses, :finish).counted(count)),
  }
}

view CourseTable() {
  live rows = state.shown_plan.courses.map(course_row)
    + Count.all.map(count => total_row(state.shown_plan, count))
  live columns = [
    data_table.column("name", "Course", sortable: false, cell_class: "wrap"),
    data_table.column("taught", "Taught", sortable: false),
    data_table.column("note", "Note", sortable: false),
    data_table.column("original", "Original", sortable: false, numeric: true),
    data_table.column("final", "Final", sortable: false, numeric: true),
  ]
  live table = data_table.table(@rows, row => row.id, @columns, query: all_on_one_page(@rows.size))

  <data_table.Table table={@table} label="Courses and credits" cards={false} class="course-table"/>
}

// A printout needs every row.
fn all_on_one_page(count: Int) -> data_table.Query { data_table.Query { page_size: max(count, 1) } }

view OtherDates(change: Change) {
  live parts = effect_parts(state.saved_plan, change)
  live rows = periods(state.saved_plan, change, whole_term(state.terms))
  live columns = [
    data_table.column("dates", "Dates", has_data: false),
    data_table.column("falls_short", "Credit minimums", sortable: false),
    data_table.column("effect", "Effect", sortable: false),
    data_table.column("final", "Final bill", sortable: false),
  ]
  live table =
    data_table.table(@rows, row => "{row.span.first}", @columns, query: all_on_one_page(@rows.size))

  if @parts is some(parts) and parts.later != 0 {
    <p class="split">
      "As planned, it {words.effect(parts.on_the_day + parts.later)}. "
      <SplitEffect parts={parts}/>
    </p>
  }
  <data_table.Table
    table={@table}
    label="Other dates to {change.label()}"
    cards={false}
    class="dates-table"
  >
    view cell(period, field) {
      match field {
        "dates" => {
          "{words.days(period.span)}"
          if state.shown_plan.date_of(change) is some(day) and period.span.has(day) {
            <strong>" (planned)"</strong>
          }
        }
        "falls_short" if period.falls_short => <span class="warning">"Not met"</span>
        "falls_short" => "Met"
        "effect" => <Effect amount={period.effect}/>
        else => "{words.money(period.final)}"
      }
    }
  </data_table.Table>
}
