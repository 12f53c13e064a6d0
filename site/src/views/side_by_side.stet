// The table of every option beside the registration alone, with each column's warnings under it.
import fields
import extra/data_table
import ../rules/bill { Line }
import ../rules/courses { Count, Course }
import ../rules/plan { Plan }
import ../rules/putting_off { same_bill }
import ../rules/side_by_side { Column, columns }
import ../state
import ../words
import ./home_amounts { HomeBill, HomeChange, HomeRate }
import ./totals { Effect }
import ./warnings { Shortfalls, count_label, leaving_notice, outside_notices }

type Figure = changes | line(Line) | final | difference | credits(Count) | minimums | same_bill

data Row { label: Text, figure: Figure }
pub Row is fields.Fields

fn label(figure: Figure) -> Str {
  match figure {
    :changes => "Adds and drops"
    :line(line) => line.label
    :final => "Final bill"
    :difference => "Difference"
    :credits(count) => count_label(count)
    :minimums => "Credit minimums"
    :same_bill => "Same bill through"
  }
}

fn all_rows() -> List<Row> {
  figures = [Figure.changes]
    + Line.all.map(line => Figure.line(line))
    + [Figure.final, :difference, :credits(:total), :credits(:in_person), :minimums, :same_bill]
  figures.map(figure => Row { label: label(figure), figure })
}

pub view SideBySide() {
  live all = columns(state.saved_choices)

  <div class="side-by-side">
    <h2>"Options side by side"</h2>
    <p class="muted">
      if not state.saved_plan.student.is_blank() { "{state.saved_plan.student} · " }
      "{state.terms.school} · {state.terms.term}"
    </p>
    <HomeRate/>
    <OptionsTable all={@all}/>
    <p class="muted footnote">
      "The difference is from the original bill. The credits are the final ones, but the minimums "
      "have to be met all term. “Same bill through” is the last date for an option's first change "
      "before the bill differs, if all of its changes are put off together."
    </p>
    if not @all.any(column => column.is_marked) {
      <p class="no-mark">"Every choice has a warning."</p>
    }
    for column in @all {
      if column.summary.has_warning() { <ColumnWarnings column={column}/> }
    }
  </div>
}

view OptionsTable(all: List<Column>) {
  live headings = [data_table.column("label", "Item", sortable: false)] + List.filled_by(
    all.size,
    at => data_table.column("{at}", all[at].name, numeric: true, has_data: false),
  )
  live table = data_table.table(all_rows(), row => row.label, @headings)

  <data_table.Table table={@table} label="Options side by side" cards={false} class="options-table">
    view cell(row, field) {
      if field.to_int() is some(at) and all.get(at) is some(column) {
        <Cell column={column} figure={row.figure}/>
      } else {
        "{row.label}"
      }
    }
  </data_table.Table>
}

view Cell(column: Column, figure: Figure) {
  live summary = column.summary

  match figure {
    :changes => <Changes plan={column.plan}/>
    :line(line) => "{words.money(@summary.final.amount(line))}"
    :final => {
      <strong>{words.money(@summary.final.total())}</strong>
      <HomeBill bill={@summary.final.total()}/>
      if column.is_marked { " " <span class="mark">"Lowest bill with no warning"</span> }
    }
    :difference => {
      <Effect amount={@summary.difference()}/>
      <HomeChange before={@summary.original.total()} after={@summary.final.total()}/>
    }
    :credits(count) => "{words.number(@summary.load.counted(count))}"
    :minimums if @summary.falls_short => <span class="warning">"Not met"</span>
    :minimums => "Met"
    :same_bill => <SameBillThrough courses={column.plan.courses}/>
  }
}

view Changes(plan: Plan) {
  live dated = plan.changes().filter_map(change => plan.date_of(change).map(day => (day, change)))

  if @dated.is_empty() { "None" }
  for (day, change) in @dated.sorted_by(it => it.0) key change {
    <p class="change">"{change.label()} on {words.day(day)}"</p>
  }
}

// This takes just the courses, so that it isn't worked out again as the student's name is typed.
view SameBillThrough(courses: List<Course>) {
  if same_bill(state.terms, courses) is some(same) {
    {words.day(same.through)}
    if same.then is some(more) { ", then " <Effect amount={more}/> }
  } else {
    "–"
  }
}

view ColumnWarnings(column: Column) {
  <div class="column-warnings">
    <h3>{column.name}</h3>
    <div>
      if column.summary.falls_short {
        <Shortfalls plan={column.plan} saving={-column.summary.difference()}/>
      }
      if column.summary.at_risk is some(risk) { <p>{leaving_notice(risk)}</p> }
      for notice in outside_notices(column.plan) { <p>{notice}</p> }
    </div>
  </div>
}
