// The button in the terms' form that moves the other dates with the first day.
import editing { Draft }
import time { Date }
import ../rules/span { shifted }
import ../rules/terms { Terms }
import ../state

pub type DateField = last_day | refund(id: Int?) | free_adds | insurance | census
type Anchor = typed | first_day(Date)

// These are the dates that this form has typed, or has moved to go with a first day. Any other is
// as it's saved, so it goes with the saved first day, whatever another tab has made that.
pub type Placed { anchors: Map<(DateField, Date), Anchor> }

pub fn Placed.new() -> Placed { Placed { anchors: Map() } }

pub fn Placed.note_typed(edit self, field: DateField, entered: Date?) {
  if entered is some(day) { @anchors[(field, day)] = :typed }
}

// Returns the day that a date belongs on, in a term that begins on `first_day`.
fn Placed.moved(self, field: DateField, day: Date, first_day: Date) -> Date {
  match @anchors.get((field, day)) else :first_day(state.terms.calendar.first_day) {
    :typed => day
    :first_day(earlier) => shifted(day, time.days_between(earlier, first_day))
  }
}

// This leaves out any that's blank.
fn other_dates(draft: Draft<Terms>) -> List<(DateField, Date)> {
  var fields: List<(DateField, Date?)> = [
    (:last_day, draft.calendar.last_day.value()),
    (:free_adds, draft.late_add.free_through.value()),
    (:insurance, draft.insurance.refund_through.value()),
    (:census, draft.census.value()),
  ]
  for step in draft.refunds {
    fields.push((:refund(step.id.value()), step.through.value()))
  }

  fields.filter_map(((field, day)) => (field, try day))
}

fn Placed.all_moved(self, take draft: Draft<Terms>, first_day: Date) -> Draft<Terms> {
  @move(:last_day, edit draft.calendar.last_day, first_day)
  @move(:free_adds, edit draft.late_add.free_through, first_day)
  @move(:insurance, edit draft.insurance.refund_through, first_day)
  if draft.census.value() is some(day) { draft.census.set(@moved(:census, day, first_day)) }
  for edit step in draft.refunds {
    @move(:refund(step.id.value()), edit step.through, first_day)
  }

  draft
}

fn Placed.move(self, field: DateField, edit date: Draft<Date>, first_day: Date) {
  if date.value() is some(day) { date.set(@moved(field, day, first_day)) }
}

pub view MoveDates(edit draft: Draft<Terms>, edit placed: Placed) {
  live dates = other_dates(@draft)
  live first_day = @draft.calendar.first_day.value()
  live has_any_to_move = @first_day is some(first_day)
    and @dates.any(((field, day)) => @placed.moved(field, day, first_day) != day)

  // Another tab may put such a date back, and then it's that tab's.
  task forget_replaced_dates {
    restart on @dates

    @placed.anchors.retain((date, _) => @dates.has(date))
  }

  fn move_dates() {
    start = @first_day else return
    @draft = @placed.all_moved(@draft, start)
    @placed = Placed { anchors: Map.of(other_dates(@draft), it => (it, Anchor.first_day(start))) }
  }

  <button type="button" class="small" disabled={not @has_any_to_move} on.click={move_dates()}>
    "Move the other dates with the first day"
  </button>
}
