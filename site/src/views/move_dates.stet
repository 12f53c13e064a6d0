// The button in the terms' form that moves the other dates with the first day, and their fields.
import editing { Draft }
import time { Date }
import ../rules/span { shifted }
import ../rules/terms { Terms }
import ../state

// These are the terms' dates, apart from the first day.
pub type OtherDate = last_day | refund(id: Int?) | free_adds | insurance | census

// This is a field, with the day that's in it.
data Entry { field: OtherDate, day: Date }

// This is the one list of where those dates are in the form. It skips any that's blank.
fn replace_each(edit draft: Draft<Terms>, new_day: fn(Entry) -> Date) {
  replace_one(edit draft.calendar.last_day, :last_day, new_day)
  replace_one(edit draft.late_add.free_through, :free_adds, new_day)
  replace_one(edit draft.insurance.refund_through, :insurance, new_day)
  for edit step in draft.refunds {
    replace_one(edit step.through, :refund(step.id.value()), new_day)
  }

  // The census is optional, so its draft has another type.
  if draft.census.value() is some(day) { draft.census.set(new_day(Entry { field: :census, day })) }
}

fn replace_one(edit date: Draft<Date>, field: OtherDate, new_day: fn(Entry) -> Date) {
  if date.value() is some(day) { date.set(new_day(Entry { field, day })) }
}

fn entries_in(draft: Draft<Terms>) -> List<Entry> {
  var found = List<Entry>(), scratch = copy draft
  replace_each(edit scratch, entry => {
    found.push(entry)
    entry.day
  })

  found
}

// This form put a day in its field because it was typed, or by moving it to go with a first day.
type Origin = typed | moved_with(first_day: Date)

// Another tab's change can replace what's in a field, and no event says so. So an origin is kept
// for a field and its day together, and says nothing of any other day that turns up there.
var origins = Map<Entry, Origin>()

pub fn forget_origins() { @origins.clear() }

// Returns the day that an entry belongs on, in a term that begins on `first_day`. One that has no
// origin is as it's saved, so it goes with the saved first day, whatever another tab has made that.
fn due_day(entry: Entry, first_day: Date) -> Date {
  match @origins.get(entry) else :moved_with(state.terms.calendar.first_day) {
    :typed => entry.day
    :moved_with(earlier) => shifted(entry.day, time.days_between(earlier, first_day))
  }
}

// A date that's typed in one of these stays as the others move.
pub view OtherDateInput(field: OtherDate, ...input) {
  fn note_typed(text: Str) {
    if Date.parse(text) is some(day) { @origins[Entry { field, day }] = :typed }
  }

  <input type="date" on.input={note_typed(value)} .../>
}

pub view MoveDates(edit draft: Draft<Terms>) {
  live entries = entries_in(@draft)
  live first_day = @draft.calendar.first_day.value()
  live has_any_to_move =
    @first_day is some(first_day) and @entries.any(entry => due_day(entry, first_day) != entry.day)

  // Another tab may put such a day back, and then it's that tab's.
  task forget_replaced_days {
    restart on @entries

    @origins.retain((entry, _) => @entries.has(entry))
  }

  fn move_dates() {
    start = @first_day else return
    var moved = copy @draft
    replace_each(edit moved, entry => due_day(entry, start))
    @origins = Map.of(entries_in(moved), entry => (entry, Origin.moved_with(start)))
    @draft = moved
  }

  <button type="button" class="small" disabled={not @has_any_to_move} on.click={move_dates()}>
    "Move the other dates with the first day"
  </button>
}
