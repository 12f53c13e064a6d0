// The plan that's on the screen, what follows from it, and every way to change it.
import locale
import storage
import time { Date }
import extra/undo
import ./example { example_plan }
import ./rules/courses { Course }
import ./rules/minimums { falls_short }
import ./rules/plan { Change, Plan }
import ./rules/span { Span, whole_term }
import ./rules/statement { Statement }
import ./rules/terms { Terms }

data Slide { change: Change, day: Date, should_save: Bool = true }

// After another tab's change, Undo would erase that tab's work.
live store = storage.slot("plan", example_plan(), on.outside_change: forget_history())
var history = undo.History<Plan>.new()
var is_naming = false
var last_touched: Change? = none

// A date that's being dragged shows everywhere at once, but is saved only when it's let go.
var sliding: Slide? = none

pub live saved = @store.value
pub live is_unreadable = @store.is_unreadable
pub live plan = with_slide(@saved, @sliding)
pub live terms = @saved.terms
pub live statement = Statement(@terms, @plan.courses)
pub live is_short = falls_short(@terms.minimums, @plan.courses)
pub live can_undo = @history.can_undo()
pub live can_redo = @history.can_redo()
pub live changes = @plan.changes()

// This is the add or drop that the adviser is looking at.
pub live selected: Change? = @changes.first_where(it => it == @last_touched) else @changes.first()

// Printing or leaving the page doesn't take the focus from a date that's being typed. If that
// stayed unsaved it would be lost, or the sheet's other dates would disagree with its bill.
task finish_slide_in_time {
  loop {
    await Window.wait_for(["beforeprint", "visibilitychange", "pagehide"])
    finish_slide()
  }
}

fn with_slide(plan: Plan, slide: Slide?) -> Plan {
  if slide is some(Slide { change, day, .. }) { plan.with_date(change, day) } else { plan }
}

fn forget_history() {
  @history.clear()
  @is_naming = false
}

fn save(next: Plan) {
  @sliding = none
  @is_naming = false
  if next != @store.value { @store.set(next) }
}

fn change_plan(make_change: fn(edit Plan)) {
  var next = copy @store.value
  @history.change(edit next, make_change)
  save(next)
}

pub fn step_back() {
  var next = copy @store.value
  @history.undo(edit next)
  save(next)
}

pub fn step_forward() {
  var next = copy @store.value
  @history.redo(edit next)
  save(next)
}

// A new change starts on the same day as the selected one, since the two are often a swap.
pub fn suggested_date() -> Date {
  if @selected is some(change) and @plan.date_of(change) is some(day) {
    return whole_term(@terms).nearest(day)
  }

  classes = Span { first: @terms.calendar.first_day, last: @terms.calendar.last_day }
  classes.nearest(locale.local_date(Clock.now()) else classes.first)
}

pub fn set_date(change: Change, day: Date) {
  change_plan(plan => plan.set_date(change, day))
  @last_touched = change
}

pub fn select(change: Change) { @last_touched = change }

pub fn slide(change: Change, day: Date) {
  if @sliding is some(other) and other.change != change { finish_slide() }
  @sliding = Slide { change, day }
  @last_touched = change
}

pub fn finish_slide() {
  if @sliding.take() is some(ended) and ended.should_save { set_date(ended.change, ended.day) }
}

// The date goes on showing until the slide moves or ends, but it won't be saved.
pub fn withhold_slide() {
  if edit @sliding is some(current) { current.should_save = false }
}

pub fn abandon_slide() { @sliding = none }

pub fn cancel(change: Change) { change_plan(plan => plan.cancel(change)) }

pub fn remove_course(code: Str) { change_plan(plan => plan.remove(code)) }

// Returns false if another course has this one's code.
pub fn put_course(course: Course, replacing: Text?) -> Bool {
  var is_put = false
  change_plan(plan => is_put = plan.put(course, replacing: replacing))
  if is_put and course.added is not none {
    @last_touched = Change { code: course.code, kind: :add }
  }

  is_put
}

pub fn replace_plan(next: Plan) { change_plan(plan => plan = next) }

pub fn start_next_student() { change_plan(plan => plan = plan.for_next_student()) }

pub fn set_terms(entered: Terms) { change_plan(plan => plan.terms = entered) }

// A name is saved at each key, but is one step to undo.
pub fn set_student(name: Str) {
  if not @is_naming { @history.record(@saved) }
  save(Plan { ..@saved, student: name })
  @is_naming = true
}
