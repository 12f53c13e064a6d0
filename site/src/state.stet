// The student's options, what follows from the open one, and every way to change them.
import locale
import storage
import time { Date }
import extra/undo
import ./example { example_plan }
import ./rules/courses { Course }
import ./rules/home { Home }
import ./rules/minimums { falls_short }
import ./rules/options { Choices }
import ./rules/plan { Change }
import ./rules/span { Span, whole_term }
import ./rules/statement { Statement }
import ./rules/terms { Terms }

// A date that's being dragged or typed is a preview. It shows everywhere at once, but isn't
// saved until `save_preview`. There's at most one, and any other edit discards it.
data Preview { option: Int, change: Change, day: Date, is_valid: Bool = true }

// After another tab's change, Undo would erase that tab's work.
live store = storage.slot("plan", Choices(example_plan()), on.outside_change: follow_other_tab())
var history = undo.History<Choices>.new()
var is_naming = false
var last_touched: Change? = none

// These are the ids of the options that this tab has opened, the latest first. If the open one
// goes, the one before it opens again.
var opened: List<Int> = []

var preview: Preview? = none

// Choices have every option, and a plan is the open option by itself. What's shown follows a
// preview, and what's saved holds still, which suits anything that's slow to work out.
pub live saved_choices = @store.value
pub live shown_choices = with_preview(@saved_choices, @preview)
pub live saved_plan = @saved_choices.plan_of(@open)
pub live shown_plan = @shown_choices.plan(@open.id) else panic("a preview deletes no option")

// This is the open option, as it's saved.
pub live open =
  @opened.filter_map(id => @saved_choices.option(id)).first() else @saved_choices.options[0]

// Every option shares these, and no preview changes them.
pub live terms = @saved_plan.terms
pub live home = @saved_choices.home

// These follow the shown plan.
pub live statement = Statement(@terms, @shown_plan.courses)
pub live is_short = falls_short(@terms.minimums, @shown_plan.courses)
pub live changes = @shown_plan.changes()

// This is the add or drop that the adviser is looking at. A preview that's discarded leaves it as
// it was.
pub live selected: Change? =
  @changes.first_where(it => it == (@preview?.change else @last_touched)) else @changes.first()

pub live is_unreadable = @store.is_unreadable
pub live can_undo = @history.can_undo()
pub live can_redo = @history.can_redo()

fn follow_other_tab() {
  @history.clear()
  @is_naming = false

  // An option that has gone doesn't open again, or keep its preview, if that tab brings it back.
  @opened = [@open.id]
  if @preview?.option != @open.id { @preview = none }
}

fn save(next: Choices) {
  @preview = none
  @is_naming = false
  if next != @store.value { @store.set(next) }
}

fn change_choices<E>(make_change: fn(edit Choices) fails E) {
  var next = copy @store.value
  @history.change(edit next, make_change)
  save(next)
}

pub fn step_back() {
  var next = copy @store.value
  @history.undo(edit next)
  step_to(next)
}

pub fn step_forward() {
  var next = copy @store.value
  @history.redo(edit next)
  step_to(next)
}

// An edit to one option opens it. An edit to what they share touches them all, or none.
fn step_to(next: Choices) {
  touched = next.options.filter(option => not @saved_choices.options.has(option))
  save(next)
  if touched.size == 1 { open_option(touched[0].id) }
}

pub fn open_option(id: Int) {
  save_preview()
  @opened = [id] + @opened.filter(other => other != id)
}

// Ids are random, so that a form in another tab can't take a new option, or a new row of the terms,
// for one that's gone. They're small enough for any reader of JSON to keep exact.
pub fn new_id() -> Int { Random.below(1 << 50) }

pub fn new_option() { make_option((all, id) => all.add_unchanged(id)) }

pub fn copy_option() {
  original = @open.id
  make_option((all, id) => all.add_copy(id, original))
}

fn make_option(make: fn(edit Choices, Int)) {
  save_preview()
  id = new_id()
  change_choices(all => make(edit all, id))
  open_option(id)
}

pub fn rename_option(id: Int, name: Str) { change_choices(all => all.rename(id, name)) }

pub fn delete_option() {
  id = @open.id
  change_choices(all => all.delete(id))
}

// A new change starts on the same day as the selected one, since the two are often a swap.
pub fn suggested_date() -> Date {
  if @selected is some(change) and @shown_plan.date_of(change) is some(day) {
    return whole_term(@terms).nearest(day)
  }

  classes = Span { first: @terms.calendar.first_day, last: @terms.calendar.last_day }
  classes.nearest(locale.local_date(Clock.now()) else classes.first)
}

pub fn set_date(change: Change, day: Date) { set_date_in(@open.id, change, day) }

fn set_date_in(option: Int, change: Change, day: Date) {
  change_choices(all => all.set_date(option, change, day))
  @last_touched = change
}

pub fn select(change: Change) { @last_touched = change }

pub fn preview_date(change: Change, day: Date) {
  if @preview is some(other) and other.change != change { save_preview() }
  @preview = Preview { option: @open.id, change, day }
}

// This is for typing that has gone on to a date that doesn't fit. The last date that did fit goes
// on showing, but it isn't the one that was meant, so it can't be saved.
pub fn invalidate_preview() {
  if edit @preview is some(current) { current.is_valid = false }
}

// Ends the preview, and saves its date if that's valid.
pub fn save_preview() {
  if @preview.take() is some(ended) and ended.is_valid {
    set_date_in(ended.option, ended.change, ended.day)
  }
}

// Ends the preview, so that the saved date shows again.
pub fn discard_preview() { @preview = none }

// Printing or leaving the page doesn't take the focus from a date that's being typed. If that
// stayed unsaved it would be lost, or the sheet's other dates would disagree with its bill.
task save_preview_in_time {
  loop {
    await Window.wait_for(["beforeprint", "visibilitychange", "pagehide"])
    save_preview()
  }
}

fn with_preview(take shown: Choices, pending: Preview?) -> Choices {
  if pending is some(Preview { option, change, day, .. }) { shown.set_date(option, change, day) }
  shown
}

pub fn cancel(change: Change) {
  option = @open.id
  change_choices(all => all.cancel(option, change))
}

pub fn remove_course(option: Int, code: Str) { change_choices(all => all.remove(option, code)) }

pub fn put_course(option: Int, course: Course, replacing: Text?) {
  change_choices(all => all.put(option, course, replacing: replacing))
  if course.added is not none { @last_touched = Change { code: course.code, kind: :add } }
}

// The options that were there are gone, even if the new ones have their names.
pub fn replace_choices(next: Choices) {
  first_id = new_id()
  change_choices(all => all = next.with_ids_from(first_id))
}

pub fn start_next_student() { replace_choices(Choices(@saved_plan.for_next_student())) }

pub fn set_terms(entered: Terms) { change_choices(all => all.set_terms(entered)) }

pub fn set_home(entered: Home?) {
  @is_naming = false  // Even if this is refused, the name's next key begins a new step to undo.
  change_choices(all => all.set_home(entered))
}

// A name is saved at each key, but is one step to undo.
pub fn set_student(name: Str) {
  if not @is_naming { @history.record(@saved_choices) }
  var next = copy @saved_choices
  next.student = name
  save(next)
  @is_naming = true
}
