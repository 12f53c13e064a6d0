// The plan that's on the screen, what follows from it, and every way to change it.
import locale
import storage
import time { Date }
import extra/undo
import ./example { example_plan }
import ./rules/courses { Course }
import ./rules/home { Home }
import ./rules/minimums { falls_short }
import ./rules/options { Choices }
import ./rules/plan { Change }
import ./rules/span { Span, whole_term }
import ./rules/statement { Statement }
import ./rules/terms { Terms }

data Slide { option: Int, change: Change, day: Date, should_save: Bool = true }

// After another tab's change, Undo would erase that tab's work.
live store = storage.slot("plan", Choices(example_plan()), on.outside_change: follow_other_tab())
var history = undo.History<Choices>.new()
var is_naming = false
var last_touched: Change? = none

// These are the ids of the options that this tab has opened, the latest first. If the open one
// goes, the one before it opens again.
var opened: List<Int> = []

// A date that's being dragged shows everywhere at once, but is saved only when it's let go.
var sliding: Slide? = none

pub live saved_choices = @store.value
pub live choices = with_slide(@saved_choices, @sliding)

pub live open =
  @opened.filter_map(id => @saved_choices.option(id)).first() else @saved_choices.options[0]

pub live saved = @saved_choices.plan_of(@open)
pub live is_unreadable = @store.is_unreadable
pub live plan = @choices.plan(@open.id) else panic("a slide deletes no option")
pub live terms = @saved.terms
pub live home = @saved_choices.home
pub live statement = Statement(@terms, @plan.courses)
pub live is_short = falls_short(@terms.minimums, @plan.courses)
pub live can_undo = @history.can_undo()
pub live can_redo = @history.can_redo()
pub live changes = @plan.changes()

// This is the add or drop that the adviser is looking at. A slide that's given up leaves it as it
// was.
pub live selected: Change? =
  @changes.first_where(it => it == (@sliding?.change else @last_touched)) else @changes.first()

// Printing or leaving the page doesn't take the focus from a date that's being typed. If that
// stayed unsaved it would be lost, or the sheet's other dates would disagree with its bill.
task finish_slide_in_time {
  loop {
    await Window.wait_for(["beforeprint", "visibilitychange", "pagehide"])
    finish_slide()
  }
}

fn with_slide(take shown: Choices, slide: Slide?) -> Choices {
  if slide is some(Slide { option, change, day, .. }) { shown.set_date(option, change, day) }
  shown
}

fn follow_other_tab() {
  @history.clear()
  @is_naming = false

  // An option that has gone doesn't open again, or finish its slide, if that tab brings it back.
  @opened = [@open.id]
  if @sliding?.option != @open.id { @sliding = none }
}

fn save(next: Choices) {
  @sliding = none
  @is_naming = false
  if next != @store.value { @store.set(next) }
}

fn change_plan<E>(make_change: fn(edit Choices) fails E) {
  var next = copy @store.value
  @history.change(edit next, make_change)
  save(next)
}

pub fn step_back() {
  var next = copy @store.value
  @history.undo(edit next)
  step_to(next)
}

pub fn step_forward() {
  var next = copy @store.value
  @history.redo(edit next)
  step_to(next)
}

// An edit to one option opens it. An edit to what they share touches them all, or none.
fn step_to(next: Choices) {
  touched = next.options.filter(option => not @saved_choices.options.has(option))
  save(next)
  if touched.size == 1 { open_option(touched[0].id) }
}

pub fn open_option(id: Int) {
  finish_slide()
  @opened = [id] + @opened.filter(other => other != id)
}

// Ids are random, so that a form in another tab can't take a new option for one that's gone.
fn new_id() -> Int { Random.below(1_000_000_000_000) }

pub fn new_option() { make_option((all, id) => all.add_unchanged(id)) }

pub fn copy_option() {
  original = @open.id
  make_option((all, id) => all.add_copy(id, original))
}

fn make_option(make: fn(edit Choices, Int)) {
  finish_slide()
  id = new_id()
  change_plan(all => make(edit all, id))
  open_option(id)
}

pub fn rename_option(id: Int, name: Str) { change_plan(all => all.rename(id, name)) }

pub fn delete_option() {
  id = @open.id
  change_plan(all => all.delete(id))
}

// A new change starts on the same day as the selected one, since the two are often a swap.
pub fn suggested_date() -> Date {
  if @selected is some(change) and @plan.date_of(change) is some(day) {
    return whole_term(@terms).nearest(day)
  }

  classes = Span { first: @terms.calendar.first_day, last: @terms.calendar.last_day }
  classes.nearest(locale.local_date(Clock.now()) else classes.first)
}

pub fn set_date(change: Change, day: Date) { set_date_in(@open.id, change, day) }

fn set_date_in(option: Int, change: Change, day: Date) {
  change_plan(all => all.set_date(option, change, day))
  @last_touched = change
}

pub fn select(change: Change) { @last_touched = change }

pub fn slide(change: Change, day: Date) {
  if @sliding is some(other) and other.change != change { finish_slide() }
  @sliding = Slide { option: @open.id, change, day }
}

pub fn finish_slide() {
  if @sliding.take() is some(ended) and ended.should_save {
    set_date_in(ended.option, ended.change, ended.day)
  }
}

// The date goes on showing until the slide moves or ends, but it won't be saved.
pub fn withhold_slide() {
  if edit @sliding is some(current) { current.should_save = false }
}

pub fn abandon_slide() { @sliding = none }

pub fn cancel(change: Change) {
  option = @open.id
  change_plan(all => all.cancel(option, change))
}

pub fn remove_course(option: Int, code: Str) { change_plan(all => all.remove(option, code)) }

pub fn put_course(option: Int, course: Course, replacing: Text?) {
  change_plan(all => all.put(option, course, replacing: replacing))
  if course.added is not none { @last_touched = Change { code: course.code, kind: :add } }
}

// The options that were there are gone, even if the new ones have their names.
pub fn replace_plan(next: Choices) {
  first_id = new_id()
  change_plan(all => all = next.with_ids_from(first_id))
}

pub fn start_next_student() { replace_plan(Choices(@saved.for_next_student())) }

pub fn set_terms(entered: Terms) { change_plan(all => all.set_terms(entered)) }

// Returns false if it's the school's own currency.
pub fn set_home(entered: Home?) -> Bool {
  var is_set = false
  change_plan(all => is_set = all.set_home(entered))
  is_set
}

// A name is saved at each key, but is one step to undo.
pub fn set_student(name: Str) {
  if not @is_naming { @history.record(@saved_choices) }
  var next = copy @saved_choices
  next.student = name
  save(next)
  @is_naming = true
}
