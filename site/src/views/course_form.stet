// The dialog that adds a course to the basket, or edits one.
import calls
import time { Date }
import unicode
import widgets/toasts
import ../rules/amounts { Price, StatedCredits }
import ../rules/courses { Code, Course, Mode, are_in_order }
import ../rules/options { CourseRefusal }
import ../rules/span { whole_term }
import ../state
import ../words
import ./form_dialog { FormDialog }

// `course` is as it was when the form opened, or none for a new course. `suggested` is the date
// that an add starts with.
data Opened { option: Int, course: Course?, suggested: Date }

type Then = close | add_another

data Entry {
  code: Code,
  title: Text,
  credits: StatedCredits,
  mode: Mode,
  fee: Price?,
  added: Date?,
  then: Then = :close,
}

var opened: Opened? = none

pub fn open_new() {
  @opened = Opened { option: state.open.id, course: none, suggested: state.suggested_date() }
}

pub fn open_for(course: Course) {
  @opened = Opened { option: state.open.id, course, suggested: state.suggested_date() }
}

fn as_saved(option: Int, code: Text?) -> Course? {
  state.saved_choices.plan(option)?.course(try code)
}

// `before` is the course as it's now saved, if it's being edited.
fn Entry.course(self, before: Course?) -> Course {
  dropped = before?.dropped
  term = whole_term(state.terms)
  if @added is some(day) and not term.has(day) {
    fail calls.invalid(words.choose_a_date_in(term), field: "added")
  }

  if not are_in_order(@added, dropped) {
    fail calls.invalid("A course can't be added after it's dropped.", field: "added")
  }

  code = Code.of(unicode.trim(@code)) else fail calls.invalid("Enter a code.", field: "code")
  Course {
    code,
    title: unicode.trim(@title),
    credits: @credits,
    mode: @mode,
    fee: @fee else 0,
    added: @added,
    dropped,
  }
}

fn refused(refusal: CourseRefusal) -> calls.CallError {
  match refusal {
    :option_is_gone => calls.invalid(words.option_is_gone)
    :course_is_gone => calls.invalid("This course has been removed or renamed in another tab.")
    :switched => calls.invalid(
      "Every option shares the registration, so with several options a course can't be switched "
        + "between registered and added. Remove it, and enter it again."
    )
    :added_by(name) =>
      calls.invalid("“{name}” adds that course, so it can't also be registered.", field: "code")
    :taken => calls.invalid("That course is already in the basket.", field: "code")
  }
}

fn save(option: Int, replacing: Text?, entry: Entry) {
  course = entry.course(as_saved(option, replacing))
  state.put_course(option, course, replacing) catch refusal { fail refused(refusal) }
  match entry.then {
    :close => @opened = none
    :add_another => {
      if edit @opened is some(next) { next.suggested = course.added else next.suggested }
      toasts.show("{course.code} is in the basket.", kind: :success)
      Window.focus("course-code")
    }
  }
}

fn remove(option: Int, code: Str) {
  if state.saved_choices.option(option) is none {
    toasts.show(words.option_is_gone, kind: :warning)
  }

  state.remove_course(option, code)
  @opened = none
}

pub view CourseDialog() {
  if @opened is some(Opened { option, course, suggested }) {
    <FormDialog
      form_id="course"
      question="Discard your changes to this course?"
      aria-label="Course"
      on.close={@opened = none}
    >
      // A field follows the saved course until it's edited, so another tab's changes are kept.
      <CourseForm
        option={option}
        course={as_saved(option, course?.code) else course}
        suggested={suggested}
      />
    </FormDialog>
  }
}

view CourseForm(option: Int, course: Course?, suggested: Date) {
  var switched_to: Bool? = none
  live is_added_later = @switched_to else (course?.added is not none)

  <form
    id="course"
    on.submit={
      save(option, course?.code, form)
      form.reset()
    }
  >
    <h2>
      if course is none { "New course" } else { "Edit course" }
    </h2>
    <div class="fields">
      <label>
        "Code"
        <input
          id="course-code"
          name="code"
          value={course?.code else ""}
          autocomplete="off"
          autofocus
        />
      </label>
      <label class="double">
        "Title" <input name="title" value={course?.title else ""} placeholder="Optional"/>
      </label>
      <label>
        "Credits"
        <input name="credits" inputmode="decimal" value={words.number(course?.credits else 3)}/>
      </label>
      <label>
        "Taught"
        <select name="mode" value={(course?.mode else Mode.in_person).name}>
          for mode in Mode.all { <option value={mode.name}>{mode.label}</option> }
        </select>
      </label>
      <label>
        "Course fee"
        <input
          name="fee"
          inputmode="decimal"
          value={course?.fee.text() else ""}
          placeholder="None"
        />
      </label>
    </div>
    <label>
      <input
        type="checkbox"
        role="switch"
        checked={@is_added_later}
        on.change={@switched_to = checked}
      />
      "Added after the original registration"
    </label>
    // With the switch off, this clears the date.
    <input type="hidden" name="added"/>
    if @is_added_later {
      <label>
        "Added on" <input name="added" type="date" value="{course?.added else suggested}" required/>
      </label>
    }
    <footer>
      <button class="primary" name="then" value="close">"Save course"</button>
      if course is none {
        <button name="then" value="add_another">"Save and add another"</button>
      }
      <button type="button" class="ghost" on.click={@opened = none}>"Cancel"</button>
      if course is some(saved) {
        <button type="button" class="ghost danger" on.click={remove(option, saved.code)}>
          "Remove from basket"
        </button>
      }
    </footer>
  </form>
}
