// The list of courses, each with its button to drop or keep it.
import icons { Icon }
import ../rules/courses { Course, load }
import ../rules/plan { Change }
import ../state
import ../words
import ./course_form

pub view Basket() {
  <section class="panel" aria-label="Course basket" tabindex="-1">
    <header>
      <h2>"Course basket"</h2>
      <span class="muted load">{load_summary(state.shown_plan.courses)}</span>
    </header>
    if state.shown_plan.courses.is_empty() {
      <p class="muted">"Start with the courses that the student registered for."</p>
    }
    <ul class="courses">
      for course in state.shown_plan.courses { <CourseRow course={course}/> }
    </ul>
    <button class="add" on.click={course_form.open_new()}>
      <Icon name={icons.plus}/>"Add a course"
    </button>
  </section>
}

fn load_summary(courses: [Course]) -> Text {
  (first, last) = (load(courses, :registration).credits, load(courses, :finish).credits)
  if first == last { words.credits(last) } else { "{words.number(first)} → {words.credits(last)}" }
}

view CourseRow(course: Course) {
  live drop = Change { code: course.code, kind: :drop }
  live verb = if course.dropped is none { "Drop" } else { "Keep" }

  fn drop_or_keep() {
    if course.dropped is none {
      state.set_date(@drop, state.suggested_date())
    } else {
      state.cancel(@drop)
    }
  }

  <li
    class="course"
    class.dropped={course.dropped is not none}
    class.online={course.mode == :online}
  >
    <span class="credits" aria-hidden="true">
      {words.number(course.credits)}<small>"cr"</small>
    </span>
    <div>
      <p class="name"><strong>{course.code}</strong>" {course.title}"</p>
      <p class="facts">
        <span class="sr-only">"{words.credits(course.credits)} · "</span>
        {course.mode.label}
        if course.fee > 0 { " · {words.money(course.fee)} fee" }
      </p>
      if course.added is some(day) { <span class="badge success">"Add {words.day(day)}"</span> }
      if course.dropped is some(day) { <span class="badge danger">"Drop {words.day(day)}"</span> }
    </div>
    <button
      class="small"
      aria-label="{@verb} {course.code}"
      data-single-press=""
      on.click={drop_or_keep()}
    >
      {@verb}
    </button>
    <button
      class="ghost icon small"
      aria-label="Edit {course.code}"
      data-tip="Edit"
      on.click={course_form.open_for(course)}
    >
      <Icon name={icons.pencil}/>
    </button>
  </li>
}
