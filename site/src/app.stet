// The page's frame.
import icons { Icon }
import widgets/dialog
import widgets/tabs
import widgets/toasts
import widgets/tooltips
import ./state
import ./views/comparison { Comparison }
import ./views/course_form { CourseDialog }
import ./views/home_form { HomeDialog }
import ./views/option_bar { OptionBar }
import ./views/rename_form { RenameDialog }
import ./views/terms_form { TermsDialog }
import ./views/toolbar { Toolbar }
import ./views/totals { Equation }
import ./views/workspace { Workspace }

table Screen | label: Str {
  plan       | "Plan"
  comparison | "Comparison"
}

view Page() {
  var screen = Screen.plan

  <div on.keydown={toolbar.press(event)}>
    <header class="masthead dark">
      <div class="bar">
        <h1><Icon name={icons.graduation_cap}/>"Tuition Before You Register"</h1>
        <tabs.Tabs
          id="screens"
          aria-label="Screens"
          items={Screen.all}
          selected={@screen}
          on.select={@screen = value}
        >
          view label(tab) { {tab.label} }
        </tabs.Tabs>
        <Toolbar/>
      </div>
      <div class="headline">
        <div class="who">
          <input
            aria-label="Student's name"
            placeholder="Student's name"
            value={state.shown_plan.student}
            on.input={state.set_student(value)}
          />
          <p>"{state.terms.school} · {state.terms.term}"</p>
        </div>
        <Equation/>
      </div>
    </header>
    <main>
      if state.is_unreadable {
        <p class="alert warning" role="alert">
          "The saved plan couldn't be read, so this is the example."
        </p>
      }
      <tabs.Panel id="screens">
        <OptionBar/>
        <tabs.Panel id="options">
          if @screen == :plan { <Workspace/> }
          <div class.print-only={@screen != :comparison}><Comparison/></div>
        </tabs.Panel>
      </tabs.Panel>
    </main>
    <TermsDialog/>
    <CourseDialog/>
    <RenameDialog/>
    <HomeDialog/>
    <dialog.ConfirmDialog/>
    <toasts.ToastList/>
    <tooltips.Tooltips/>
  </div>
}
