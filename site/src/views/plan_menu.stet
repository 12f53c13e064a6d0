// The menu for moving between students: starting afresh, and keeping plans in files.
import browser
import icons { Icon }
import json
import widgets/dialog
import widgets/menus
import widgets/toasts
import ../example { example_plan }
import ../rules/options { Choices }
import ../state

// A new key replaces the file field, so that the same file can be chosen again.
var files_chosen = 0

action ask_to_replace(next: Choices, question: Text) {
  skip if running

  detail =
    "It takes the place of these courses, every option, any home currency and the school's terms."
  if await dialog.confirm(question, detail: detail, accept: "Replace this plan") {
    state.replace_choices(next)
  }
}

action start_new_student() {
  skip if running

  detail = "This clears the name, home currency, courses, options, scholarships and insurance waiver. The school's other terms stay."
  if await dialog.confirm("Start a new student?", detail: detail, accept: "Replace this plan") {
    state.start_next_student()
  }
}

action open_file(file: File) {
  queue if running

  text = await Files.read_text(file)
  @files_chosen += 1
  if Choices.from_file(text else "") is some(opened) {
    ask_to_replace(opened, "Open this file?")
  } else {
    toasts.show("That file isn't a plan that this page can read.", kind: :error)
  }
}

fn download() {
  name = if state.shown_plan.student.is_blank() {
    "Tuition plan"
  } else {
    state.shown_plan.student.trim()
  }

  Files.download(File([json.encode(state.shown_choices)], "{name}.json"))
}

pub view PlanMenu() {
  <menus.Menu class="ghost" aria-label="File">
    view label() {
      <Icon name={icons.folder_open}/><span class="wide-only">"File"</span>
    }
    <menus.MenuItem on.click={start_new_student()}>"New student"</menus.MenuItem>
    <menus.MenuItem on.click={download()}>"Save to a file"</menus.MenuItem>
    <menus.MenuItem on.click={Window.click_match("#plan-file", 0)}>"Open a file"</menus.MenuItem>
    <menus.MenuItem on.click={ask_to_replace(Choices(example_plan()), "Load the example?")}>
      "Load the example"
    </menus.MenuItem>
  </menus.Menu>
  <input
    type="file"
    id="plan-file"
    accept=".json"
    aria-label="Plan file"
    hidden
    key={@files_chosen}
    on.change={for file in event.files { open_file(file) }}
  />
}
