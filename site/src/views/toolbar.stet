// The buttons that act on the whole plan, and their keys.
import icons { Icon }
import widgets/shortcuts
import ../state
import ./home_form
import ./plan_menu { PlanMenu }

type Step = undo | redo

const commands = [
  shortcuts.Command { id: Step.undo, label: "Undo", keys: "mod+z" },
  shortcuts.Command { id: Step.redo, label: "Redo", keys: "mod+shift+z" },
]

var listener = shortcuts.Listener()

pub fn press(key: KeyEvent) {
  step = @listener.press(key, commands) else return
  match step {
    :undo => state.step_back()
    :redo => state.step_forward()
  }
}

pub view Toolbar() {
  <div class="toolbar">
    <button
      class="ghost icon"
      aria-label="Undo"
      data-tip="Undo"
      disabled={not state.can_undo}
      on.click={state.step_back()}
    >
      <Icon name={icons.undo_2}/>
    </button>
    <button
      class="ghost icon"
      aria-label="Redo"
      data-tip="Redo"
      disabled={not state.can_redo}
      on.click={state.step_forward()}
    >
      <Icon name={icons.redo_2}/>
    </button>
    <button class="ghost" on.click={home_form.open()}>
      <span class="wide-only"><Icon name={icons.coins}/></span>"Home currency"
    </button>
    <PlanMenu/>
    <button class="print" on.click={Window.print()}><Icon name={icons.printer}/>"Print"</button>
  </div>
}
