// The options, each with its final bill, and the buttons that make, rename and delete them.
import icons { Icon }
import widgets/tabs
import ../rules/options { Option }
import ../rules/side_by_side { Summary }
import ../state
import ../words
import ./rename_form

pub view OptionBar() {
  live is_full = state.shown_choices.is_full()

  <div class="option-bar">
    <tabs.Tabs
      id="options"
      aria-label="Options"
      items={state.shown_choices.options.map(option => option.id)}
      selected={state.open.id}
      on.select={state.open_option(value)}
    >
      view label(id) {
        if state.shown_choices.option(id) is some(option) { <OptionLabel option={option}/> }
      }
    </tabs.Tabs>
    <div class="actions">
      <button class="small" disabled={@is_full} on.click={state.new_option()}>
        <Icon name={icons.plus}/>"New option"
      </button>
      <button class="small" disabled={@is_full} on.click={state.copy_option()}>
        <Icon name={icons.copy_plus}/>"Copy option"
      </button>
      <button
        class="ghost icon small"
        aria-label="Rename option"
        data-tip="Rename this option"
        on.click={rename_form.open_for(state.open)}
      >
        <Icon name={icons.pencil}/>
      </button>
      <button
        class="ghost icon small"
        aria-label="Delete option"
        data-tip="Delete this option"
        disabled={state.shown_choices.options.size == 1}
        on.click={state.delete_option()}
      >
        <Icon name={icons.trash_2}/>
      </button>
    </div>
  </div>
}

view OptionLabel(option: Option) {
  live summary = Summary(state.shown_choices.plan_of(option))

  <span class="option">
    <span class="name">{option.name}</span>
    " "
    <span class="total">{words.money(@summary.final.total())}</span>
    " "
    if @summary.has_warning() {
      <small class="warning"><Icon name={icons.triangle_alert}/>"Has a warning"</small>
    } else {
      <small class="success"><Icon name={icons.circle_check}/>"No warning"</small>
    }
  </span>
}
