// The dialog that renames an option.
import calls
import ../rules/options { NameRefusal, Option, max_name_size, no_changes }
import ../state
import ../words
import ./form_dialog { FormDialog }

data Entry { name: Text = "" }

// This is the option as it was when the form opened.
var renaming: Option? = none

pub fn open_for(option: Option) { @renaming = option }

fn why(refusal: NameRefusal) -> Text {
  match refusal {
    :option_is_gone => words.option_is_gone
    :wrong_size => "Enter a name of 1 to {max_name_size} characters."
    :reserved => "“{no_changes}” is what the comparison calls the registration alone."
    :taken => "Another option has that name."
  }
}

fn save(id: Int, entry: Entry) {
  state.rename_option(id, entry.name) catch refusal {
    fail calls.invalid(why(refusal), field: "name")
  }

  @renaming = none
}

pub view RenameDialog() {
  if @renaming is some(option) {
    <FormDialog
      form_id="rename"
      question="Discard the new name?"
      aria-label="Option's name"
      on.close={@renaming = none}
    >
      <form id="rename" on.submit={save(option.id, form)}>
        <h2>"Rename option"</h2>
        <label>
          "Name"
          // This follows the saved name until it's edited, so another tab's change is kept.
          <input
            name="name"
            value={state.shown_choices.option(option.id)?.name else option.name}
            autocomplete="off"
            autofocus
          />
        </label>
        <footer>
          <button class="primary">"Save name"</button>
          <button type="button" class="ghost" on.click={@renaming = none}>"Cancel"</button>
        </footer>
      </form>
    </FormDialog>
  }
}
