// The dialog in which the adviser enters the family's currency, or takes it away.
import calls
import editing { Draft }
import form_state
import unicode
import ../rate_text
import ../rules/home { Home, read_code }
import ../rules/terms { Currency }
import ../state
import ./form_dialog { FormDialog }

// `school` has no field. It's here so that the form notices when another tab changes it.
data Entry { code: Text, rate: Text, school: Currency }

var is_open = false

pub fn open() { @is_open = true }

fn as_saved() -> Entry {
  Entry {
    code: state.home?.code else "",
    rate: state.home.map(it => rate_text.as_typed(it.rate)) else "",
    school: state.terms.currency,
  }
}

fn Entry.home(self) -> Home? {
  if unicode.trim(@code).is_empty() and unicode.trim(@rate).is_empty() { return none }
  code = read_code(@code) else fail calls.invalid(
    "Enter a code of three letters from A to Z, such as INR.",
    field: "code",
  )
  rate = rate_text.parse(@rate) else fail calls.invalid(
    "Enter a rate from {rate_text.written(0.0001)} to {rate_text.written(100_000)}, with up to four decimals.",
    field: "rate",
  )

  Home { code, rate }
}

// Taking an Edit makes the form stop and say so, before a rate is saved with another tab's
// currency.
fn save(entry: calls.Edit<Entry>) {
  entered = form_state.typed(entry).home()
  state.set_home(entered) catch :schools_own {
    fail calls.invalid(
      "The school bills in {state.terms.currency.code}, so enter another currency.",
      field: "code",
    )
  }

  @is_open = false
}

pub view HomeDialog() {
  if @is_open {
    <FormDialog
      form_id="home"
      question="Discard your changes to the home currency?"
      aria-label="The family's currency"
      on.close={@is_open = false}
    >
      <HomeForm/>
    </FormDialog>
  }
}

view HomeForm() {
  var draft = Draft.of(as_saved())

  <form edits={edit @draft} id="home" key="home" on.submit={save(form)}>
    <h2>"Home currency"</h2>
    <p class="muted">
      "The rate is what 1 {state.terms.currency.code} costs at home. Leave both blank to remove it."
    </p>
    <label>
      "Code"
      <input value={edit @draft.code} autocapitalize="characters" autocomplete="off" autofocus/>
    </label>
    <label>"Rate" <input inputmode="decimal" value={edit @draft.rate} autocomplete="off"/></label>
    <footer>
      <button class="primary">"Save currency"</button>
      <button type="button" class="ghost" on.click={@is_open = false}>"Cancel"</button>
    </footer>
  </form>
}
