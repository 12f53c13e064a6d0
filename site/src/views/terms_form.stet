// The dialog in which the adviser enters the school's terms. Nothing changes until it's saved.
import calls
import editing { Draft }
import form_state
import icons { Icon }
import ../rules/terms { Currency, Terms, WhenShort }
import ../state
import ./form_dialog { FormDialog }
import ./move_dates { MoveDates, OtherDateInput }

var is_open = false

pub fn open() {
  move_dates.forget_origins()
  @is_open = true
}

// Taking an Edit makes the form stop and say so, if another tab has changed the terms meanwhile.
fn save(terms: calls.Edit<Terms>) {
  state.set_terms(form_state.typed(terms))
  @is_open = false
}

pub view TermsDialog() {
  if @is_open {
    <FormDialog
      form_id="terms"
      question="Discard your changes to the terms?"
      class="terms-dialog"
      aria-label="The school's terms"
      on.close={@is_open = false}
    >
      <TermsForm/>
    </FormDialog>
  }
}

view TermsForm() {
  var draft = Draft.of(state.terms)

  <form edits={edit @draft} id="terms" key="terms" on.submit={save(form)}>
    <h2>"The school's terms"</h2>
    <TermFields draft={edit @draft}/>
    <TuitionFields draft={edit @draft}/>
    <RefundFields draft={edit @draft}/>
    <FeeFields draft={edit @draft}/>
    <ScholarshipFields draft={edit @draft}/>
    <footer>
      <button class="primary">"Save terms"</button>
      <button type="button" class="ghost" on.click={@is_open = false}>"Cancel"</button>
    </footer>
  </form>
}

view TermFields(edit draft: Draft<Terms>) {
  <fieldset>
    <legend>"The term"</legend>
    <div class="fields">
      <label class="double">"School" <input value={edit @draft.school}/></label>
      <label>"Term" <input value={edit @draft.term}/></label>
      <label>
        "First day of classes" <input type="date" value={edit @draft.calendar.first_day}/>
      </label>
      <label>
        "Last day of classes"
        <OtherDateInput field={:last_day} value={edit @draft.calendar.last_day}/>
      </label>
      <label>
        "Currency"
        <select value={edit @draft.currency}>
          for currency in Currency.all { <option value={currency.name}>{currency.code}</option> }
        </select>
      </label>
    </div>
    <MoveDates draft={edit @draft}/>
  </fieldset>
  <fieldset>
    <legend>"Credit minimums"</legend>
    <div class="fields">
      <label>"Total credits" <input inputmode="decimal" value={edit @draft.minimums.total}/></label>
      <label>
        "In-person credits" <input inputmode="decimal" value={edit @draft.minimums.in_person}/>
      </label>
    </div>
  </fieldset>
}

view TuitionFields(edit draft: Draft<Terms>) {
  <fieldset>
    <legend>"Tuition"</legend>
    <div class="fields">
      <label>"Flat rate" <input inputmode="decimal" value={edit @draft.tuition.flat_rate}/></label>
      <label>
        "From credits" <input inputmode="decimal" value={edit @draft.tuition.flat_from}/>
      </label>
      <label>
        "Up to credits" <input inputmode="decimal" value={edit @draft.tuition.flat_to}/>
      </label>
      <label>
        "Per credit, below that"
        <input inputmode="decimal" value={edit @draft.tuition.per_credit_below}/>
      </label>
      <label>
        "Per extra credit" <input inputmode="decimal" value={edit @draft.tuition.per_credit_above}/>
      </label>
    </div>
    <small>"A load below the range is never charged more than the flat rate."</small>
  </fieldset>
}

view RefundFields(edit draft: Draft<Terms>) {
  <fieldset>
    <legend>"Refunds"</legend>
    for i, step in @draft.refunds {
      <div class="fields refund-step">
        <label>
          "Through"
          <OtherDateInput field={:refund(step.id.value())} value={edit @draft.refunds[i].through}/>
        </label>
        <label>
          "Percent refunded" <input inputmode="numeric" value={edit @draft.refunds[i].percent}/>
        </label>
        <RemoveButton label="Remove refund step {i + 1}" on.remove={_ = @draft.refunds.remove(i)}/>
      </div>
    }
    <button type="button" class="small" on.click={@draft.refunds.add().id.set(state.new_id())}>
      "Add a refund step"
    </button>
    <label>
      <input type="checkbox" checked={edit @draft.refunds_course_fees}/>
      "Course fees are refunded at the same rate"
    </label>
  </fieldset>
}

view FeeFields(edit draft: Draft<Terms>) {
  <fieldset>
    <legend>"Fees"</legend>
    <div class="fields">
      <label>"Term fees" <input inputmode="decimal" value={edit @draft.term_fees}/></label>
      <label>"Late-add fee" <input inputmode="decimal" value={edit @draft.late_add.fee}/></label>
      <label>
        "Adds are free through"
        <OtherDateInput field={:free_adds} value={edit @draft.late_add.free_through}/>
      </label>
    </div>
  </fieldset>
  <fieldset>
    <legend>"Health insurance"</legend>
    <div class="fields">
      <label>"Premium" <input inputmode="decimal" value={edit @draft.insurance.premium}/></label>
      <label>
        "Charged from credits"
        <input inputmode="decimal" value={edit @draft.insurance.min_credits}/>
      </label>
      <label>
        "Refundable through"
        <OtherDateInput field={:insurance} value={edit @draft.insurance.refund_through}/>
      </label>
    </div>
    <label>
      <input type="checkbox" checked={edit @draft.insurance.is_waived}/>"This student has a waiver"
    </label>
  </fieldset>
}

view ScholarshipFields(edit draft: Draft<Terms>) {
  <fieldset>
    <legend>"Scholarships"</legend>
    for i, _ in @draft.scholarships {
      <div class="fields scholarship">
        <label class="double">"Name" <input value={edit @draft.scholarships[i].name}/></label>
        <RemoveButton
          label="Remove scholarship {i + 1}"
          on.remove={_ = @draft.scholarships.remove(i)}
        />
        <label>
          "Amount" <input inputmode="decimal" value={edit @draft.scholarships[i].amount}/>
        </label>
        <label>
          "Credits needed"
          <input inputmode="decimal" value={edit @draft.scholarships[i].min_credits}/>
        </label>
        <label>
          "Below that, it's"
          <select value={edit @draft.scholarships[i].when_short}>
            for outcome in WhenShort.all { <option value={outcome.name}>{outcome.label}</option> }
          </select>
        </label>
      </div>
    }
    <button type="button" class="small" on.click={@draft.scholarships.add().id.set(state.new_id())}>
      "Add a scholarship"
    </button>
    <div class="fields">
      <label>
        "Census date"
        <OtherDateInput field={:census} value={edit @draft.census}/>
      </label>
    </div>
    <small>
      "Changes after the census leave scholarships as they are. Leave it blank if they can change all term."
    </small>
  </fieldset>
}

view RemoveButton(label: Str, on.remove) {
  <button type="button" class="ghost remove" aria-label={label} on.click={on.remove()}>
    <Icon name={icons.trash_2}/>"Remove"
  </button>
}
