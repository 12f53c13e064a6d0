// A dialog round a form, which asks before Escape or a reload throws away what has been entered.
import form_state
import router
import widgets/dialog

pub view FormDialog(form_id: Str, question: Str, on.close, children: view(), ...dialog) {
  task ask_before_leaving {
    run while form_state.is_dirty(form_id)

    await router.ask_before_leaving(question)
  }

  action ask_to_close() {
    skip if running

    if form_state.is_dirty(form_id) {
      is_sure = await dialog.confirm(
        question,
        accept: "Discard",
        decline: "Keep editing",
        is_destructive: true,
      )
      if not is_sure { return }
    }

    await on.close()
  }

  <dialog.AlertDialog role="dialog" on.close={ask_to_close()} ...>children()</dialog.AlertDialog>
}
