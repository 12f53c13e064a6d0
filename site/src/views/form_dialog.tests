import test_tabs { css, open_tab }
import ../dialog_edits { DialogEdit, example_after }
import ../steps { click_each, equation, open_name, stored_choices }

with test_tabs

const form_edits = DialogEdit.all.filter(it => it != :new_student)

test "whatever is entered in a form, Escape asks and can keep it" {
  entry = each(form_edits)
  tab = open_tab("/")
  entry.begin(tab)
  tab.press("escape")
  tab.click("Keep editing")
  entry.finish(tab)
  expect stored_choices(tab) == example_after([entry])
  tab.reload()
  expect tab.browser_messages().is_empty()
}

test "each form has its own question, after which it's as it was, or is gone with nothing saved" {
  (button, field, text, question) = each(
    ("Add a course", "Code", "ART 1", "Discard your changes to this course?"),
    ("Edit terms", "Flat rate", "15000", "Discard your changes to the terms?"),
    ("Home currency", "Code", "INR", "Discard your changes to the home currency?"),
    ("Rename option", "Name", "Wait", "Discard the new name?"),
  )
  tab = open_tab("/")
  tab.click(button)
  tab.type(field, text)
  tab.press("escape")
  expect tab.is_visible(question)
  tab.click("Keep editing")
  expect tab.value(field) == text

  tab.press("escape")
  tab.click("Discard")
  expect tab.count(css("dialog")) == 0 and equation(tab) == "$13,030.00 −$1,068.00 $11,962.00"
  expect open_name(tab) == "Option 1" and tab.is_disabled("Undo")
}

test "a course that's kept from Escape and then saved leaves nothing to ask about" {
  tab = open_tab("/")
  tab.click("Add a course")
  tab.type("Code", "ART 1")
  tab.press("escape")
  click_each(tab, ["Keep editing", "Save and add another"])
  tab.press("escape")
  expect tab.count(css("dialog")) == 0
}

test "whatever is entered in a form, a reload asks first" {
  tab = open_tab("/")
  each(form_edits).begin(tab)
  tab.reload()
  expect tab.browser_messages() == ["Leave site?"]
}

test "a form that's untouched goes without a question" {
  button = each(Set.of(form_edits.map(it => it.button)).keys())
  tab = open_tab("/")
  tab.click(button)
  tab.press("escape")
  expect tab.count(css("dialog")) == 0
  tab.click(button)
  tab.reload()
  expect tab.browser_messages().is_empty()
}
