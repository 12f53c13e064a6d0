import json
import test_tabs { css, open_tab }
import ../rules/samples { four_options }
import ../steps {
  equation, open_choices, open_name, open_option, option_tabs, rename, stored_choices, x_of,
}

with test_tabs

test "a new option has no changes, a copy has the open one's, and each opens and goes last" {
  tab = open_tab("/")
  expect option_tabs(tab) == ["Option 1 $11,962.00 Has a warning"]
  expect tab.is_disabled("Delete option")
  tab.click("New option")
  expect open_name(tab) == "Option 2" and equation(tab) == "$13,030.00 $0.00 $13,030.00"
  open_option(tab, "Option 1")
  rename(tab, " Drop ")
  tab.click("Copy option")
  expect open_name(tab) == "Option 1"
  tab.click("Drop ENGL 105")
  tab.click("Copy option")
  expect tab.is_disabled("New option") and tab.is_disabled("Copy option")

  due: List<Text> = [
    "Drop $11,962.00 Has a warning",
    "Option 2 $13,030.00 No warning",
    "Option 1 $10,786.00 Has a warning",
    "Option 3 $10,786.00 Has a warning",
  ]
  expect option_tabs(tab) == due and option_tabs(open_tab("/")) == due
  tab.reload()
  expect option_tabs(tab) == due
}

test "a name that can't be used is refused, with the reason" {
  tab = open_choices(four_options())
  open_option(tab, "Leave")
  tab.click("Rename option")
  expect tab.value("Name") == "Leave"
  for (name, message) in [
    (" swap ", "Another option has that name."),
    ("no changes", "“No changes” is what the comparison calls the registration alone."),
    ("", "Enter a name of 1 to 30 characters."),
    ("  ", "Enter a name of 1 to 30 characters."),
    ("Leave now, and return next fall", "Enter a name of 1 to 30 characters."),
  ] {
    tab.type("Name", name)
    tab.click("Save name")
    expect tab.texts(css(".field-error")) == [message]
  }

  expect stored_choices(tab) == four_options()
  tab.type("Name", "Leave now and return next fall")
  tab.press("enter")
  expect open_name(tab) == "Leave now and return next fall"
}

test "making, renaming and deleting are steps to undo, but opening isn't" {
  tab = open_choices(four_options())
  open_option(tab, "Swap")
  open_option(tab, "Online")
  expect tab.is_disabled("Undo")
  tab.click("Delete option")
  expect open_name(tab) == "Swap"
  tab.click("Copy option")
  rename(tab, "Later")
  open_option(tab, "Leave")

  for (button, opens) in [
    ("Undo", "Option 1"), ("Undo", "Leave"), ("Undo", "Online"), ("Redo", "Leave"),
    ("Redo", "Option 1"), ("Undo", "Leave"), ("Undo", "Online"),
  ] {
    tab.click(button)
    expect open_name(tab) == opens
  }

  expect stored_choices(tab) == four_options() and tab.is_disabled("Undo")
}

test "undoing an edit to what's shared leaves the same option open" {
  tab = open_choices(four_options())
  tab.type("Student's name", "Wei Chen")
  tab.click("Edit CS 201")
  tab.click("Remove from basket")
  open_option(tab, "Online")
  tab.click("Undo")
  tab.click("Undo")
  expect open_name(tab) == "Online" and stored_choices(tab) == four_options()
}

test "each tab has its own open option, and opening one leaves the other's Undo alone" {
  (first, second) = (open_choices(four_options()), open_tab("/"))
  first.click("Keep CHEM 110")
  open_option(second, "Leave")
  expect open_name(first) == "Drop" and first.is_enabled("Undo")
  expect option_tabs(second)[0] == "Drop $13,030.00 No warning"
}

test "after another tab's edit, deleting the open option opens the first" {
  (first, second) = (open_choices(four_options()), open_tab("/"))
  open_option(first, "Online")
  open_option(first, "Swap")
  second.type("Student's name", "Wei Chen")
  first.click("Delete option")
  expect open_name(first) == "Drop"
}

test "the open option's bill and warning follow the slider, which holds still" {
  tab = open_choices(four_options())
  tab.resize(each(360, 1280), 1600)
  open_option(tab, "Swap")
  before = option_tabs(tab)
  bar = tab.bounding_box(css(".option-bar"))
  expect before[1] == "Swap $12,997.00 No warning"

  // This moves the drop to January 20.
  tab.point_at(css(".chart"), x_of(tab, 6.5), 50.0)
  tab.pointer_down()
  expect option_tabs(tab) == [before[0], "Swap $12,925.00 Has a warning", before[2], before[3]]
  expect tab.bounding_box(css(".option-bar")).height == bar.height
}

test "a drag in an option that another tab deletes moves nothing in the rest" {
  tab = open_choices(four_options())
  open_option(tab, "Online")
  tab.point_at(css(".chart"), 5.0, 50.0)
  tab.pointer_down()
  var rest = four_options()
  rest.delete(3)
  tab.store(:local, "plan", json.encode(rest))
  tab.point_at(css(".chart"), 20.0, 50.0)
  tab.pointer_up()
  expect stored_choices(tab) == rest and equation(tab) == "$13,030.00 −$1,068.00 $11,962.00"

  // Nor does it count if the option comes back.
  tab.store(:local, "plan", json.encode(four_options()))
  expect open_name(tab) == "Drop"
  open_option(tab, "Online")
  expect stored_choices(tab) == four_options()
}

test "a date that's being typed is saved to its own option when another is opened or made" {
  tab = open_choices(four_options())
  tab.click("Delete option")
  tab.type("Date of Drop CHEM 110", "2027-01-20")
  if each(true, false) { open_option(tab, "Online") } else { tab.click("New option") }
  tab.reload()
  expect option_tabs(tab)[..2]
    == ["Swap $12,925.00 Has a warning", "Online $12,997.00 Has a warning"]
}

test "a new name is refused if another tab has taken it, or deleted the option" {
  (first, second) = (open_choices(four_options()), open_tab("/"))
  first.click("Rename option")
  first.type("Name", "Wait")
  open_option(second, "Leave")
  rename(second, "wait")
  first.click("Save name")
  expect first.texts(css(".field-error")) == ["Another option has that name."]

  open_option(second, "Drop")
  second.click("Delete option")
  first.type("Name", "Stay")
  first.click("Save name")
  expect first.texts(css(".field-error"))
    == ["This option has been deleted or replaced in another tab."]
}
