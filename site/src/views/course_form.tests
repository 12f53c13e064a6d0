import test_tabs { BrowserTab, css, open_tab }
import ../example { spring }
import ../rules/samples { four_options }
import ../steps { click_each, open_choices, open_option, rename, saved_choices, saved_plan }

with test_tabs

const switch = "Added after the original registration"

fn begin_adding_art(tab: BrowserTab) {
  tab.click("Add a course")
  tab.click(switch)
  tab.type("Code", "ART")
}

fn options_with(tab: BrowserTab, code: Str) -> List<Text> {
  choices = saved_choices(tab) else panic("it's saved")
  choices.options.filter(it => it.courses.any(course => course.code == code)).map(it => it.name)
}

test "a registered course joins every option, and an added one just the open one" {
  tab = open_choices(four_options())
  open_option(tab, "Leave")
  tab.click("Add a course")
  tab.type("Code", "ART")
  tab.click("Save and add another")
  tab.click(switch)
  tab.type("Code", "BIO 120")
  tab.click("Save course")
  expect options_with(tab, "ART") == ["Drop", "Swap", "Online", "Leave"]
  expect options_with(tab, "BIO 120") == ["Swap", "Online", "Leave"]

  tab.click("Edit BIO 120")
  tab.click("Remove from basket")
  expect options_with(tab, "BIO 120") == ["Swap", "Online"]
}

type Dating = registered | as_offered | early | late

test "in any run of courses, an add whose date isn't typed gets the last add's" {
  tab = open_tab("/")
  tab.click("Add a course")
  var offered = spring(2, 3)
  for at, dating in [each(Dating.early, Dating.late), each(Dating.all), Dating.as_offered] {
    tab.type("Code", "ART {at}")
    if tab.is_checked(switch) == (dating == :registered) { tab.click(switch) }
    if dating is :early | :late {
      offered = if dating == :early { spring(1, 20) } else { spring(4, 1) }
      tab.type("Added on", "{offered}")
    }

    tab.click("Save and add another")
    added = saved_plan(tab)?.course("ART {at}")?.added
    expect added == if dating == :registered { none } else { offered }
  }

  // The date that's offered isn't an entry that would be lost.
  tab.press("escape")
  expect tab.count(css("dialog")) == 0
}

test "a code that any option adds can't be registered, and the message names that option" {
  tab = open_choices(four_options())
  open_option(tab, each("Leave", "Swap"))
  tab.click(each("Add a course", "Edit CS 201"))
  tab.type("Code", "bio 120")
  tab.click("Save course")
  expect tab.texts(css(".field-error"))
    == ["“Swap” adds that course, so it can't also be registered."]
  expect saved_choices(tab) == four_options()
}

test "with several options, a course can't be switched between registered and added" {
  tab = open_choices(four_options())
  open_option(tab, "Swap")
  tab.click(each("Edit CS 201", "Edit BIO 120"))
  tab.click(switch)
  tab.click("Save course")
  expect tab.has_text(
    css("dialog"),
    "Every option shares the registration, so with several options a course can't be switched "
      + "between registered and added.",
  )
  expect saved_choices(tab) == four_options()
}

test "a form saves to its own option, though another tab has renamed it and deleted one before it" {
  (first, second) = (open_choices(four_options()), open_tab("/"))
  open_option(first, "Online")
  begin_adding_art(first)
  second.click("Delete option")
  open_option(second, "Online")
  rename(second, "Remote")
  open_option(second, "Leave")
  rename(second, "Online")
  first.click("Save course")
  expect options_with(second, "ART") == ["Remote"]
}

type Loss = deleted | made_again | new_student

test "a form is refused if its option is gone, whatever has taken its place" {
  (first, second) = (open_choices(four_options()), open_tab("/"))
  loss = each(Loss.all)
  name = if loss == :new_student { "Drop" } else { "Online" }
  open_option(first, name)
  begin_adding_art(first)
  open_option(second, name)
  if loss == :new_student {
    click_each(second, ["File", "New student", "Replace this plan"])
  } else {
    second.click("Delete option")
  }

  if loss == :made_again {
    second.click("New option")
    rename(second, name)
  }

  first.click("Save course")
  expect first.has_text(css("dialog"), "This option has been deleted or replaced in another tab.")
  expect options_with(second, "ART").is_empty() and first.value("Code") == "ART"
}

test "a course isn't removed from another option when its own is gone" {
  (first, second) = (open_choices(four_options()), open_tab("/"))
  open_option(first, "Swap")
  open_option(first, "Online")
  first.click("Edit BIO 120")
  open_option(second, "Online")
  second.click("Delete option")
  first.click("Remove from basket")
  expect first.has_text(css(".toasts"), "This option has been deleted or replaced in another tab.")
  expect options_with(second, "BIO 120") == ["Swap"]
}
