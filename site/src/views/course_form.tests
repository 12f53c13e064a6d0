import test_tabs { BrowserTab, css, open_tab }
import ../example { spring }
import ../rules/samples { four_options }
import ../steps {
  click_each, dropping_on, equation, fill, open_choices, open_option, open_plan, rename,
  stored_choices, stored_plan, warnings,
}

with test_tabs

const switch = "Added after the original registration"

fn begin_adding_art(tab: BrowserTab) {
  tab.click("Add a course")
  tab.click(switch)
  tab.type("Code", "ART")
}

fn options_with(tab: BrowserTab, code: Str) -> List<Text> {
  choices = stored_choices(tab) else panic("it's saved")
  choices.options.filter(it => it.courses.any(course => course.code == code)).map(it => it.name)
}

test "a replacement that's added later leaves a gap to warn about" {
  tab = open_tab("/")
  tab.click("Add a course")
  tab.click(switch)
  expect tab.value("Added on") == "2027-02-03"
  fill(tab, [
    ("Code", "ART 1"), ("Credits", "1.5"), ("Course fee", "20"), ("Added on", "2027-02-06"),
  ])
  tab.click("Save course")

  // The add costs 1,710 + 20 + 75, and brings back 750 of scholarships.
  expect equation(tab) == "$13,030.00 −$13.00 $13,017.00"
  expect warnings(tab)[0] == "Total credits: 11 from Feb 3 through Feb 5. The minimum is 12."
}

test "several courses can be entered one after another" {
  tab = open_tab("/")
  tab.click("Add a course")
  fill(tab, [("Code", "ART 1"), ("Credits", "2"), ("Course fee", "10")])
  tab.click("Save and add another")
  expect tab.value("Code") == "" and tab.is_focused("Code")
  tab.type("Code", "ART 2")
  tab.press("enter")
  expect tab.texts(css(".load")) == ["20 → 16 credits"]
  expect equation(tab) == "$14,640.00 −$1,068.00 $13,572.00"
}

test "a course with a mistake in it is refused, and cancelling changes nothing" {
  tab = open_tab("/")
  tab.click("Edit CHEM 110")
  tab.click(switch)
  for (label, wrong, right, message) in [
    ("Code", " cs 201 ", "CHEM 110", "That course is already in the basket."),
    ("Credits", "-1", "4", "Enter from 0 to 999 credits."),
    ("Course fee", "-5", "0", "Enter an amount from 0 to 10,000,000."),
    ("Added on", "2027-02-04", "2027-02-03", "A course can't be added after it's dropped."),
    ("Added on", "2026-02-01", "2027-02-03", "Choose a date from Jan 14, 2027 to May 7, 2027."),
  ] {
    tab.type(label, wrong)
    tab.click("Save course")
    expect tab.texts(css(".field-error")) == [message]
    tab.type(label, right)
  }

  tab.click("Cancel")
  expect equation(tab) == "$13,030.00 −$1,068.00 $11,962.00"
}

test "editing a course keeps its drop, and removing it takes it off the original bill" {
  tab = open_tab("/")
  tab.click("Edit CHEM 110")
  fill(tab, [("Code", "CHEM 111"), ("Course fee", "")])
  tab.click("Save course")
  expect equation(tab) == "$12,850.00 −$960.00 $11,890.00"
  tab.click("Edit CHEM 111")
  tab.click("Remove from basket")
  expect equation(tab) == "$10,750.00 $0.00 $10,750.00"
  expect warnings(tab)[0] == "Total credits: 11 from registration on. The minimum is 12."
}

test "a late add can be made part of the original registration" {
  art = Course { code: "ART", credits: 1, added: spring(2, 4) }
  tab = open_plan(dropping_on(spring(2, 3), also: [art]))
  expect warnings(tab)[0] == "Total credits: 11 on Feb 3. The minimum is 12."
  tab.click("Edit ART")
  tab.click(switch)
  tab.click("Save course")
  expect equation(tab) == "$13,030.00 −$108.00 $12,922.00" and warnings(tab).is_empty()
}

test "a registered course joins every option, and an added one just the open one" {
  tab = open_choices(four_options())
  open_option(tab, "Leave")
  tab.click("Add a course")
  tab.type("Code", "ART")
  tab.click("Save and add another")
  tab.click(switch)
  tab.type("Code", "BIO 120")
  tab.click("Save course")
  expect options_with(tab, "ART") == ["Drop", "Swap", "Online", "Leave"]
  expect options_with(tab, "BIO 120") == ["Swap", "Online", "Leave"]

  tab.click("Edit BIO 120")
  tab.click("Remove from basket")
  expect options_with(tab, "BIO 120") == ["Swap", "Online"]
}

test "late adds can be entered one after another" {
  tab = open_tab("/")
  tab.click("Add a course")
  tab.click(switch)
  fill(tab, [("Code", "ART 1"), ("Added on", "2027-02-06")])
  tab.click("Save and add another")
  expect tab.is_checked(switch)
  tab.type("Code", "ART 2")
  tab.click("Save course")
  expect tab.texts(css(".course .badge")) == ["Drop Feb 3", "Add Feb 6", "Add Feb 6"]
}

test "the course after a free add isn't charged for being late" {
  tab = open_tab("/")
  tab.click("Add a course")
  tab.click(switch)
  fill(tab, [("Code", "BIO 120"), ("Credits", "2"), ("Added on", "2027-01-20")])
  tab.click("Save and add another")
  expect tab.value("Added on") == "2027-01-20"
  fill(tab, [("Code", "BIO 121"), ("Credits", "1")])
  tab.click("Save course")
  expect tab.texts(css(".course .badge")) == ["Drop Feb 3", "Add Jan 20", "Add Jan 20"]
  expect equation(tab) == "$13,030.00 −$108.00 $12,922.00"
}

type Dating = registered | as_offered | early | late

test "in any run of courses, an add whose date isn't typed gets the last add's" {
  tab = open_tab("/")
  tab.click("Add a course")
  var offered = spring(2, 3)
  for at, dating in [each(Dating.early, Dating.late), each(Dating.all), Dating.as_offered] {
    tab.type("Code", "ART {at}")
    if tab.is_checked(switch) == (dating == :registered) { tab.click(switch) }
    if dating is :early | :late {
      offered = if dating == :early { spring(1, 20) } else { spring(4, 1) }
      tab.type("Added on", "{offered}")
    }

    tab.click("Save and add another")
    added = stored_plan(tab)?.course("ART {at}")?.added
    expect added == if dating == :registered { none } else { offered }
  }

  // The date that's offered isn't an entry that would be lost.
  tab.press("escape")
  expect tab.count(css("dialog")) == 0
}

test "a code that any option adds can't be registered, and the message names that option" {
  tab = open_choices(four_options())
  open_option(tab, each("Leave", "Swap"))
  tab.click(each("Add a course", "Edit CS 201"))
  tab.type("Code", "bio 120")
  tab.click("Save course")
  expect tab.texts(css(".field-error"))
    == ["“Swap” adds that course, so it can't also be registered."]
  expect stored_choices(tab) == four_options()
}

test "with several options, a course can't be switched between registered and added" {
  tab = open_choices(four_options())
  open_option(tab, "Swap")
  tab.click(each("Edit CS 201", "Edit BIO 120"))
  tab.click(switch)
  tab.click("Save course")
  expect tab.has_text(
    css("dialog"),
    "Every option shares the registration, so with several options a course can't be switched "
      + "between registered and added.",
  )
  expect stored_choices(tab) == four_options()
}

test "a form saves to its own option, though another tab has renamed it and deleted one before it" {
  (first, second) = (open_choices(four_options()), open_tab("/"))
  open_option(first, "Online")
  begin_adding_art(first)
  second.click("Delete option")
  open_option(second, "Online")
  rename(second, "Remote")
  open_option(second, "Leave")
  rename(second, "Online")
  first.click("Save course")
  expect options_with(second, "ART") == ["Remote"]
}

type Loss = deleted | made_again | new_student

test "a form is refused if its option is gone, whatever has taken its place" {
  (first, second) = (open_choices(four_options()), open_tab("/"))
  loss = each(Loss.all)
  name = if loss == :new_student { "Drop" } else { "Online" }
  open_option(first, name)
  begin_adding_art(first)
  open_option(second, name)
  if loss == :new_student {
    click_each(second, ["File", "New student", "Replace this plan"])
  } else {
    second.click("Delete option")
  }

  if loss == :made_again {
    second.click("New option")
    rename(second, name)
  }

  first.click("Save course")
  expect first.has_text(css("dialog"), "This option has been deleted or replaced in another tab.")
  expect options_with(second, "ART").is_empty() and first.value("Code") == "ART"
}

test "a course isn't removed from another option when its own is gone" {
  (first, second) = (open_choices(four_options()), open_tab("/"))
  open_option(first, "Swap")
  open_option(first, "Online")
  first.click("Edit BIO 120")
  open_option(second, "Online")
  second.click("Delete option")
  first.click("Remove from basket")
  expect first.has_text(css(".toasts"), "This option has been deleted or replaced in another tab.")
  expect options_with(second, "BIO 120") == ["Swap"]
}
