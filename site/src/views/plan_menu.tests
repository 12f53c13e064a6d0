import test_tabs { BrowserTab, css, open_tab }
import ../steps { equation }

with test_tabs

fn choose(tab: BrowserTab, item: Str) {
  tab.click("File")
  tab.click(item)
}

fn open(tab: BrowserTab, contents: [u8]) {
  tab.add_file("plan.json", "application/json", contents)
  choose(tab, "Open a file")
  tab.type(css("#plan-file"), "plan.json")
}

test "a new student has the school's prices, but not the last one's scholarships or waiver" {
  tab = open_tab("/")
  tab.click("Edit terms")
  tab.click("This student has a waiver")
  tab.click("Save terms")
  expect equation(tab) == "$11,650.00 −$1,068.00 $10,582.00"

  choose(tab, "New student")
  tab.click("Replace this plan")
  expect equation(tab) == "$0.00 $0.00 $0.00" and tab.value("Student's name") == ""
  tab.click("Add a course")
  tab.type("Code", "ART")
  tab.type("Credits", "12")
  tab.click("Save course")
  expect equation(tab) == "$16,205.00 $0.00 $16,205.00"

  // With no other change to go by, a drop starts on today's date.
  tab.click("Drop ART")
  expect tab.value("Date of Drop ART") == "2027-03-01"
}

test "a plan that's saved to a file can be opened again" {
  tab = open_tab("/")
  tab.click("Drop ENGL 105")
  choose(tab, "Save to a file")
  file = tab.downloads()[0]
  expect file.name == "Ananya Rao.json"
  choose(tab, "Load the example")
  tab.click("Replace this plan")

  open(tab, file.body)
  tab.click("Cancel")
  expect tab.texts(css(".load")) == ["15 → 11 credits"]
  open(tab, file.body)
  tab.click("Replace this plan")
  expect tab.texts(css(".load")) == ["15 → 8 credits"]
}

test "a file or a saved plan that can't be read is reported" {
  tab = open_tab("/")
  open(tab, "[1, 2]")
  expect tab.has_text(css(".toasts"), "That file isn't a plan that this page can read.")
  tab.store(:local, "plan", "[1, 2]")
  tab.reload()
  expect tab.is_visible("The saved plan couldn't be read, so this is the example.")
}

test "a file that has a course twice is refused, however it's capitalized" {
  tab = open_tab("/")
  open(tab, json.encode(example_plan()).replace("MATH 221", "cs 201"))
  expect tab.count(css("dialog")) == 0
  expect tab.has_text(css(".toasts"), "That file isn't a plan that this page can read.")
}
