import test_tabs { css, open_tab }
import ../rules/home { Home }
import ../rules/samples { four_options }
import ../steps {
  click_each, equation, open_choices, open_file, open_name, open_option, option_tabs,
  stored_choices, stored_plan,
}

with test_tabs

test "a new student has the school's prices, but not the last one's scholarships or waiver" {
  tab = open_tab("/")
  tab.click("Edit terms")
  tab.click("This student has a waiver")
  tab.click("Save terms")
  expect equation(tab) == "$11,650.00 −$1,068.00 $10,582.00"

  click_each(tab, ["File", "New student", "Replace this plan"])
  expect equation(tab) == "$0.00 $0.00 $0.00" and tab.value("Student's name") == ""
  tab.click("Add a course")
  tab.type("Code", "ART")
  tab.type("Credits", "12")
  tab.click("Save course")
  expect equation(tab) == "$16,205.00 $0.00 $16,205.00"

  // With no other change to go by, a drop starts on today's date.
  tab.click("Drop ART")
  expect tab.value("Date of Drop ART") == "2027-03-01"
}

test "a plan that's saved to a file can be opened again" {
  tab = open_tab("/")
  tab.click("Drop ENGL 105")
  click_each(tab, ["File", "Save to a file"])
  file = tab.downloads()[0]
  expect file.name == "Ananya Rao.json"
  click_each(tab, ["File", "Load the example", "Replace this plan"])

  open_file(tab, file.body)
  tab.click("Cancel")
  expect tab.texts(css(".load")) == ["15 → 11 credits"]
  open_file(tab, file.body)
  tab.click("Replace this plan")
  expect tab.texts(css(".load")) == ["15 → 8 credits"]
}

test "a file or a saved plan that can't be read is reported" {
  tab = open_tab("/")
  open_file(tab, "[1, 2]")
  expect tab.has_text(css(".toasts"), "That file isn't a plan that this page can read.")
  tab.store(:local, "plan", "[1, 2]")
  tab.reload()
  expect tab.is_visible("The saved plan couldn't be read, so this is the example.")
}

test "a file that has a course twice is refused, however it's capitalized" {
  tab = open_tab("/")
  open_file(
    tab,
    each(
      json.encode(example_plan()).replace("MATH 221", "cs 201"),
      json.encode(four_options()).replace("BIO 120", "cs 201"),
    ),
  )
  expect tab.count(css("dialog")) == 0
  expect tab.has_text(css(".toasts"), "That file isn't a plan that this page can read.")
}

test "a file has every option, and the example and a new student have just Option 1" {
  tab = open_choices(four_options())
  open_option(tab, "Swap")
  before = option_tabs(tab)
  click_each(tab, ["File", "Save to a file"])
  (item, bill) = each(("New student", "$0.00"), ("Load the example", "$11,962.00"))
  click_each(tab, ["File", item, "Replace this plan"])
  expect option_tabs(tab) == ["Option 1 {bill} Has a warning"]
  tab.click("Undo")
  expect option_tabs(tab) == before
  tab.click("Redo")

  open_file(tab, tab.downloads()[0].body)
  tab.click("Replace this plan")
  expect stored_choices(tab)?.with_ids_from(1) == four_options() and open_name(tab) == "Drop"
}

// The page wrote this for the example, before a plan had options.
const older_file = `{"student":"Ananya Rao","terms":{"school":"Lakeside University (an example)",`
  + `"term":"Spring 2027","currency":"usd","calendar":{"first_day":"2027-01-18",`
  + `"last_day":"2027-05-07"},"tuition":{"flat_rate":14400.00,"flat_from":12.0,"flat_to":18.0,`
  + `"per_credit_below":1050.00,"per_credit_above":800.00},"refunds":[`
  + `{"id":1,"through":"2027-01-24","percent":100},{"id":2,"through":"2027-01-31","percent":80},`
  + `{"id":3,"through":"2027-02-07","percent":60},{"id":4,"through":"2027-02-14","percent":40}],`
  + `"refunds_course_fees":true,"term_fees":425.00,"late_add":{"free_through":"2027-01-31",`
  + `"fee":75.00},"insurance":{"premium":1380.00,"min_credits":6.0,"refund_through":"2027-01-31",`
  + `"is_waived":false},"scholarships":[{"id":1,"name":"Global Merit Award","amount":3000.00,`
  + `"min_credits":12.0,"when_short":"prorated"},{"id":2,"name":"Dean's Grant","amount":500.00,`
  + `"min_credits":12.0,"when_short":"lost"}],"census":"2027-02-28",`
  + `"minimums":{"total":12.0,"in_person":9.0}},"courses":[`
  + `{"code":"CS 201","title":"Data Structures","credits":4.0,"mode":"in_person","fee":85.00},`
  + `{"code":"CHEM 110","title":"General Chemistry","credits":4.0,"mode":"in_person","fee":180.00,`
  + `"dropped":"2027-02-03"},`
  + `{"code":"MATH 221","title":"Linear Algebra","credits":3.0,"mode":"in_person","fee":0.00},`
  + `{"code":"ENGL 105","title":"Academic Writing","credits":3.0,"mode":"online","fee":60.00},`
  + `{"code":"UNIV 101","title":"Campus Seminar","credits":1.0,"mode":"in_person","fee":0.00}]}`

test "a file or a plan that was saved before there were options opens as Option 1" {
  tab = open_tab("/")
  tab.click("Keep CHEM 110")
  if each(true, false) {
    open_file(tab, older_file)
    tab.click("Replace this plan")
  } else {
    tab.store(:local, "plan", older_file)
    tab.reload()
  }

  expect equation(tab) == "$13,030.00 −$1,068.00 $11,962.00"
  expect stored_plan(tab) == example_plan()
  expect stored_choices(tab)?.options[0].name == "Option 1"
}

// The page wrote this for the example and a new option, before there was a home currency.
fn older_options() -> Text {
  (start, some(rest)) = older_file.cut_text(`"courses":`) else panic("it has courses")
  courses = rest[..rest.size - 1]
  start.replace(`{"student"`, `{"stet_version":2,"student"`)
    + `"options":[{"id":1,"name":"Option 1","courses":`
    + courses
    + `},{"id":2,"name":"Option 2","courses":`
    + courses.replace(`,"dropped":"2027-02-03"`, "")
    + `}]}`
}

test "options that were saved before there was a home currency all open, and have none" {
  var theirs = four_options()
  theirs.set_home(Home { code: "INR", rate: 83.1 })
  tab = open_choices(theirs)
  if each(true, false) {
    open_file(tab, older_options())
    tab.click("Replace this plan")
  } else {
    tab.store(:local, "plan", older_options())
    tab.reload()
  }

  expect option_tabs(tab) == ["Option 1 $11,962.00 Has a warning", "Option 2 $13,030.00 No warning"]
  expect stored_choices(tab) is some(choices) and choices.home is none
}
