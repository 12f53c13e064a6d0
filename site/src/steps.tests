// Steps and readings that the page tests share.
import json
import test_tabs { BrowserTab, css, open_blank_tab, open_tab }
import time { Date }
import ./example { example_plan }
import ./rules/courses { Course }
import ./rules/options { Choices }
import ./rules/plan { Change, Plan }

pub fn equation(tab: BrowserTab) -> Text { tab.texts(css(".masthead .equation dd")).join(" ") }

pub fn warnings(tab: BrowserTab) -> List<Text> { tab.texts(css(".standing li")) }

pub fn click_each(tab: BrowserTab, targets: [Str]) {
  for target in targets { tab.click(target) }
}

pub fn fill(tab: BrowserTab, entries: [(Str, Str)]) {
  for (label, text) in entries { tab.type(label, text) }
}

pub fn open_plan(plan: Plan) -> BrowserTab {
  tab = open_tab("/")
  tab.store(:local, "plan", json.encode(plan))
  tab
}

pub fn open_choices(choices: Choices) -> BrowserTab {
  tab = open_tab("/")
  tab.store(:local, "plan", json.encode(choices))
  tab
}

pub fn on_touch_screen(width: Int, height: Int) -> BrowserTab {
  tab = open_blank_tab()
  tab.add_touch_screen()
  tab.resize(width, height)
  tab.visit("/")
  tab
}

pub fn in_language(language: Str) -> BrowserTab {
  tab = open_blank_tab()
  tab.set_language(language)
  tab.visit("/")
  tab
}

// The course has no fee, and is added after the original registration.
pub fn add_course(tab: BrowserTab, code: Str, credits: Str, day: Str, taught: Str = "In person") {
  click_each(tab, ["Add a course", "Added after the original registration"])
  fill(tab, [("Code", code), ("Credits", credits), ("Taught", taught), ("Added on", day)])
  tab.click("Save course")
}

// `change` is a lane's name, such as "Drop CHEM 110".
pub fn enter_date(tab: BrowserTab, change: Str, day: Str) {
  tab.type("Date of {change}", day)
  tab.press("enter")
}

// The example's timeline runs from January 14 to March 7.
pub const days_shown = 53.0

// Returns how far across the example's chart, or a slider under it, that many days reach.
pub fn x_of(tab: BrowserTab, days: F64) -> F64 {
  tab.bounding_box(css(".chart")).width * days / days_shown
}

// This stops at the question, or at the message if the file is refused.
pub fn open_file(tab: BrowserTab, contents: [u8]) {
  tab.add_file("plan.json", "application/json", contents)
  click_each(tab, ["File", "Open a file"])
  tab.type(css("#plan-file"), "plan.json")
}

pub fn open_option(tab: BrowserTab, name: Str) { tab.click(css(".option .name", text: name)) }

pub fn open_name(tab: BrowserTab) -> Text {
  tab.texts(css("[aria-selected=true] .option .name")).join(", ")
}

// Each has its name, its final bill, and whether it has a warning.
pub fn option_tabs(tab: BrowserTab) -> List<Text> { tab.texts(css(".option")) }

pub fn rename(tab: BrowserTab, name: Str) {
  tab.click("Rename option")
  tab.type("Name", name)
  tab.click("Save name")
}

pub fn change_terms(tab: BrowserTab, label: Str, text: Str) {
  tab.click("Edit terms")
  tab.type(label, text)
  tab.click("Save terms")
}

pub fn enter_home(tab: BrowserTab, code: Str, rate: Str) {
  tab.click("Home currency")
  fill(tab, [("Code", code), ("Rate", rate)])
  tab.click("Save currency")
}

pub fn open_in_rupees() -> BrowserTab {
  tab = open_tab("/")
  enter_home(tab, " inr ", "83.10")
  tab
}

// Returns the example with its drop on another day, and any more courses.
pub fn dropping_on(day: Date, also: [Course] = []) -> Plan {
  var plan = example_plan()
  plan.set_date(Change { code: "CHEM 110", kind: :drop }, day)
  for course in also { _ = plan.put(course) }
  plan
}

// Returns the example with a second drop, which stays in the flat-rate range if it comes first.
pub fn dropping_math_on(day: Date) -> Plan {
  example_plan().with_date(Change { code: "MATH 221", kind: :drop }, day)
}

pub fn stored_choices(tab: BrowserTab) -> Choices? {
  json.try_decode<Choices>(try tab.stored(:local, "plan"))
}

// Returns none unless there's just one option.
pub fn stored_plan(tab: BrowserTab) -> Plan? {
  choices = try stored_choices(tab)
  [only] = choices.options else return none
  choices.plan_of(only)
}

pub fn rows(tab: BrowserTab, selector: Str, width: Int) -> List<Text> {
  tab.texts(css("{selector} td")).chunks(width).map(row => row.join(" | "))
}
