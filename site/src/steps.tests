// Steps and readings that the page tests share.
import json
import test_tabs { BrowserTab, css, open_tab }
import time { Date }
import ./example { example_plan }
import ./rules/courses { Course }
import ./rules/plan { Change, Plan }

pub fn equation(tab: BrowserTab) -> Text { tab.texts(css(".masthead .equation dd")).join(" ") }

pub fn warnings(tab: BrowserTab) -> List<Text> { tab.texts(css(".standing li")) }

pub fn fill(tab: BrowserTab, entries: [(Str, Str)]) {
  for (label, text) in entries { tab.type(label, text) }
}

pub fn open_plan(plan: Plan) -> BrowserTab {
  tab = open_tab("/")
  tab.store(:local, "plan", json.encode(plan))
  tab
}

// Returns the example with its drop on another day, and any more courses.
pub fn dropping_on(day: Date, also: [Course] = []) -> Plan {
  var plan = example_plan()
  plan.set_date(Change { code: "CHEM 110", kind: :drop }, day)
  for course in also { _ = plan.put(course) }
  plan
}

pub fn rows(tab: BrowserTab, selector: Str, width: Int) -> List<Text> {
  tab.texts(css("{selector} td")).chunks(width).map(row => row.join(" | "))
}
