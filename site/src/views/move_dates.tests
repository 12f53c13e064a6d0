import json
import random
import test_tabs { BrowserTab, css, open_tab }
import time { Date }
import ../example { example_plan, lakeside, spring }
import ../rules/plan { Plan }
import ../rules/span { shifted }
import ../rules/terms { Calendar, RefundStep }
import ../steps { click_each, fill, stored_plan }

with test_tabs

const first_day = "First day of classes"
const move_button = "Move the other dates with the first day"

test "every date can be moved to the next term at once" {
  tab = open_tab("/")
  tab.click("Edit terms")
  tab.type(first_day, "2027-08-23")
  tab.double_click(move_button)
  tab.click("Save terms")
  for part in [
    "Aug 23, 2027 to Dec 10, 2027",
    "40% through Sep 19",
    "added after Sep 5",
    "refundable through Sep 5",
    "Fixed after Oct 3",
  ] {
    expect tab.has_text(css(".terms"), part)
  }
}

fn other_date_fields() -> List<Text> {
  ["Last day of classes"]
    + List.filled_by(4, i => css(".refund-step:nth-of-type({i + 1}) [type=date]"))
    + ["Adds are free through", "Refundable through", "Census date"]
}

fn dates_shown(tab: BrowserTab) -> Text {
  other_date_fields().map(field => tab.value(field).replace("2027-", "")).join(" ")
}

fn move_term(tab: BrowserTab, start: Str) {
  tab.type(first_day, start)
  tab.click(move_button)
}

test "a date that has been typed stays as the others move, and goes with them the next time" {
  tab = open_tab("/")
  tab.click("Edit terms")
  fill(tab, [(first_day, "2027-08-23"), ("Last day of classes", "2027-12-10")])
  tab.click(move_button)
  expect dates_shown(tab) == "12-10 08-29 09-05 09-12 09-19 09-05 09-05 10-03"
  move_term(tab, "2027-08-30")
  tab.click("Save terms")
  for part in ["Aug 30, 2027 to Dec 17, 2027", "100% through Sep 5,", "Fixed after Oct 10."] {
    expect tab.has_text(css(".terms"), part)
  }
}

test "every date in the form moves, unless it has been typed since the form opened" {
  tab = open_tab("/")
  tab.click("Edit terms")
  fields = other_date_fields()
  expect tab.count(css("dialog [type=date]")) == fields.size + 1
  saved = dates_shown(tab)
  for field in fields { tab.type(field, tab.value(field)) }
  tab.type(first_day, "2027-01-25")
  expect tab.is_disabled(move_button) and dates_shown(tab) == saved

  click_each(tab, ["Cancel", "Edit terms"])
  move_term(tab, "2027-01-25")
  expect dates_shown(tab) == "05-14 01-31 02-07 02-14 02-21 02-07 02-07 03-07"
}

test "dates that another tab has moved aren't moved by as much again" {
  (first, second) = (open_tab("/"), open_tab("/"))
  first.click("Edit terms")
  second.click("Edit terms")
  move_term(second, "2027-01-25")
  second.click("Save terms")
  expect first.value(first_day) == "2027-01-25" and first.is_disabled(move_button)
  move_term(first, "2027-02-01")
  first.click("Save terms")
  for part in ["Feb 1, 2027 to May 21, 2027", "100% through Feb 7,", "Fixed after Mar 14."] {
    expect second.has_text(css(".terms"), part)
  }
}

test "a typed refund date stays when a step before it is removed, and a blank census stays blank" {
  tab = open_tab("/")
  tab.click("Edit terms")
  fill(tab, [
    (css(".refund-step:nth-of-type(3) [type=date]")[..], "2027-02-12"),
    ("Census date", ""),
  ])
  tab.click("Remove refund step 1")
  move_term(tab, "2027-01-25")
  tab.click("Save terms")
  expect tab.has_text(css(".terms"), "80% through Feb 7, 60% through Feb 12, 40% through Feb 21,")
  expect stored_plan(tab) is some(plan) and plan.terms.census is none
}

// The Ints are weeks later, after the position of any other date's field.
type Move = type_first_day(Int) | type_other(Int, Int) | press | other_tab(Int)

// A page is slow to open, so the test takes a few long walks in place of many short ones.
fn walk(seed: Int) -> List<Move> {
  var rng = random.new(seed)
  List.filled_by(24, _ => {
    weeks = rng.below(3) - 1
    match rng.below(4) {
      0 => :type_first_day(weeks)
      1 => :type_other(rng.below(8), weeks)
      2 => :press
      else => :other_tab(weeks)
    }
  })
}

fn date_in(tab: BrowserTab, field: Str) -> Date {
  Date.parse(tab.value(field)) else panic("it has a date")
}

fn type_later(tab: BrowserTab, field: Str, weeks: Int) {
  tab.type(field, "{shifted(date_in(tab, field), 7 * weeks)}")
  tab.focus("School")
}

// This is the example's terms, with every date that many weeks later.
fn store_term(tab: BrowserTab, weeks: Int) {
  days = 7 * weeks
  var moved = lakeside()
  moved.refunds = moved.refunds.map(it => RefundStep { ..it, through: shifted(it.through, days) })
  moved.late_add.free_through = shifted(spring(1, 31), days)
  moved.insurance.refund_through = shifted(spring(1, 31), days)
  moved.census = shifted(spring(2, 28), days)
  moved.calendar = Calendar {
    first_day: shifted(spring(1, 18), days),
    last_day: shifted(spring(5, 7), days),
  }

  tab.store(:local, "plan", json.encode(Plan { ..example_plan(), terms: moved }))
}

test "whatever has been done in either tab, a date stays as typed or keeps its distance" {
  set_time_limit(120s)
  tab = open_tab("/")
  tab.click("Edit terms")
  fields = other_date_fields()

  // Each date is due this many days after the first day, unless it has been typed.
  saved_gaps = [109, 6, 13, 20, 27, 13, 13, 41]
  var gaps = copy saved_gaps, is_typed = [false; 8]
  for move in walk(each(0..12)) + [:type_first_day(1), :press] {
    before = fields.map(field => date_in(tab, field))
    match move {
      :type_first_day(weeks) => type_later(tab, first_day, weeks)
      :type_other(at, weeks) => {
        type_later(tab, fields[at], weeks)
        is_typed[at] = true
      }
      :other_tab(weeks) => {
        store_term(tab, weeks)

        // A date that the form takes from that tab is no longer this one's.
        for at, field in fields {
          if date_in(tab, field) == before[at] { continue }
          gaps[at] = saved_gaps[at]
          is_typed[at] = false
        }
      }
      :press => {
        first = date_in(tab, first_day)
        due = List.filled_by(8, at => if is_typed[at] {
          before[at]
        } else {
          shifted(first, gaps[at])
        })

        expect tab.is_disabled(move_button) == (due == before)
        if due == before { continue }
        tab.click(move_button)
        expect fields.map(field => date_in(tab, field)) == due
        for at, day in due { gaps[at] = time.days_between(first, day) }
        is_typed = [false; 8]
      }
    }
  }
}
