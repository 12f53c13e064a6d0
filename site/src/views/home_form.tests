import json
import test_tabs { BrowserTab, css, open_tab }
import ../example { example_plan }
import ../rules/home { Rate }
import ../rules/options { Choices }
import ../steps {
  change_terms, click_each, enter_home, equation, fill, in_language, open_in_rupees, stored_choices,
}

with test_tabs

const rupees = Home { code: "INR", rate: 83.1 }

fn saved_home(tab: BrowserTab) -> Home? { stored_choices(tab)?.home }

test "a home currency is saved, comes back in its form, and is one step to undo" {
  tab = open_in_rupees()
  expect saved_home(tab) == rupees and tab.count(css("dialog")) == 0
  tab.click("Home currency")
  expect (tab.value("Code"), tab.value("Rate")) == ("INR", "83.1")
  tab.click("Save currency")
  tab.click("Undo")
  expect saved_home(tab) is none and tab.is_disabled("Undo")
  tab.click("Redo")
  expect saved_home(tab) == rupees
}

test "a wrong code or rate is refused with the reason, and changes nothing" {
  no_code = "Enter a code of three letters from A to Z, such as INR."
  no_rate = "Enter a rate from 0.0001 to 100,000, with up to four decimals."
  tab = open_in_rupees()
  for (code, rate, why) in [
    ("IN", "83.1", no_code),
    ("IN1", "83.1", no_code),
    ("usd", "83.1", "The school bills in USD, so enter another currency."),
    ("INR", "0", no_rate),
    ("INR", "-2", no_rate),
    ("INR", "100000.0001", no_rate),
    ("INR", "83.12345", no_rate),
    ("INR", "abc", no_rate),
    ("VND", "", no_rate),
    ("", "84", no_code),
  ] {
    enter_home(tab, code, rate)
    expect tab.texts(css(".field-error")) == [why]
    tab.click("Cancel")
    expect saved_home(tab) == rupees
  }

  tab.click("Undo")
  expect saved_home(tab) is none and tab.is_disabled("Undo")
}

test "saving with both blank removes it" {
  tab = open_in_rupees()
  enter_home(tab, " ", "")
  expect saved_home(tab) is none and tab.count(css("dialog")) == 0
}

test "a rate is saved again as it was, however the reader's region writes numbers" {
  (language, typed) = each(
    ("en-US", "25,400.05"),
    ("en-IN", "25400.05"),
    ("en-DE", "25,400.05"),
    ("en-AT", "25.400,05"),
    ("en-ZA", "25400,05"),
  )
  tab = in_language(language)
  enter_home(tab, "INR", typed)
  tab.click("Home currency")
  tab.type("Code", "VND")
  tab.click("Save currency")
  expect saved_home(tab) == Home { code: "VND", rate: 25_400.05 }
}

fn final_bills(tab: BrowserTab) -> Text { tab.texts(css(".masthead .equation dd"))[4..].join(" ") }

test "where only money is written with a decimal point, a rate and home amounts have one too" {
  tab = in_language(each("en-DE", "en-NL", "en-FI"))
  enter_home(tab, "VND", "25,400")
  expect final_bills(tab) == "US$11,962.00 VND 303,834,800"
  tab.click("Comparison")
  expect tab.has_text(css(".home-rate"), "1 USD = 25,400 VND")
  for (rate, due) in [("83.10", "INR 994,042"), ("83.125", "INR 994,341")] {
    enter_home(tab, "INR", rate)
    expect final_bills(tab) == "US$11,962.00 {due}"
  }

  enter_home(tab, "INR", "83,1")
  expect tab.texts(css(".field-error"))
    == ["Enter a rate from 0.0001 to 100,000, with up to four decimals."]
  click_each(tab, ["Cancel", "Home currency", "Save currency"])
  expect saved_home(tab) == Home { code: "INR", rate: 83.125 }
}

test "a region whose bills have a decimal comma or lakhs keeps them" {
  (language, rate, due) = each(
    ("en-ZA", "83,125", "US$11 962,00 INR 994 341"),
    ("en-IN", "83.1", "$11,962.00 INR 9,94,042"),
  )
  tab = in_language(language)
  enter_home(tab, "INR", rate)
  expect final_bills(tab).replace("\u{a0}", " ") == due
}

test "a rate that's already saved keeps its worth in any region" {
  var choices = Choices(example_plan())
  choices.set_home(Home { code: "VND", rate: 25.4 })
  tab = in_language("en-DE")
  tab.store(:local, "plan", json.encode(choices))
  click_each(tab, ["Home currency", "Save currency"])
  expect stored_choices(tab) == choices and final_bills(tab) == "US$11,962.00 VND 303,835"
}

// There's one of these for each way in which an English browser writes numbers and money.
const regions = [
  "en-US", "en-IN", "en-AT", "en-DE", "en-CH", "en-SE", "en-DK", "en-FI", "en-FR", "en-GE", "en-ZA",
]

// Returns what stands between the digits of the example's final bill, which is 11962.00.
fn marks_on_the_bill(tab: BrowserTab) -> (Text, Text) {
  bill = tab.texts(css(".option .total"))[0]
  (thousands, rest) = (bill.cut_text("11").1 else "").cut_text("962")
  (thousands, (rest else "").cut_text("00").0)
}

test "in any region, a mark means in a rate and a home amount what it does in the school's bills" {
  tab = in_language(each(regions))

  // Some regions write euros in another way than dollars.
  change_terms(tab, "Currency", each("USD", "EUR"))
  (thousands, decimal) = marks_on_the_bill(tab)
  for (typed, rate) in [
    ("25{thousands}400", Rate(25_400)),
    ("83{decimal}125", 83.125),
    ("1{thousands}234{decimal}5678", 1234.5678),
    ("2", 2),
  ] {
    enter_home(tab, "INR", typed)
    expect (typed, saved_home(tab)?.rate) == (typed, rate)
    click_each(tab, ["Home currency", "Save currency", "Comparison"])
    expect saved_home(tab)?.rate == rate
    expect tab.texts(css(".home-rate"))[0].contains("= {typed} INR")
  }

  expect tab.texts(css(".masthead .home"))
    == ["INR 26{thousands}060", "−INR 2{thousands}136", "INR 23{thousands}924"]

  // A mark that the bills don't have could mean either.
  for mark in [".", ","] {
    if mark == thousands or mark == decimal { continue }
    enter_home(tab, "INR", "83{mark}125")
    expect tab.count(css(".field-error")) == 1 and saved_home(tab)?.rate == 2
  }
}

test "only a change of the school's currency removes it, and one undo brings both back" {
  tab = open_in_rupees()
  change_terms(tab, "Term fees", "525")
  expect saved_home(tab) == rupees
  change_terms(tab, "Currency", "CAD")
  expect saved_home(tab) is none and equation(tab).starts_with("CA$13,130.00")
  tab.click("Undo")
  expect saved_home(tab) == rupees and equation(tab).starts_with("$13,130.00")
}

test "the forms of two tabs keep each other's changes" {
  (first, second) = (open_tab("/"), open_tab("/"))
  first.click("Home currency")
  fill(first, [("Code", "INR"), ("Rate", "83.1")])
  second.click("Keep CHEM 110")
  second.click("Edit terms")
  second.type("Term fees", "525")
  first.click("Save currency")
  second.click("Save terms")
  expect saved_home(first) == rupees
  expect equation(first) == "$13,130.00 INR 1,091,103 $0.00 INR 0 $13,130.00 INR 1,091,103"
}

test "a form that's untouched keeps another tab's home currency" {
  (first, second) = (open_in_rupees(), open_tab("/"))
  first.click("Home currency")
  enter_home(second, "VND", "25400")
  first.click("Save currency")
  expect saved_home(first) == Home { code: "VND", rate: 25_400 }
}

test "a rate isn't saved unseen for a code that another tab has entered" {
  (first, second) = (open_in_rupees(), open_tab("/"))
  first.click("Home currency")
  first.type("Rate", "84")
  enter_home(second, "VND", "25400")
  first.click("Save currency")
  expect first.has_text(css("dialog"), "this has changed since you opened it")
  expect saved_home(first) == Home { code: "VND", rate: 25_400 } and first.value("Code") == "VND"
}

test "a save stops once if another tab has changed the school's currency" {
  (first, second) = (open_tab("/"), open_tab("/"))
  first.click("Home currency")
  fill(first, [("Code", "INR"), ("Rate", "83.1")])
  change_terms(second, "Currency", "CAD")
  first.click("Save currency")
  expect first.has_text(css("dialog"), "this has changed since you opened it")
  expect saved_home(first) is none and first.has_text(css("dialog"), "what 1 CAD costs at home")
  first.type("Rate", "61")
  first.click("Save currency")
  expect saved_home(second) == Home { code: "INR", rate: 61 }
}
