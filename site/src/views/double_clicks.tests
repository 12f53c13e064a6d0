// Whatever lies under a button, a double click on it does just what one click does.
import test_tabs { BrowserTab, css, open_tab }
import ../steps { equation, fill }

with test_tabs

const field = "Date of Drop CHEM 110"

// These are all the buttons that close a form or a question.
table Closer    | opener: Str     | button: Str {
  save_currency | "Home currency" | "Save currency"
  cancel_home   | "Home currency" | "Cancel"
  save_name     | "Rename option" | "Save name"
  cancel_name   | "Rename option" | "Cancel"
  save_course   | "Edit CS 201"   | "Save course"
  cancel_course | "Edit CS 201"   | "Cancel"
  remove_course | "Edit CS 201"   | "Remove from basket"
  save_terms    | "Edit terms"    | "Save terms"
  cancel_terms  | "Edit terms"    | "Cancel"
  replace_plan  | "File"          | "Replace this plan"
  keep_plan     | "File"          | "Cancel"
  discard       | "Edit CS 201"   | "Discard"
  keep_editing  | "Edit CS 201"   | "Keep editing"
}

fn Closer.show(self, tab: BrowserTab) {
  tab.click(@opener)
  match self {
    :save_currency => fill(tab, [("Code", "INR"), ("Rate", "83.1")])
    :save_name => tab.type("Name", "Drop it")
    :replace_plan | :keep_plan => tab.click("Load the example")
    :discard | :keep_editing => {
      tab.type("Credits", "2")
      tab.press("escape")
    }
    else => {}
  }
}

fn middle_y(tab: BrowserTab, target: Str) -> F64 {
  box = tab.bounding_box(target)
  box.y + box.height / 2.0
}

// A dialog's buttons move up and down with the window's lower edge.
fn bring_over(tab: BrowserTab, button: Str, under: Str) {
  var height = 1400
  for _ in 0..10 {
    gap = middle_y(tab, under) - middle_y(tab, button)
    if gap.abs() < 10.0 { return }
    height += gap.to_int() else panic("a gap is a number")
    tab.resize(1366, height)
  }

  panic("the button can't be brought there")
}

// This is the page's text, how many dialogs are open, and whether there's anything to undo.
fn outcome(tab: BrowserTab) -> (List<Text>, Int, Int) {
  (tab.texts(css("body")), tab.count(css("dialog")), tab.count(css("[aria-label=Undo]:enabled")))
}

test "a double click on any button that closes a dialog does what one click does" {
  set_time_limit(120s)
  closer = each(Closer.all)
  once = open_tab("/")
  once.resize(1366, 1400)
  closer.show(once)
  once.click(closer.button)

  for under in [".chart", ".slider"] {
    twice = open_tab("/", browser: under)
    twice.resize(1366, 1400)
    closer.show(twice)
    bring_over(twice, closer.button, css(under))
    twice.double_click(closer.button)
    expect (under, outcome(twice)) == (under, outcome(once))
  }
}

test "a click on the chart still moves the drop after a double click over it" {
  (width, height) = each((1366, 768), (1920, 1000))
  tab = open_tab("/")
  tab.resize(width, height)
  for closer in [Closer.save_currency, :cancel_course, :save_name, :replace_plan] {
    closer.show(tab)
    tab.double_click(closer.button)
    expect tab.value(field) == "2027-02-03"
    tab.click(css(".chart"))
    expect tab.value(field) == "2027-02-09"
    tab.click("Undo")
  }
}

test "a double click on Save currency doesn't move the drop on the chart under it" {
  tab = open_tab("/")
  tab.resize(1366, 768)
  tab.click("Home currency")
  fill(tab, [("Code", "INR"), ("Rate", "83.1")])
  tab.double_click("Save currency")
  expect tab.value("Date of Drop CHEM 110") == "2027-02-03"
  expect equation(tab).ends_with(" $11,962.00 INR 994,042")
}

test "a double click on Keep or Drop counts once, but both presses of Undo count" {
  tab = open_tab("/")
  tab.double_click("Keep CHEM 110")
  expect equation(tab) == "$13,030.00 $0.00 $13,030.00" and tab.count(css(".dropped")) == 0
  tab.double_click("Drop MATH 221")
  expect tab.texts(css(".dropped strong")) == ["MATH 221"]
  tab.double_click("Undo")
  expect equation(tab) == "$13,030.00 −$1,068.00 $11,962.00" and tab.is_disabled("Undo")
}
