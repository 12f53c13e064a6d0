import test_tabs { css, open_tab }
import ../example { spring }
import ../steps { dropping_on, equation, fill, open_plan, warnings }

with test_tabs

test "the basket lists each course with its credits, fee and dates" {
  tab = open_tab("/")
  expect tab.texts(css(".course .facts")) == [
    "4 credits · In person · $85.00 fee",
    "4 credits · In person · $180.00 fee",
    "3 credits · In person",
    "3 credits · Online · $60.00 fee",
    "1 credit · In person",
  ]
  expect tab.texts(css(".course .badge")) == ["Drop Feb 3"]
  expect tab.texts(css(".load")) == ["15 → 11 credits"]
}

test "keeping the course restores the original bill and ends the warning" {
  tab = open_tab("/")
  tab.click("Keep CHEM 110")
  tab.reload()
  expect equation(tab) == "$13,030.00 $0.00 $13,030.00"
  expect warnings(tab).is_empty() and tab.is_visible("Meets the school's credit minimums")
}

test "a drop within the flat rate refunds no tuition, and can still fall short in person" {
  tab = open_tab("/")
  tab.click("Edit UNIV 101")
  tab.type("Taught", "Online")
  tab.click("Save course")
  tab.click("Drop MATH 221")
  tab.click("Keep CHEM 110")
  expect equation(tab) == "$13,030.00 $0.00 $13,030.00"
  expect warnings(tab) == ["In-person credits: 8 from Feb 3 on. The minimum is 9."]
}

test "a replacement that's added later leaves a gap to warn about" {
  tab = open_tab("/")
  tab.click("Add a course")
  tab.click("Added after the original registration")
  expect tab.value("Added on") == "2027-02-03"
  fill(tab, [
    ("Code", "ART 1"), ("Credits", "1.5"), ("Course fee", "20"), ("Added on", "2027-02-06"),
  ])
  tab.click("Save course")

  // The add costs 1,710 + 20 + 75, and brings back 750 of scholarships.
  expect equation(tab) == "$13,030.00 −$13.00 $13,017.00"
  expect warnings(tab)[0] == "Total credits: 11 from Feb 3 through Feb 5. The minimum is 12."
}

test "several courses can be entered one after another" {
  tab = open_tab("/")
  tab.click("Add a course")
  fill(tab, [("Code", "ART 1"), ("Credits", "2"), ("Course fee", "10")])
  tab.click("Save and add another")
  expect tab.value("Code") == "" and tab.is_focused("Code")
  tab.type("Code", "ART 2")
  tab.press("enter")
  expect tab.texts(css(".load")) == ["20 → 16 credits"]
  expect equation(tab) == "$14,640.00 −$1,068.00 $13,572.00"
}

test "a course with a mistake in it is refused, and cancelling changes nothing" {
  tab = open_tab("/")
  tab.click("Edit CHEM 110")
  tab.click("Added after the original registration")
  for (label, wrong, right, message) in [
    ("Code", " cs 201 ", "CHEM 110", "That course is already in the basket."),
    ("Credits", "-1", "4", "Enter from 0 to 999 credits."),
    ("Course fee", "-5", "0", "Enter an amount from 0 to 10,000,000."),
    ("Added on", "2027-02-04", "2027-02-03", "A course can't be added after it's dropped."),
    ("Added on", "2026-02-01", "2027-02-03", "Choose a date from Jan 14, 2027 to May 7, 2027."),
  ] {
    tab.type(label, wrong)
    tab.click("Save course")
    expect tab.texts(css(".field-error")) == [message]
    tab.type(label, right)
  }

  tab.click("Cancel")
  expect equation(tab) == "$13,030.00 −$1,068.00 $11,962.00"
}

test "editing a course keeps its drop, and removing it takes it off the original bill" {
  tab = open_tab("/")
  tab.click("Edit CHEM 110")
  fill(tab, [("Code", "CHEM 111"), ("Course fee", "")])
  tab.click("Save course")
  expect equation(tab) == "$12,850.00 −$960.00 $11,890.00"
  tab.click("Edit CHEM 111")
  tab.click("Remove from basket")
  expect equation(tab) == "$10,750.00 $0.00 $10,750.00"
  expect warnings(tab)[0] == "Total credits: 11 from registration on. The minimum is 12."
}

test "a late add can be made part of the original registration" {
  art = Course { code: "ART", credits: 1, added: spring(2, 4) }
  tab = open_plan(dropping_on(spring(2, 3), also: [art]))
  expect warnings(tab)[0] == "Total credits: 11 on Feb 3. The minimum is 12."
  tab.click("Edit ART")
  tab.click("Added after the original registration")
  tab.click("Save course")
  expect equation(tab) == "$13,030.00 −$108.00 $12,922.00" and warnings(tab).is_empty()
}

test "late adds can be entered one after another" {
  tab = open_tab("/")
  tab.click("Add a course")
  tab.click("Added after the original registration")
  fill(tab, [("Code", "ART 1"), ("Added on", "2027-02-06")])
  tab.click("Save and add another")
  expect tab.is_checked("Added after the original registration")
  tab.type("Code", "ART 2")
  tab.click("Save course")
  expect tab.texts(css(".course .badge")) == ["Drop Feb 3", "Add Feb 6", "Add Feb 6"]
}

test "the course after a free add isn't charged for being late" {
  tab = open_tab("/")
  tab.click("Add a course")
  tab.click("Added after the original registration")
  fill(tab, [("Code", "BIO 120"), ("Credits", "2"), ("Added on", "2027-01-20")])
  tab.click("Save and add another")
  expect tab.value("Added on") == "2027-01-20"
  fill(tab, [("Code", "BIO 121"), ("Credits", "1")])
  tab.click("Save course")
  expect tab.texts(css(".course .badge")) == ["Drop Feb 3", "Add Jan 20", "Add Jan 20"]
  expect equation(tab) == "$13,030.00 −$108.00 $12,922.00"
}

test "Escape asks before it throws away a half-filled course" {
  tab = open_tab("/")
  tab.click("Add a course")
  tab.type("Code", "ART 1")
  tab.press("escape")
  tab.click("Keep editing")
  expect tab.value("Code") == "ART 1"

  // Once that's saved, there's nothing to lose.
  tab.click("Save and add another")
  tab.press("escape")
  expect tab.count(css("dialog")) == 0
}

test "a double click on Keep or Drop counts once, but both presses of Undo count" {
  tab = open_tab("/")
  tab.double_click("Keep CHEM 110")
  expect equation(tab) == "$13,030.00 $0.00 $13,030.00" and tab.count(css(".dropped")) == 0
  tab.double_click("Drop MATH 221")
  expect tab.texts(css(".dropped strong")) == ["MATH 221"]
  tab.double_click("Undo")
  expect equation(tab) == "$13,030.00 −$1,068.00 $11,962.00" and tab.is_disabled("Undo")
}
