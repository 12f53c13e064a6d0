import test_tabs { css, open_tab }
import ../steps { equation, warnings }

with test_tabs

test "the basket lists each course with its credits, fee and dates" {
  tab = open_tab("/")
  expect tab.texts(css(".course .facts")) == [
    "4 credits · In person · $85.00 fee",
    "4 credits · In person · $180.00 fee",
    "3 credits · In person",
    "3 credits · Online · $60.00 fee",
    "1 credit · In person",
  ]
  expect tab.texts(css(".course .badge")) == ["Drop Feb 3"]
  expect tab.texts(css(".load")) == ["15 → 11 credits"]
}

test "keeping the course restores the original bill and ends the warning" {
  tab = open_tab("/")
  tab.click("Keep CHEM 110")
  tab.reload()
  expect equation(tab) == "$13,030.00 $0.00 $13,030.00"
  expect warnings(tab).is_empty() and tab.is_visible("Meets the school's credit minimums")
}

test "a drop within the flat rate refunds no tuition, and can still fall short in person" {
  tab = open_tab("/")
  tab.click("Edit UNIV 101")
  tab.type("Taught", "Online")
  tab.click("Save course")
  tab.click("Drop MATH 221")
  tab.click("Keep CHEM 110")
  expect equation(tab) == "$13,030.00 $0.00 $13,030.00"
  expect warnings(tab) == ["In-person credits: 8 from Feb 3 on. The minimum is 9."]
}
