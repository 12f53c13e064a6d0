import test_tabs { css }
import time { Date }
import ../example { example_plan, spring }
import ../rules/plan { Plan }
import ../rules/terms { Minimums }
import ../steps { equation, open_plan }

with test_tabs

fn leaving_on(day: Date) -> Plan {
  var plan = example_plan()
  for at in 0..plan.courses.size { plan.courses[at].dropped = day }
  plan
}

test "a student who leaves with scholarships is told the bill without them, whatever the minimums" {
  var plan = leaving_on(spring(3, 1))
  if each(false, true) { plan.terms.minimums = Minimums { total: 0, in_person: 0 } }
  notice =
    "The student ends with no credits, and this bill still counts $3,500.00 of scholarships. "
      + "If the school takes them back, the bill is $16,530.00."

  tab = open_plan(plan)
  expect equation(tab) == "$13,030.00 $0.00 $13,030.00"
  expect tab.texts(css(".workspace .standing + .leaving")) == [notice]
  tab.set_printing(true)
  expect tab.texts(css(".sheet .standing + .leaving")) == [notice]
}

test "there's no notice once the scholarships are lost, or while a credit is left" {
  tab = open_plan(leaving_on(spring(2, 28)))
  expect equation(tab) == "$13,030.00 +$3,500.00 $16,530.00"
  expect not tab.is_visible(css(".leaving"))

  // The last credit now goes after the census, with a twelfth of the Global Merit Award.
  tab.type("Slide Drop UNIV 101", "46")
  expect tab.has_text(css(".workspace .leaving"), "still counts $250.00 of scholarships")
  tab.click("Keep UNIV 101")
  expect not tab.is_visible(css(".leaving"))
}

test "a bill that's only a credit of scholarships would be nothing without them" {
  var plan = leaving_on(spring(1, 22))
  plan.terms.census = spring(1, 20)
  tab = open_plan(plan)
  expect equation(tab) == "$13,030.00 −$16,530.00 −$3,500.00"
  expect tab.texts(css(".leaving"))[0].ends_with("the bill is $0.00.")
}
