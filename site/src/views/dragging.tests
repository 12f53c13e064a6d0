import test_tabs { css, open_tab }
import ../example { spring }
import ../steps { dropping_on, equation, on_touch_screen, stored_plan, x_of }

with test_tabs

const field = "Date of Drop CHEM 110"

test "the bill changes while the chart or the slider is dragged, and they agree on the day" {
  tab = open_tab("/")
  for target in [css(".chart"), css(".slider")] {
    tab.point_at(target, x_of(tab, 5.5), 18.0)
    tab.pointer_down()
    expect equation(tab) == "$13,030.00 −$2,280.00 $10,750.00"
    tab.point_at(target, x_of(tab, 45.5), 18.0)
    tab.pointer_up()
    tab.point_at(target, x_of(tab, 1.5), 18.0)
    expect tab.value(field) == "2027-02-28"
    tab.reload()
    expect tab.value(field) == "2027-02-28"
  }
}

test "a drag that leaves the chart or the slider goes on, and is saved where it's let go" {
  tab = open_tab("/")
  tab.point_at(css(each(".chart", ".slider")), x_of(tab, 5.5), 18.0)
  tab.pointer_down()
  tab.point_at(css(".weeks .track"), x_of(tab, 30.5), 5.0)
  tab.pointer_up()
  expect stored_plan(tab) == dropping_on(spring(2, 13))
}

test "a drag that takes the focus from a control is still one step to undo" {
  tab = open_tab("/")
  for control in [field, "Slide Drop CHEM 110"] {
    tab.focus(control)
    tab.point_at(css(".chart"), x_of(tab, 5.5), 50.0)
    tab.pointer_down()
    tab.point_at(css(".chart"), x_of(tab, 30.5), 50.0)
    tab.pointer_up()
    expect tab.value(field) == "2027-02-13" and tab.count(css(".toast")) == 0
    tab.click("Undo")
    expect tab.value(field) == "2027-02-03"
  }
}

test "a tap on a slider and a sideways drag each move the date, as one step to undo" {
  tab = on_touch_screen(390, 800)
  tab.finger_down(css(".slider"), x_of(tab, 43.5), 18.0)
  tab.finger_up()
  expect tab.value(field) == "2027-02-26" and equation(tab).ends_with(" $13,780.00")
  tab.finger_down(css(".slider"), x_of(tab, 43.5), 18.0)
  tab.finger_move(css(".slider"), x_of(tab, 27.5), 18.0)
  tab.finger_up()
  expect tab.value(field) == "2027-02-10" and equation(tab).ends_with(" $12,568.00")
  tab.click("Undo")
  tab.click("Undo")
  expect tab.value(field) == "2027-02-03" and tab.is_disabled("Undo")
}
