// Whatever it begins on, a scroll changes nothing.
import json
import test_tabs { BrowserTab, css, open_tab }
import ../example { spring }
import ../steps { dropping_math_on, equation, on_touch_screen, stored_plan, x_of }

with test_tabs

const slider = "Slide Drop CHEM 110"
const field = "Date of Drop CHEM 110"

// This is all that the page shows, with what's in the lanes' fields and sliders.
fn shown(tab: BrowserTab) -> List<Text> {
  fields = tab.texts(css(".lane .name"))
    .flat_map(change => [tab.value("Date of {change}"), tab.value("Slide {change}")])
  fields + [tab.screen()]
}

type Swipe = up | down | slanted | joined

// In a swipe that's `joined`, a second finger lands on a slider once the page is moving.
fn Swipe.make(self, tab: BrowserTab, target: Str, x: F64) {
  // This brings the target to the middle of the screen, so that there's room to swipe.
  tab.hover(target)
  tab.scroll_by(target, 0.0, tab.bounding_box(target).y - 400.0)
  tab.finger_down(target, x, 10.0)
  top = tab.bounding_box(css(".masthead")).y
  match self {
    :up => tab.finger_move(target, x, -70.0)
    :down => tab.finger_move(target, x, 90.0)
    :slanted => tab.finger_move(target, x - 80.0, -70.0)
    :joined => {
      tab.finger_move(target, x, -70.0)
      tab.finger_down(slider, 30.0, 18.0, finger: 2)
      tab.finger_up(finger: 2)
    }
  }

  tab.finger_up()
  expect tab.bounding_box(css(".masthead")).y != top
}

test "a touch that turns into a scroll leaves the date alone" {
  tab = open_tab("/")
  tab.finger_down(css(".chart"), x_of(tab, 5.5), 80.0)
  expect tab.value(field) == "2027-01-19"
  tab.cancel_touch()
  expect tab.value(field) == "2027-02-03"
}

test "scrolling from a slider leaves its date, and nothing to undo" {
  (width, height) = each((390, 800), (820, 1180))
  tab = on_touch_screen(width, height)
  for (along, down) in [(0.8, -100.0), (0.1, -100.0), (0.8, 100.0)] {
    x = tab.bounding_box(css(".slider")).width * along
    tab.finger_down(css(".slider"), x, 18.0)
    top = tab.bounding_box(css(".masthead")).y
    tab.finger_move(css(".slider"), x, 18.0 + down)
    tab.finger_up()
    expect tab.bounding_box(css(".masthead")).y != top
    expect (tab.value(field), tab.value(slider)) == ("2027-02-03", "20")
    expect equation(tab) == "$13,030.00 −$1,068.00 $11,962.00" and tab.is_disabled("Undo")
  }

  tab.reload()
  expect equation(tab) == "$13,030.00 −$1,068.00 $11,962.00"
}

test "a scroll changes nothing, wherever on the timeline it begins and however it goes" {
  set_time_limit(120s)
  swipe = each(Swipe.all)
  plan = dropping_math_on(spring(1, 20))
  tab = on_touch_screen(390, 800)
  tab.store(:local, "plan", json.encode(plan))
  before = shown(tab)
  for part in [
    css(".chart"),
    slider,
    "Slide Drop MATH 221",
    css(".lane.selected .controls"),
    css(".refunds .track"),
  ] {
    swipe.make(tab, part, 250.0)
    expect (part, shown(tab)) == (part, before)
    expect stored_plan(tab) == plan and tab.is_disabled("Undo")
  }
}

test "a scroll keeps a date that has just been typed" {
  tab = on_touch_screen(390, 800)
  tab.type(field, "2027-02-10")
  Swipe.up.make(tab, css(each(".chart", ".slider")), 250.0)
  expect shown(tab)[..2] == ["2027-02-10", "27"] and equation(tab).ends_with(" $12,568.00")
  tab.reload()
  expect tab.value(field) == "2027-02-10"
}
