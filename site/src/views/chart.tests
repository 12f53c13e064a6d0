import test_tabs { BrowserTab, css, open_tab }
import ../example { spring }
import ../rules/courses { Course }
import ../steps { dropping_math_on, dropping_on, open_plan, x_of }

with test_tabs

fn verdict(tab: BrowserTab) -> Text {
  tab.texts(css(".verdict .sentence, .verdict small")).join(" ")
}

test "the verdict gives the effect, and how long it holds" {
  tab = open_tab("/")
  expect verdict(tab)
    == "Dropping CHEM 110 on Wed, Feb 3 saves $1,068.00. "
      + "The final bill holds through Sun, Feb 7. A day later, the bill is $606.00 higher."
  expect tab.is_visible("Below a credit minimum")
  tab.type("Slide Drop CHEM 110", "32")
  expect verdict(tab)
    == "Dropping CHEM 110 on Mon, Feb 15 costs $750.00 more. "
      + "The final bill holds through Sun, Feb 28. A day later, the bill is $750.00 lower."
  expect tab.texts(css(".cursor span")) == ["Feb 15 · final bill $13,780.00"]
  tab.type("Slide Drop CHEM 110", "46")
  expect verdict(tab)
    == "Dropping CHEM 110 on Mon, Mar 1 doesn't change the bill. "
      + "No later date in the term changes that."
}

test "a saving that comes through a later drop says so, and follows the slider" {
  tab = open_plan(dropping_math_on(spring(1, 20)))
  tab.click("Show Drop MATH 221")
  expect tab.texts(css(".sentence")) == [
    "Dropping MATH 221 on Wed, Jan 20 saves $1,140.00. "
      + "That's $0.00 on Jan 20, and −$1,140.00 through later adds and drops.",
  ]

  // The slider is still held on each of these days.
  tab.point_at(css(".selected .slider"), x_of(tab, 12.5), 18.0)
  tab.pointer_down()
  expect tab.texts(css(".sentence"))[0]
    .ends_with(". That's $0.00 on Jan 26, and −$1,140.00 through later adds and drops.")
  tab.point_at(css(".selected .slider"), x_of(tab, 20.5), 18.0)
  expect tab.texts(css(".sentence")) == ["Dropping MATH 221 on Wed, Feb 3 saves $1,140.00."]
}

test "a saving that a later add takes part of says so" {
  biology = Course { code: "BIO 120", credits: 4, added: spring(2, 4) }
  expect open_plan(dropping_on(spring(2, 3), also: [biology])).texts(css(".sentence")) == [
    "Dropping CHEM 110 on Wed, Feb 3 saves $908.00. "
      + "That's −$1,068.00 on Feb 3, and +$160.00 through later adds and drops.",
  ]
}

test "a slider stays where it is when the sentence about later changes comes or goes" {
  tab = open_plan(dropping_math_on(spring(1, 20)))
  tab.click("Show Drop MATH 221")
  for width in [320, 360, 640, 1024, 1280] {
    tab.resize(width, 900)
    drops = ["6", "20", "50"].map(offset => {
      tab.type("Slide Drop MATH 221", offset)
      tab.bounding_box(css(".selected .slider")).y - tab.bounding_box(css(".verdict")).y
    })

    expect (width, drops.max()) == (width, drops.min())
  }
}

test "a plan's only slider stays where it is, however long the sentence over the chart is" {
  tab = open_tab("/")
  for width in [320, 360, 400, 640, 1024, 1280] {
    tab.resize(width, 900)
    drops = ["6", "32", "50"].map(offset => {
      tab.type("Slide Drop CHEM 110", offset)
      tab.bounding_box(css(".slider")).y - tab.bounding_box(css(".verdict")).y
    })

    expect (width, drops.max()) == (width, drops.min())
  }
}

test "the chart follows the selected change, and compares it with the rest of the plan" {
  art = Course { code: "ART", credits: 1, added: spring(1, 20) }
  tab = open_plan(dropping_on(spring(2, 3), also: [art]))
  tab.resize(1400, 900)
  tab.click("Show Add ART")
  expect not tab.is_visible("Below a credit minimum")

  // By the day of the drop, it gives up a refund of 1,710 and keeps 750 of scholarships. After
  // that it pays that refund back, and leaves a gap. It's 75 more from February, and after the
  // census it no longer brings the scholarships back.
  expect tab.texts(css(".column")) == ["+$960", "+$1,035", "+$1,035", "+$1,785"]
  expect tab.texts(css(".column.short")) == ["+$1,035", "+$1,785"]
  expect tab.texts(css(".column.current")) == ["+$960"]
}

test "each bar covers its days and is as tall as its amount, and the flag marks the date" {
  tab = open_tab("/")
  expect tab.texts(css(".column")) == ["−$2,280", "−$1,674", "−$1,068", "−$462", "+$750", "$0"]
  (plot, bars) = (tab.bounding_box(css(".plot")), tab.bounding_boxes(css(".column")))
  flag = tab.bounding_box(css(".cursor span"))
  zero = plot.y + plot.height * 750.0 / 3030.0
  for (drawn, expected) in [
    (bars[2].x - plot.x, x_of(tab, 18.0)),
    (flag.x + flag.width * 20.5 / steps.days_shown - plot.x, x_of(tab, 20.5)),
    (bars[2].y, zero),
    (bars[2].height, plot.height * 1068.0 / 3030.0),
    (bars[4].width + 2.0, x_of(tab, 14.0)),
    (bars[4].y + bars[4].height, zero),
  ] {
    expect (drawn - expected).abs() < 1.0
  }
}
