import test_tabs { css, open_tab }
import ../steps { click_each, equation, fill, warnings }

with test_tabs

test "new terms reprice the plan and change its warnings" {
  tab = open_tab("/")
  tab.click("Edit terms")
  fill(tab, [
    ("Currency", "GBP"), ("Flat rate", "10,000.50"), ("From credits", "11"),
    ("Total credits", "11"), ("Premium", "0"),
  ])
  tab.click("Course fees are refunded at the same rate")
  tab.double_click("Remove scholarship 1")
  tab.click("Save terms")

  // That's 10,000.50 + 325 + 425 - 500, and the drop only loses the grant.
  expect equation(tab) == "£10,250.50 +£500.00 £10,750.50"
  expect warnings(tab) == ["In-person credits: 8 from Feb 3 on. The minimum is 9."]
}

test "a refund step can be added out of order, but not left blank" {
  tab = open_tab("/")
  tab.click("Edit terms")
  tab.click("Add a refund step")
  tab.click("Save terms")
  expect tab.count(css(".field-error")) == 2
  tab.type(css(".refund-step:nth-of-type(5) [type=date]"), "2027-02-03")
  tab.type(css(".refund-step:nth-of-type(5) [inputmode]"), "70")
  tab.click("Save terms")
  expect equation(tab) == "$13,030.00 −$1,371.00 $11,659.00"
}

test "a scholarship can be added, and is then on the bill and in the reasons" {
  tab = open_tab("/")
  click_each(tab, ["Edit terms", "Add a scholarship"])
  for at, text in ["Travel Grant", "1200", "15", "Prorated"] {
    tab.type(css(".scholarship:nth-of-type(3) label:nth-of-type({at + 1}) > *"), text)
  }

  tab.click("Save terms")
  expect equation(tab) == "$11,830.00 −$748.00 $11,082.00"
  expect tab.texts(css(".reason"))[2]
    .ends_with(" Travel Grant needs 15 credits, so it's cut to $880.00. +$1,070.00")
}

test "terms that contradict themselves are refused with the reason" {
  tab = open_tab("/")
  first_percent = css(".refund-step:nth-of-type(1) [inputmode]")
  for (label, wrong, message) in [
    ("Up to credits", "11", "can't end before it starts"),
    ("Last day of classes", "2027-01-01", "The term has to end after it starts"),
    ("Census date", "2028-02-28", "Every deadline has to be in the term"),
    (first_percent[..], "10", "can't be larger than an earlier date's"),
  ] {
    tab.click("Edit terms")
    tab.type(label, wrong)
    tab.click("Save terms")
    expect tab.has_text(css("dialog"), message)
    tab.click("Cancel")
    expect equation(tab) == "$13,030.00 −$1,068.00 $11,962.00"
  }
}

test "a save stops once if another tab has changed the terms, and then keeps both changes" {
  (first, second) = (open_tab("/"), open_tab("/"))
  first.click("Edit terms")
  first.type("Term fees", "525")
  second.click("Edit terms")
  second.type("Premium", "1381")
  second.click("Save terms")
  first.click("Save terms")
  expect first.count(css("dialog")) == 1
  first.click("Save terms")
  expect equation(second) == "$13,131.00 −$1,068.00 $12,063.00"
}
