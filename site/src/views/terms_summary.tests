import test_tabs { css, open_tab }

with test_tabs

test "the terms are given in words" {
  expect open_tab("/").texts(css(".terms dd")) == [
    "Jan 18, 2027 to May 7, 2027.",
    "12 credits, with 9 in person.",
    "$14,400 flat for 12–18 credits. $1,050 a credit below that, up to the flat rate, "
      + "and $800 for each one above.",
    "100% through Jan 24, 80% through Jan 31, 60% through Feb 7, 40% through Feb 14, "
      + "and then none. Course fees are included.",
    "$425 for the term, and $75 for each course added after Jan 31.",
    "$1,380 from 6 credits up, refundable through Jan 31.",
    "Global Merit Award: $3,000, prorated below 12 credits. "
      + "Dean's Grant: $500, lost below 12 credits. Fixed after Feb 28.",
  ]
}
