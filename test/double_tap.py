#!/usr/bin/env python3
"""Taps twice on buttons of the built page that go or change, and expects just one tap's effect.

A page test can't do this, since it doesn't say how far apart its taps are.
"""
import sys
import time

from support.phone import open_phone

STEPS = """
await control("Keep CHEM 110");
const middle = element => {
  const box = element.getBoundingClientRect();
  return [box.x + box.width / 2, box.y + box.height / 2];
};
window.date = () => find("Date of Drop CHEM 110")?.value ?? "none";
window.show_keep = () => {
  find("Keep CHEM 110").scrollIntoView({ block: "center" });
  return middle(find("Keep CHEM 110"));
};
window.show_cancel_over = selector => {
  const cancel = middle(document.querySelector("dialog .ghost"));
  scrollBy(0, middle(document.querySelector(selector))[1] - cancel[1]);
  return cancel;
};
window.open_form = () => find("Rename option").click();
window.is_ready = true;
"""


def tap(phone, point, gaps=()):
    """The touches carry their own times, so a busy machine doesn't pull them apart."""
    time.sleep(1)
    start = time.time() - sum(gaps)
    for offset in (0, *gaps):
        phone.touch("Start", point, timestamp=start + offset)
        phone.touch("End", timestamp=start + offset + 0.001)
        time.sleep(0.1)


def expect_date(phone, due, after):
    if (date := phone.evaluate("date()")) != due:
        sys.exit(f"After {after}, the drop's date should be {due}, but was {date}.")


for gap in (0.08, 0.15, 0.3):
    with open_phone(STEPS) as phone:
        for under in (".slider", ".chart"):
            phone.evaluate("open_form()")
            phone.wait_for("document.querySelector('dialog')?.getAnimations().length == 0")
            point = phone.evaluate(f"show_cancel_over('{under}')")
            tap(phone, point, [gap])
            phone.wait_for("!document.querySelector('dialog')")
            expect_date(phone, "2027-02-03", f"a double tap on Cancel over {under}")

        tap(phone, point)
        phone.wait_for("date() != '2027-02-03'")
        tap(phone, phone.evaluate("show_keep()"), [gap])
        expect_date(phone, "none", "a double tap on Keep")
