#!/usr/bin/env python3
"""Flicks the built page, and stops its glide with a finger on the chart or on a slider.

A page test can't do this, since its page stops scrolling as soon as the finger lifts.
"""
import sys
import time

from support.browser import skip
from support.phone import open_phone

STEPS = """
const field = await control("Date of Drop CHEM 110");
window.date = () => field.value;
window.point_on = selector => {
  const box = document.querySelector(selector).getBoundingClientRect();
  return [box.x + 0.8 * box.width, box.y + box.height / 4];
};
addEventListener("scroll", () => window.is_moving = true);
addEventListener("scrollend", () => window.is_moving = false);
addEventListener("pointerdown", event => window.stopped_on = is_moving && event.target, true);
window.is_moving = false;
window.is_ready = true;
"""


def tap(phone, selector):
    phone.touch("Start", phone.evaluate(f"point_on('{selector}')"))
    phone.touch("End")
    phone.wait_for("!is_moving")
    time.sleep(0.3)


def stops_a_glide(phone, selector):
    """Returns false if the finger came too late or missed, as it may on a busy machine."""
    phone.evaluate(f"document.querySelector('{selector}').scrollIntoView({{ block: 'center' }})")
    time.sleep(0.3)
    phone.touch("Start", (5, 700))
    for y in (680, 660, 640):
        phone.touch("Move", (5, y))
        time.sleep(0.01)
    phone.touch("End")
    time.sleep(0.05)
    tap(phone, selector)
    return phone.evaluate(f"stopped_on && stopped_on.closest('{selector}') != null")


def check(selector):
    with open_phone(STEPS) as phone:
        if not stops_a_glide(phone, selector):
            return False
        if (date := phone.evaluate("date()")) != "2027-02-03":
            sys.exit(f"A finger that stopped the page on {selector} moved the drop to {date}.")

        tap(phone, selector)
        phone.wait_for("date() != '2027-02-03'")
        return True


for selector in (".slider", ".chart"):
    if not any(check(selector) for _ in range(5)):
        skip(f"No finger landed on {selector} while the page was gliding.")
