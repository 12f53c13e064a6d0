#!/usr/bin/env python3
"""Prints the built page while a date is being typed, and reads the other dates on the sheet.

A page test can't do this. Its set_printing hides the field, which saves the date, whereas a real
print leaves the focus where it is.
"""
import re
import sys

from support.printer import print_after

STEPS = """
(await control("Drop MATH 221")).click();
const field = await control("Date of Drop MATH 221");
field.focus();
field.dispatchEvent(new KeyboardEvent("keydown", { key: "0", bubbles: true }));
field.value = "2027-01-20";
field.dispatchEvent(new Event("input", { bubbles: true }));
addEventListener("beforeprint", () => {
  const first_bill = document.querySelector(".dates-table tbody td:last-child");
  console.log(`printed <${first_bill.textContent}>`);
});
"""

# Both drops would then be refunded in full: 8,400 + 145 + 425 + 1,380 - 2,000.
EXPECTED = "$8,350.00"

log, _ = print_after(STEPS)
printed = re.findall(r"printed <(.*?)>", log)
if printed != [EXPECTED]:
    sys.exit(f"{log}\nThe first of the other dates should be {EXPECTED}, but was {printed}.")
