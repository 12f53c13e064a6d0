#!/usr/bin/env python3
"""Plants mistakes, one at a time, in a clone of the last commit, and expects each to be caught.

Run it from the project's top. Give it a word to plant only the mistakes with that in their name.
"""
import subprocess
import sys
import tempfile
from pathlib import Path

MODEL = ["test", "--thorough", "site/src/rules/model.tests", "--only", "at any school"]
ANY_SHEET = ["test", "--thorough", "site/src/views/sheet.tests", "--only", "any plan"]
PAPER = ["test", "site/src/views/sheet.tests", "--only", "on paper"]
LONG_TABLE = ["test", "site/src/views/sheet.tests", "--only", "shrinks every day"]
CHART = ["test", "site/src/views/chart.tests"]
COMPARISON = ["test", "site/src/views/comparison.tests"]
LEDGER = ["test", "site/src/views/ledger.tests"]

# Each has a name, the check that has to catch it, a file in site/src, and the right and wrong text.
MISTAKES = [
    ("the chart's flag is a day late", CHART, "views/chart.stet",
     "middle_of(shown.nearest(day), shown)", "middle_of(shown.nearest(shifted(day, 1)), shown)"),
    ("no other date meets the minimums", COMPARISON, "views/comparison.stet",
     '=> "Met"', '=> "Not met"'),
    ("refunded term fees have no reason", LEDGER, "reasons.stet",
     ":term_fees if amount < 0", ":term_fees if amount < -1000"),
    ("refunded insurance has the wrong reason", LEDGER, "reasons.stet",
     "adjustment.change.insurance != 0", "adjustment.change.insurance > 0"),

    ("the sheet hides a shortfall that ends", ANY_SHEET, "views/warnings.stet",
     "count) key i", "count).filter(it => it.until is none) key i"),
    ("the sheet leaves late fees out of a day", ANY_SHEET, "views/ledger.stet",
     "adjustment.change.total()", "adjustment.change.total() - adjustment.change.late_fees"),
    ("the sheet hides a line of insurance", ANY_SHEET, "views/ledger.stet",
     "adjustment) {\n      <div", "adjustment).filter(it => it.line != :insurance) {\n      <div"),
    ("the chart stripes only savings", ANY_SHEET, "views/chart.stet",
     "{period.falls_short}", "{period.falls_short and period.effect < 0}"),
    ("paper has only three warnings", PAPER, "../style.css",
     "body :not(main,", ".standing li:nth-child(n + 4), body :not(main,"),
    ("the other dates stop at 25 rows", LONG_TABLE, "views/comparison.stet",
     "max(count, 1)", "count.clamp(1, 25)"),

    ("a waiver is ignored", MODEL, "rules/terms.stet",
     "not @is_waived and credits > 0", "credits > 0"),
    ("a blank census fixes the scholarships", MODEL, "rules/terms.stet",
     "@census is some(census) and day > census", "day > (@census else @calendar.first_day)"),
    ("kept course fees are refunded", MODEL, "rules/adjustment.stet",
     "  if not terms.refunds_course_fees { return added }\n", ""),
    ("part-time tuition has no cap", MODEL, "rules/terms.stet",
     "@per_credit_below), @flat_rate)", "@per_credit_below), @flat_rate * 2)"),
    ("a drop before classes counts from the first day", MODEL, "rules/adjustment.stet",
     "  percent = refund_percent(terms.refunds, day)",
     "  percent = refund_percent(terms.refunds, max(day, terms.calendar.first_day))"),
    ("late fees land on the line for term fees", MODEL, "rules/bill.stet",
     "change.term_fees,\n    late_fees: @late_fees + change.late_fees",
     "change.term_fees + change.late_fees,\n    late_fees: @late_fees"),
]


def stet(arguments, clone):
    return subprocess.run(["stet", *arguments], cwd=clone, capture_output=True, text=True)


def verdict(clone, check, name, right, wrong):
    file = Path(clone, "site/src", name)
    source = file.read_text("utf-8")
    if source.count(right) != 1:
        return "NO LONGER FITS"

    file.write_text(source.replace(right, wrong), "utf-8")
    try:
        if stet(["check"], clone).returncode != 0:
            return "DOESN'T COMPILE"
        run = stet(check, clone)
        return "caught" if ": failed: " in run.stdout + run.stderr else "MISSED"
    finally:
        file.write_text(source, "utf-8")


word = sys.argv[1] if len(sys.argv) > 1 else ""
verdicts = []
with tempfile.TemporaryDirectory() as clone:
    subprocess.run(["git", "clone", "--quiet", ".", clone], check=True)
    for title, *mistake in MISTAKES:
        if word in title:
            verdicts.append(verdict(clone, *mistake))
            print(f"{verdicts[-1]}: {title}", flush=True)

sys.exit(0 if set(verdicts) == {"caught"} else 1)
