#!/usr/bin/env python3
"""Plants mistakes, one at a time, in a clone of the last commit, and expects each to be caught.

Run it from the project's top. Give it a word to plant only the mistakes with that in their name.
"""
import os
import subprocess
import sys
import tempfile
from pathlib import Path

MODEL = ["test", "--thorough", "site/src/rules/model.tests", "--only", "at any school"]
ANY_SHEET = ["test", "--thorough", "site/src/views/sheet.tests", "--only", "any plan"]
PAPER = ["test", "site/src/views/sheet.tests", "--only", "on paper"]
LONG_TABLE = ["test", "site/src/views/sheet.tests", "--only", "shrinks every day"]
CHART = ["test", "site/src/views/chart.tests"]
COMPARISON = ["test", "site/src/views/comparison.tests"]
LEDGER = ["test", "site/src/views/ledger.tests"]
WARNINGS = ["test", "site/src/views/warnings.tests"]
ANY_TABLE = ["test", "--thorough", "site/src/views/options_table.tests"]
OPTION_BAR = ["test", "site/src/views/option_bar.tests"]
COURSE_FORM = ["test", "site/src/views/course_form.tests"]
PUTTING_OFF = ["test", "site/src/rules/putting_off.tests"]
HOME_AMOUNTS = ["test", "site/src/views/home_amounts.tests"]
HOME_FORM = ["test", "site/src/views/home_form.tests"]
REGIONS = [*HOME_FORM, "--only", "any region"]
SCROLLING = ["test", "site/src/views/scrolling.tests"]
DOUBLE_CLICKS = ["test", "site/src/views/double_clicks.tests"]
ANY_MOVES = ["test", "site/src/views/move_dates.tests", "--only", "either tab"]
WHOLE_SHEET = "test/print_whole_sheet.py"


def print_style(rule):
    return WHOLE_SHEET, "views/comparison.css", "@media print {", "@media print {\n  " + rule


# Each has a name, the check that has to catch it, a file in site/src, and the right and wrong text.
MISTAKES = [
    ("the chart's flag is a day late", CHART, "views/chart.stet",
     "middle_of(shown.nearest(day), shown)", "middle_of(shown.nearest(shifted(day, 1)), shown)"),
    ("no other date meets the minimums", COMPARISON, "views/comparison.stet",
     '=> "Met"', '=> "Not met"'),
    ("refunded term fees have no reason", LEDGER, "reasons.stet",
     ":term_fees if amount < 0", ":term_fees if amount < -1000"),
    ("refunded insurance has the wrong reason", LEDGER, "reasons.stet",
     "adjustment.change.insurance != 0", "adjustment.change.insurance > 0"),

    ("the sheet hides a shortfall that ends", ANY_SHEET, "views/warnings.stet",
     "count) key i", "count).filter(it => it.until is none) key i"),
    ("the sheet leaves late fees out of a day", ANY_SHEET, "views/ledger.stet",
     "adjustment.change.total()", "adjustment.change.total() - adjustment.change.late_fees"),
    ("the sheet hides a line of insurance", ANY_SHEET, "views/ledger.stet",
     "adjustment) {\n      <div", "adjustment).filter(it => it.line != :insurance) {\n      <div"),
    ("the chart stripes only savings", ANY_SHEET, "views/chart.stet",
     "{period.falls_short}", "{period.falls_short and period.effect < 0}"),
    ("paper has only three warnings", PAPER, "../style.css",
     "body :not(main,", ".standing li:nth-child(n + 4), body :not(main,"),
    ("the other dates stop at 25 rows", LONG_TABLE, "views/comparison.stet",
     "max(count, 1)", "count.clamp(1, 25)"),
    ("the sheet splits only an effect whose later part saves", ANY_SHEET, "views/comparison.stet",
     "parts.later != 0", "parts.later < 0"),
    ("the chart's split doesn't follow the slider", CHART, "views/chart.stet",
     "effect_parts(state.shown_plan,", "effect_parts(state.saved_plan,"),
    ("a student who leaves is warned only below a minimum", WARNINGS, "views/warnings.stet",
     "is some(risk)", "is some(risk) and state.is_short"),

    ("an option's warnings are the open one's", ANY_TABLE, "views/side_by_side.stet",
     "<Shortfalls plan={column.plan}", "<Shortfalls plan={state.shown_plan}"),
    ("an option's notices need a shortfall", ANY_TABLE, "views/side_by_side.stet",
     "column.summary.has_warning()", "column.summary.falls_short"),
    ("an option's tab doesn't follow the slider", OPTION_BAR, "views/option_bar.stet",
     "if state.shown_choices.option(id)", "if state.saved_choices.option(id)"),
    ("a drag carries over to another option", OPTION_BAR, "views/timeline.stet",
     " key={state.open.id}", ""),
    ("a new student's option passes for the last one's", COURSE_FORM, "state.stet",
     "first_id = new_id()", "first_id = 1"),
    ("an option's changes skip the term's first deadline", PUTTING_OFF, "rules/putting_off.stet",
     "idle = max(time.days_between(last, whole_term(terms).first), 0)",
     "idle = max(time.days_between(last, terms.calendar.first_day), 0)"),

    ("a day's home amount is rounded by itself", PAPER, "views/ledger.stet",
     "home.adjustments(state.statement)",
     "state.statement.adjustments.map(it => home.bill(it.change.total()))"),
    ("a home difference is rounded by itself", HOME_AMOUNTS, "views/home_amounts.stet",
     "home.change(before, after)", "home.bill(after - before)"),
    ("a column's home bill is the open option's", HOME_AMOUNTS, "views/side_by_side.stet",
     "bill={@summary.final.total()}", "bill={state.statement.final.total()}"),
    ("the home rate is given twice", HOME_AMOUNTS, "views/comparison.stet",
     "options.size == 1", "options.size >= 1"),
    ("a home rate is saved for another tab's school currency", HOME_FORM, "views/home_form.stet",
     "school: state.terms.currency", "school: :usd"),
    ("print hides the home amounts", *print_style(".sheet :global(.home) { display: none }")),

    ("unasked, a slider follows a finger that scrolls", SCROLLING, "views/dragging.stet",
     "if not @is_stray {", "if true {"),
    ("unasked, a scroll selects a lane", SCROLLING, "state.stet",
     "  @preview = Preview { option", "  @last_touched = change\n  @preview = Preview { option"),
    ("unasked, the chart keeps a double click's second half", DOUBLE_CLICKS, "views/dragging.stet",
     "_down { state.discard_preview() }", "_down { _ = state.selected }"),
    ("unasked, a rate is read with a dollar's marks", REGIONS, "words.stet",
     "locale.money(amount, state.terms.currency.code,", 'locale.money(amount, "USD",'),
    ("unasked, a typed census is moved", ANY_MOVES, "views/terms_form.stet",
     "field={:census}", "field={:last_day}"),
    ("unasked, a date that another tab puts back counts as typed", ANY_MOVES,
     "views/move_dates.stet", "=> @entries.has(entry)", "=> @entries.has(entry) or true"),

    ("print loses the last option", *print_style(".sheet :global(.options-table table) { width: 120% }")),
    ("print stops after a page", *print_style(".sheet { max-height: 100vh; overflow: hidden }")),
    ("print stops after 3 pages", *print_style(".sheet { max-height: 300vh; overflow: clip }")),
    ("print is in a box that scrolls", *print_style(".sheet { height: 90vh; overflow: auto }")),
    ("print is fixed to one page", *print_style(".sheet { position: fixed }")),
    ("print clips each last line", *print_style("section { clip-path: inset(0 0 1.5rem) }")),
    ("print cuts a long section", *print_style("section { max-height: 90vh; overflow: hidden }")),
    ("print runs off the side", *print_style(".sheet { width: 200vw }")),
    ("print hides the terms", *print_style("section:last-of-type { visibility: hidden }")),
    ("print loses a row", *print_style(".dates-table :global(tr:nth-child(30)) { display: none }")),

    ("a rise undoes only the falls that it passes", MODEL, "rules/falls.stet",
     "if left != fall {", "if left.to == left.from {"),
    ("a fall can be undone twice", MODEL, "rules/falls.stet", "rest.push(left)", "rest.push(fall)"),
    ("a waiver is ignored", MODEL, "rules/terms.stet",
     "not @is_waived and credits > 0", "credits > 0"),
    ("a blank census fixes the scholarships", MODEL, "rules/terms.stet",
     "@census is some(census) and day > census", "day > (@census else @calendar.first_day)"),
    ("kept course fees are refunded", MODEL, "rules/adjustment.stet",
     "  if not terms.refunds_course_fees { return added }\n", ""),
    ("part-time tuition has no cap", MODEL, "rules/terms.stet",
     "@per_credit_below), @flat_rate)", "@per_credit_below), @flat_rate * 2)"),
    ("a drop before classes counts from the first day", MODEL, "rules/adjustment.stet",
     "  percent = refund_percent(terms.refunds, day)",
     "  percent = refund_percent(terms.refunds, max(day, terms.calendar.first_day))"),
    ("late fees land on the line for term fees", MODEL, "rules/bill.stet",
     "change.term_fees,\n    late_fees: @late_fees + change.late_fees",
     "change.term_fees + change.late_fees,\n    late_fees: @late_fees"),
]


def stet(arguments, clone):
    return subprocess.run(["stet", *arguments], cwd=clone, capture_output=True, text=True)


def is_caught(clone, check):
    if check != WHOLE_SHEET:
        run = stet(check, clone)
        return ": failed: " in run.stdout + run.stderr

    stet(["build", "--dev"], clone).check_returncode()
    environment = {**os.environ, "SITE": f"{clone}/site/tmp/site"}
    run = subprocess.run([check], cwd=clone, env=environment, capture_output=True, text=True)
    return "too few times" in run.stderr


def verdict(clone, check, name, right, wrong):
    file = Path(clone, "site/src", name)
    source = file.read_text("utf-8")
    if source.count(right) != 1:
        return "NO LONGER FITS"

    file.write_text(source.replace(right, wrong), "utf-8")
    try:
        if stet(["check"], clone).returncode != 0:
            return "DOESN'T COMPILE"
        return "caught" if is_caught(clone, check) else "MISSED"
    finally:
        file.write_text(source, "utf-8")


word = sys.argv[1] if len(sys.argv) > 1 else ""
verdicts = []
with tempfile.TemporaryDirectory() as clone:
    subprocess.run(["git", "clone", "--quiet", ".", clone], check=True)
    for title, *mistake in MISTAKES:
        if word in title:
            verdicts.append(verdict(clone, *mistake))
            print(f"{verdicts[-1]}: {title}", flush=True)

sys.exit(0 if set(verdicts) == {"caught"} else 1)
