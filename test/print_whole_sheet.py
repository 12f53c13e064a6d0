#!/usr/bin/env python3
"""Prints the built page to a PDF, and looks there for every word of the comparison.

A page test can't do this. Its set_printing applies the print styles, but makes no pages, and it
reads text that's clipped as if it showed.
"""
import json
import re
import sys
import unicodedata

from support.pdf import Pdf
from support.printer import print_after

# The words are taken from the markup, so that no style can hide them from the test as well.
REPORT_WORDS = """
await control("Screens");
addEventListener("beforeprint", () => {
  const texts = document.createTreeWalker(document.querySelector(".sheet"), NodeFilter.SHOW_TEXT);
  const found = [];
  while (texts.nextNode()) found.push(texts.currentNode.data);
  console.log(`sheet <${JSON.stringify(found)}>`);
});
"""

LAST_WORDS = "It isn't the school's bill, or immigration advice."

# Each of its lists and tables is longer than a page, and it has every kind of notice.
LONG_PLAN = """
const day = offset => new Date(Date.UTC(2027, 0, 18 + offset)).toISOString().slice(0, 10);
plan.terms.refunds =
  Array.from({ length: 50 }, (_, id) => ({ id, through: day(id), percent: 100 - id }));
plan.terms.census = day(0);
for (const [at, course] of courses.entries()) course.dropped = day(at == 0 ? -30 : 2 * at);
for (let at = 0; at < 40; at++) {
  const dates = at < 4 ? { added: day(11 + at), dropped: day(20 + at) } : { credits: "0" };
  courses.push({ ...courses[1], code: `LAB ${at}`, dropped: null, ...dates });
}
"""

LONG_TITLE = """
courses[0].title = "https://catalog.example/" + "computer_science/".repeat(10);
"""

# Everything that can be typed is too wide for the paper.
WIDE_PLAN = """
const word = letter => letter.repeat(200);
plan.student = word("A");
Object.assign(plan.terms, { school: word("B"), term: word("C"), currency: "nzd" });
plan.terms.scholarships[0].name = word("D");
plan.terms.tuition.flat_rate = "10000000";
Object.assign(courses[1], { code: word("E"), title: word("F"), dropped: "2027-01-02" });
for (const course of courses) course.fee = "10000000";
"""

FOUR_OPTIONS = """
const dropping = (dropped, ...codes) =>
  courses.map(course => ({ ...course, dropped: codes.includes(course.code) ? dropped : null }));
const drop = dropping("2027-02-03", "CHEM 110");
const biology = { code: "BIO 120", credits: "3", added: "2027-02-03" };
plan.options = Object.entries({
  Drop: drop,
  Swap: [...drop, biology],
  Online: [...drop, { ...biology, credits: "4", mode: "online" }],
  Leave: dropping("2027-03-01", ...courses.map(course => course.code)),
}).map(([name, courses], at) => ({ id: at + 1, name, courses }));
"""

# Their names are as wide as they can be, and the last has a row of adds that's longer than a page.
THREE_COPIES = """
for (const id of [2, 3, 4]) plan.options.push({ id, name: "W".repeat(29) + id, courses });
const add = at => ({ code: `NEW ${at}`, credits: "0", added: "2027-02-03" });
plan.options[3].courses = [...courses, ...Array.from({ length: 40 }, (_, at) => add(at))];
"""


def at_home(code, rate):
    return f'plan.home = {{ code: "{code}", rate: "{rate}" }};'


SHOW_COMPARISON = """
await control("Screens");
document.querySelector("[role=tab][aria-selected=false]").click();
"""

ON_A4 = """
const paper = new CSSStyleSheet();
paper.replaceSync("@page { size: A4 }");
document.adoptedStyleSheets = [paper];
"""


def with_plan(edits):
    """Returns steps that edit the example, as another tab would."""
    return f"""
(await control("Drop MATH 221")).click();
while (!localStorage.plan) await new Promise(resume => setTimeout(resume, 50));
const plan = JSON.parse(localStorage.plan);
const courses = plan.options[0].courses;
{edits}
localStorage.plan = JSON.stringify(plan);
dispatchEvent(new StorageEvent("storage", {{
  key: "plan", newValue: localStorage.plan, storageArea: localStorage,
}}));
"""


# Each has a name, its steps, some words that show that the steps worked, and its fewest pages.
CASES = [
    ("the example", "", "Dropping CHEM 110", 2),
    ("the example, from its own tab", SHOW_COMPARISON + ON_A4, "Dropping CHEM 110", 2),
    ("a long plan", with_plan(LONG_PLAN) + ON_A4, "If the school takes them back", 10),
    ("a plan with a long title", with_plan(LONG_TITLE), "catalog.example", 2),
    ("a wide plan", with_plan(WIDE_PLAN) + ON_A4, "which is outside the term", 2),
    ("four options", with_plan(FOUR_OPTIONS), "the bill is $16,530.00.", 3),
    ("four options on A4", with_plan(FOUR_OPTIONS) + ON_A4, "the bill is $16,530.00.", 3),
    ("four wide options", with_plan(WIDE_PLAN + THREE_COPIES) + ON_A4, "Lowest bill", 5),
    ("rupees", with_plan(at_home("INR", "83.1")), "at 1 USD = 83.1 INR, as entered.", 2),
    ("four options in dong", with_plan(FOUR_OPTIONS + at_home("VND", "25400")) + ON_A4,
     "VND 303,834,800", 3),
    ("four wide options at the highest rate",
     with_plan(WIDE_PLAN + THREE_COPIES + at_home("WWW", "100000")) + ON_A4, "= 100,000 WWW", 5),
]


def without_spaces(text):
    return "".join(unicodedata.normalize("NFKC", text).split())


def problems(steps, telltale, fewest_pages):
    log, printed = print_after(steps + REPORT_WORDS)
    report = re.search(r"sheet <(.*)>", log)
    if not report:
        yield f"the page didn't report its sheet:\n{log}"
        return

    texts = json.loads(report[1])
    pages = [without_spaces(page) for page in Pdf(printed).pages()]
    if len(pages) < fewest_pages:
        yield f"it should take at least {fewest_pages} pages, but took {len(pages)}"

    paper = "".join(pages)
    for text in (telltale, LAST_WORDS):
        if without_spaces(text) not in paper:
            yield f"the paper doesn't say: {text}"

    # The paper has the words in another order, and repeats a table's headings on each page.
    words = " ".join(texts).split()
    sheet = " ".join(map(without_spaces, words))
    lost = [it for it in dict.fromkeys(sheet.split()) if paper.count(it) < sheet.count(it)]
    if lost:
        yield f"{len(lost)} words are on the paper too few times: {' '.join(lost[:30])}"


# Each is reported at once, since the script ends at a sheet that Chromium can't print at all.
has_failed = False
for name, *case in CASES:
    for problem in problems(*case):
        print(f"In {name}, {problem}", file=sys.stderr)
        has_failed = True

sys.exit(1 if has_failed else 0)
