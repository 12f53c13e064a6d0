# Reviews

## 2027-01-08, of 925253d

Two bugs were found, and neither changes a bill in the school's currency. The program wasn't changed.

### Bugs, worst first

**1. In some regions the page writes numbers in two ways, and a home rate is read 1,000 times too small or too large.**

- **Input:** set the browser's language to en-DE (`chromium --accept-lang=en-DE`). The example's final bill shows as "US$11,962.00". Press Home currency, and save VND at `25,400`.
- **Right answer:** a rate of 25400 and a final bill of 303,834,800 dong, or else a question about which number is meant. README.md says that a rate is "typed as the page writes numbers, so 25400 and 25,400 are the same", and this page writes its bills with a comma for thousands. In the same browser, Flat rate refuses `25,400` with "That could be two numbers."
- **What it did:** it saved 25.4 with no warning, and showed "VND 303.835" under "US$11,962.00".
- Likewise, INR at `83.125` is saved as 83,125. The bill is then "INR 994.341.250" and not 994,341 rupees, while the sheet says "1 USD = 83.125 INR", just as it was typed. The ticket's own `83.10` is refused. Even with the right rate, `83,1`, the point has two meanings on one sheet: "US$11,962.00" is over "INR 994.042".
- en-NL does the same. en-FI misreads the same rates, but groups home amounts with spaces. en-ZA and en-SE read them that way too, though there the school's bills also have a decimal comma. en-US, en-GB and en-CH are right.

**2. After any edit in another tab, deleting the open option opens the wrong one.**

- **Input:** in the example, press Copy option twice, so that Option 3 is open, and then open Option 2. In a second tab, type in the student's name. Back in the first, press Delete option.
- **Right answer:** Option 3 opens, as it does without the second tab. README.md says "When the open one goes, the one that was open before it opens again."
- **What it did:** Option 1 opened. Nothing is lost.

### For the owner to decide

Each of these was seen. None is counted as a bug.

- **A home rate can land on the next student.** Begin the form with INR at 83, start a new student in another tab, and save. The new student has INR, and nothing is said. The terms' form stops once in that case.
- **A course's form overwrites another tab's edit of the same field,** with no notice. README.md says so, but the forms for the terms and the home currency stop to say that something changed.
- **Keeping one credit avoids rule 3's notice.** Drop all but UNIV 101 on Mar 2. The bill still counts $3,500 of scholarships that need 12 credits, and only the credit minimums are warned of.
- **A home adjustment can be one unit from a calculator's,** as README.md says: at 83.15, −$1,068.00 is −INR 88,805. The sheet doesn't tell the family why.
- **A saved plan that can't be read is out of reach.** The page says so and shows the example, but the notice goes at the first edit. The old text stays in the browser's storage, and nothing on the page gets it back.
- **A double click on Delete option deletes two options,** with no question. Undo brings them back, but not after a reload or another tab's edit.
- **Codes that differ in their inner spaces are different courses,** so "CS 201", "CS201" and "CS 201" with a no-break space can all be in one basket.

### What was tried

All of it was on the built page in Chromium, with real key and mouse events.

- About 1,800 random steps of adds, drops, slides, typed dates, edits, options, home currencies, undo and redo. After each, the totals, each day's adjustment, their home amounts, each option's bill and whether it's below a minimum matched a separate model, written for this review.
- Odd amounts, credits, rates, names and half-typed dates, and 15 browser languages. A home bill past 2^53 was exact.
- Files that were empty, cut short, of a later version, or had different registrations or a course twice were refused. One with a byte-order mark opened, and so did ones with dates in the years 1 and 9999. Full storage was reported.
- Two tabs with forms open, a frozen tab, one brought back by Back, and 301 undos in a row.
- A drop left over from last year has its notice, no mark, and the right "Same bill through".
- Widths of 320 to 800 pixels didn't overflow, and the three pages of a four-option PDF, printed in dark mode, looked right.
- With four options and a year-long term, each key of the student's name takes 0.3 s with 12 dropped courses, 2 s with 30 and 11 s with 60. No real basket is that large.

**What's called proved.** Two slips, made in a scratch copy, left `stet prove` passing: "Same bill through" comparing tuition alone, and the term's dates starting 4,000 days early. README.md now says that those parts are only tested.
