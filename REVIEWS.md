# Reviews

## 2027-01-08, of 925253d

Two bugs were found, and neither changes a bill in the school's currency. The program wasn't changed.

### Bugs, worst first

**1. In some regions the page writes numbers in two ways, and a home rate is read 1,000 times too small or too large.**

- **Input:** set the browser's language to en-DE (`chromium --accept-lang=en-DE`). The example's final bill shows as "US$11,962.00". Press Home currency, and save VND at `25,400`.
- **Right answer:** a rate of 25400 and a final bill of 303,834,800 dong, or else a question about which number is meant. README.md says that a rate is "typed as the page writes numbers, so 25400 and 25,400 are the same", and this page writes its bills with a comma for thousands. In the same browser, Flat rate refuses `25,400` with "That could be two numbers."
- **What it did:** it saved 25.4 with no warning, and showed "VND 303.835" under "US$11,962.00".
- Likewise, INR at `83.125` is saved as 83,125. The bill is then "INR 994.341.250" and not 994,341 rupees, while the sheet says "1 USD = 83.125 INR", just as it was typed. The ticket's own `83.10` is refused. Even with the right rate, `83,1`, the point has two meanings on one sheet: "US$11,962.00" is over "INR 994.042".
- en-NL does the same. en-FI misreads the same rates, but groups home amounts with spaces. en-ZA and en-SE read them that way too, though there the school's bills also have a decimal comma. en-US, en-GB and en-CH are right.

**2. After any edit in another tab, deleting the open option opens the wrong one.**

- **Input:** in the example, press Copy option twice, so that Option 3 is open, and then open Option 2. In a second tab, type in the student's name. Back in the first, press Delete option.
- **Right answer:** Option 3 opens, as it does without the second tab. README.md says "When the open one goes, the one that was open before it opens again."
- **What it did:** Option 1 opened. Nothing is lost.

### For the owner to decide

Each of these was seen. None is counted as a bug.

- **A home rate can land on the next student.** Begin the form with INR at 83, start a new student in another tab, and save. The new student has INR, and nothing is said. The terms' form stops once in that case.
- **A course's form overwrites another tab's edit of the same field,** with no notice. README.md says so, but the forms for the terms and the home currency stop to say that something changed.
- **Keeping one credit avoids rule 3's notice.** Drop all but UNIV 101 on Mar 2. The bill still counts $3,500 of scholarships that need 12 credits, and only the credit minimums are warned of.
- **A home adjustment can be one unit from a calculator's,** as README.md says: at 83.15, −$1,068.00 is −INR 88,805. The sheet doesn't tell the family why.
- **A saved plan that can't be read is out of reach.** The page says so and shows the example, but the notice goes at the first edit. The old text stays in the browser's storage, and nothing on the page gets it back.
- **A double click on Delete option deletes two options,** with no question. Undo brings them back, but not after a reload or another tab's edit.
- **Codes that differ in their inner spaces are different courses,** so "CS 201", "CS201" and "CS 201" with a no-break space can all be in one basket.

### What was tried

All of it was on the built page in Chromium, with real key and mouse events.

- About 1,800 random steps of adds, drops, slides, typed dates, edits, options, home currencies, undo and redo. After each, the totals, each day's adjustment, their home amounts, each option's bill and whether it's below a minimum matched a separate model, written for this review.
- Odd amounts, credits, rates, names and half-typed dates, and 15 browser languages. A home bill past 2^53 was exact.
- Files that were empty, cut short, of a later version, or had different registrations or a course twice were refused. One with a byte-order mark opened, and so did ones with dates in the years 1 and 9999. Full storage was reported.
- Two tabs with forms open, a frozen tab, one brought back by Back, and 301 undos in a row.
- A drop left over from last year has its notice, no mark, and the right "Same bill through".
- Widths of 320 to 800 pixels didn't overflow, and the three pages of a four-option PDF, printed in dark mode, looked right.
- With four options and a year-long term, each key of the student's name takes 0.3 s with 12 dropped courses, 2 s with 30 and 11 s with 60. No real basket is that large.

**What's called proved.** Two slips, made in a scratch copy, left `stet prove` passing: "Same bill through" comparing tuition alone, and the term's dates starting 4,000 days early. README.md now says that those parts are only tested.

## 2027-01-08, of 29d8200, a second look

Three more bugs were found. In each, the page saves a date that nobody chose, and says nothing. The bill is right for the dates that it then shows, and Undo takes back a stray move until the page is reloaded. The program wasn't changed, so the two bugs above still stand.

### Bugs, worst first

**1. On a touch screen, scrolling the page from a slider moves that add or drop, and saves it.**

- **Input:** open the example at 390 × 800 with touch. Put a finger on the rail of "Drop CHEM 110", four fifths of the way along and well clear of its thumb, and swipe straight up to scroll.
- **Right answer:** the page scrolls, the drop stays on Feb 3, and the final bill stays $11,962.00. The same swipe on the chart just above does that, and chart.tests has "a touch that turns into a scroll leaves the date alone".
- **What it did:** the page scrolled, the drop moved to Feb 26, and the final bill became **$13,780.00**. It was still so after a reload. From near the rail's left end, it became Jan 20 and $10,750.00.
- Each rail is nearly as wide as the phone, and lies on the way down to the warnings. A tablet's size, 820 × 1180, does the same. This was seen with Chromium's touch emulation (`Input.dispatchTouchEvent`), and not on a real phone.

**2. A double click on a dialog's button also moves the selected add or drop.**

- **Input:** open the example at 1366 × 768. Press Home currency, enter INR and 83.1, and double-click the middle of Save currency.
- **Right answer:** the ticket's case 1, with the drop on Feb 3 and a final bill of $11,962.00, or INR 994,042. Saving a form should change only what's in it.
- **What it did:** the drop moved to Jan 22, and the final bill became **$10,750.00**, or INR 893,325. It did so with 80, 150 and 300 ms between the clicks.
- Other buttons that lie over the chart do it too. **Cancel** in "Edit course" moved the drop to Jan 18, and Save name moved it to Jan 23. "Replace this plan" opened a file whose drop is on Feb 3 with it on Jan 28, and $11,356.00. All but Save name also did it at 1920 × 1000.

**3. "Move the other dates with the first day" moves them too far, if another tab has moved the term.**

- **Input:** in the example, open Edit terms, and leave it untouched. In a second tab, set the first day to Jan 25, press "Move the other dates with the first day", and save. The first tab's form now shows Jan 25. There, set the first day to Feb 1, press the same button, and save.
- **Right answer:** every date moves one more week, as it does when both edits are made in one tab. Classes end on May 21, the refund is 100% through Feb 7, and the census is Mar 14.
- **What it did:** the first day moved one week, and the rest moved two. Classes end on May 28, the refund is 100% through **Feb 14**, and the census is Mar 21. The save didn't stop to say that anything had changed.

### For the owner to decide

Each of these was seen. None is counted as a bug.

- **"Save and add another" forgets the add's date.** Add a course on Jan 20 that way. The switch stays on for the next one, but its date goes back to Feb 3, so unless that's noticed it's charged the $75 late-add fee.
- **"Move the other dates" also moves a last day that has just been typed.** Fill in Aug 23 and Dec 10, 2027, in the form's own order, and press the button under them. The term is saved as ending on Jul 14, 2028.
- **A double click on Keep moves the drop,** since the second click drops the course again on the suggested date. The example's goes from Feb 3 to Jan 18.
- **Two columns can have what looks like one name.** "No changes" is accepted as an option's name with two spaces or a no-break space in it, and so is a name that's just a zero-width space.
- **"Remove from basket" closes its form and removes nothing,** with no message, if another tab has changed that course's code.

### What was tried

All of it was on the built page in Chromium, with its own key, mouse and touch events. Apart from what's above, these held:

- Scrolling from the chart, dragging a slider by touch, letting go outside the chart, and Ctrl+Z in a dialog or a date field.
- Escape pressed many times over a half-filled form. Nothing is lost, though from the fourth press only the question's buttons close it.
- The terms' form in two tabs: editing, adding and removing different refund steps and scholarships, two edits that contradict each other, and a new student meanwhile. A course's form kept another tab's edit after a refusal too.
- Removing rows from the terms, a half-typed or cleared census, and typed dates that are impossible or outside the term.
- Saving a course and the terms again with no change to their amounts, in nine browser languages, and the example's dates in three far-apart time zones.
- A name typed through an input method, codes such as `__proto__` and `<b>x</b>`, odd names for a saved file, and undoing a file that replaced three options. With Arabic names the sheet is readable, though a scholarship's amount shows as "3,000$" in the terms.

As the issue asked, what README.md calls proved wasn't checked again.
