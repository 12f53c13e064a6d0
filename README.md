# Tuition Before You Register

This page helps an international student and their adviser decide whether to add or drop a class, and when. From the school's terms and the student's courses, it shows the term's bill, what each add or drop would do to it on any date, and whether the student would fall below the school's credit minimums. It prints a comparison for the student to take away. That is an estimate, and not a bill or immigration advice.

The page has no server, and the plan stays in the browser. It's written in Stet, whose pages are experimental. It's meant for Chromium, and has been tried only there.

## Running it

You need Stet, and Node 22.15 or later. Run this in the project's folder, and open the address that it prints.

    stet run --watch

To host the page, run `stet release`, which writes it to site/dist.

## A first comparison

The first visit opens a made-up student, Ananya Rao, who has 15 credits and wants to drop CHEM 110 on Feb 3, in the third week. The figures below are as a browser in US English writes them.

1. Read the top of the page. The original bill is $13,030.00, the dated adjustments are −$1,068.00, and the final bill is $11,962.00. The drop saves money, but a warning says that it leaves 11 credits, with 8 in person, where the minimums are 12 and 9.
2. Drag the slider for **Drop CHEM 110** to Feb 8. The refund has shrunk from 60% to 40%, so the final bill is $12,568.00. The chart shows what the drop does on every day, and is striped where she would be below a minimum. Press **Undo** to go back to Feb 3.
3. Press **Copy option**, to try swapping the class as Option 2.
4. Press **Add a course**, and enter the code BIO 120. Switch on **Added after the original registration**, leave the 3 credits and the date of Feb 3, and press **Save course**. The final bill is $12,997.00, and the warning has gone.
5. Press **Print**, or open **Comparison** to see the same sheet on the screen. It begins with a table that has these rows, among others.

| Item | No changes | Option 1 | Option 2 |
|-|-|-|-|
| Final bill | $13,030.00 | $11,962.00 | $12,997.00 Lowest bill with no warning |
| Difference | $0.00 | −$1,068.00 | −$33.00 |
| Total credits | 15 | 11 | 14 |
| In-person credits | 12 | 8 | 11 |
| Credit minimums | Met | Not met | Met |
| Same bill through | – | Feb 7, then +$606.00 | Feb 7, then +$36.00 |

The sheet goes on with the open option's warnings, both of its bills, the reason for each adjustment, and what other dates would cost. All of it prints, however many pages that takes.

For a real student, choose **New student** from the **File** menu. Press **Edit terms** to enter the school's prices, deadlines, scholarships and credit minimums. Add each course on the registration, and then press **Drop** beside one, or add another with a later date. **Home currency** adds what the bill comes to in the family's money, and **File** saves a plan to open later.

## What is proved, and what is only tested

The calculations are proved for any terms, courses and dates. In particular, these three things always hold.

- **A drop that stays within the flat-rate range refunds no tuition.** If the credits are in the range before and after a day's changes, that day's tuition adjustment is zero.
- **Falling below a stated minimum always brings a warning, even when it saves money.** Whenever total or in-person credits are short, at registration or after a day's changes, a warning covers that time and has the right number of credits. No other time has one.
- **The original bill plus the dated adjustments equals the final bill exactly,** in total and on each line. Each day that has an add or a drop has one adjustment, and its lines add up to it.

The page round the calculations is only tested. That covers reading what's typed, which courses and names are refused, saving, undo, other tabs, handing the right plan to the calculations, and all that's drawn or printed.

The proofs show that the bill follows the rules below, and not that a school reads its terms that way. They say nothing of a sum that's too large for 64 bits, which stops with an error.

## The rules

Schools differ, so check the rules for the bill against yours. Any figures are from the example as it first opens.

### Tuition

These rules are proved.

- Each line of the original bill is the school's price for the courses on the registration.
- A change counts from its own day, and a deadline includes its day. A day's adds and drops are priced together, so a swap of equal credits on one day costs no tuition and leaves no gap.
- Part-time tuition is capped at the flat rate, so 11 credits at $1,400 cost $14,400. Fewer credits never have a higher price.
- A fall in the price is refunded at that day's rate, to the nearest cent, and half a cent rounds up. The rate never grows as the days pass.
- Replaced credits are charged once. When the price rises after a fall, only what was refunded for that part of the price is charged. The latest fall is undone first, and then earlier ones. If only part of a fall is undone, its refund is worked out again on what's left of it, at its own day's rate, and the difference is charged. Any price above the highest so far is charged in full.
- The final tuition is the price of the final credits, plus what wasn't refunded.
- After each day's adjustment, and on the final bill, tuition is never less than the price of the credits that remain. Nor is it more than the price of the most credits held at registration or at the end of any day so far.

The wording is only tested. The terms in words always mention the cap. When less than a rise is charged, the reason under Tuition gives the rise, and how much of it the school had already kept.

### Fees, insurance and scholarships

These rules are proved.

- An add is charged its course's fee, and the late-add fee if it's late. A drop gets its course's fee back at the day's rate, unless the school keeps it, and never gets back more. The fees of one day's drops are added up before their refund is rounded. The fees of the remaining courses are always charged in full.
- Term fees are charged once if the student has credits at the end, or still had some as a day began with a refund below 100%. Otherwise they aren't charged.
- A student needs insurance from its stated credits up, unless it's waived. It's charged once if they need it at the end, or still needed it as a day began after its own refund deadline. Otherwise it isn't charged.
- Scholarships follow the credits through the census, or all term if that's blank. After the census they're fixed, even for a student who leaves.

If scholarships outweigh the charges, the bill is shown as negative, which is only tested.

### Warnings and notices

The credit warnings know of no exemptions, such as an approved reduced load. A course is either in person or online, so enter a hybrid one as whichever the school counts it.

A school may take back the scholarships of a student who leaves, and the bill doesn't allow for that. So when a plan ends with no credits and its final bill still has scholarships, a notice gives their amount and the bill without them. It's proved that the notice has those figures, and is raised then and at no other time, whatever the minimums are. It's only tested that it shows with the credit warnings, on the page and on paper.

### The term and its dates

A term lasts up to a year, and its deadlines fall within it or the 120 days before. That's checked whenever terms are read, and these rules are only tested.

- For adds and drops, the term begins four days before the first day of classes, or before the earliest deadline if that's sooner.
- Moving the term doesn't move the adds and drops. Any that ends up outside it is marked, and has a notice on paper.
- A date is shown with its year if it's outside the term, or if the term has two dates of that name.
- **Move the other dates with the first day** leaves any date that's been typed since the form opened, or since the button was last pressed. Every other date ends as far from the first day as it was before that was changed, even if another tab has moved the term meanwhile. The button is off when it has nothing to move.

### What an add or a drop does, and would do on other dates

These rules are proved.

- Each date has the final bill and the "Met" or "Not met" that moving the change there would give. Its effect is that bill less the bill without the change.
- The dates begin no later than the first day of classes or any deadline, and run to the last day. Each is there once, unless it would put a course's drop before its add.
- An effect has two parts, which add up to it exactly. The day's part is that day's adjustment with the change, less that day's adjustment without it. The later part is the rest.

It's only tested that the rest all comes on later days, and that both parts are given whenever the later one isn't zero. They go after the whole effect, over the chart and above that change's other dates on the sheet. So if MATH 221 is also dropped, on Jan 20, the sheet says "As planned, it saves $1,140.00. That's $0.00 on Jan 20, and −$1,140.00 through later adds and drops."

### Courses and options

A plan holds one to four named options, such as keeping a class, dropping it and swapping it. They share the student, the terms and the registration, which is the courses with no add date. Each has its own drops and added courses. These rules are proved.

- Adding or editing a course, or moving or canceling a change, leaves the other courses and the terms alone. Editing a course never adds one.
- Changing one option's adds or drops never changes another. Nor does making, renaming or deleting an option.
- All options have the same registration, and the same original bill, line by line. Entering, editing or removing a registered course does so in every option, and moves no other course's dates. Editing it keeps each option's drop of it.

These are only tested.

- One option is open, and both screens show it. Each has its final bill beside its name, and says whether it has a warning or a notice.
- Two options may add the same code, but a code that any option adds can't be registered. With several options, a course can't be switched between registered and added.
- After **Save and add another**, the next add starts on the date of the one that was just saved.
- **New option** opens one with no adds or drops, and **Copy option** opens a copy of the open one. Both go last, under the first free name of "Option 1", "Option 2" and so on. The open one can be renamed, or deleted unless it's the only one.
- Names are trimmed, have 1 to 30 characters (Unicode code points), and differ from each other and from "No changes", ignoring case.
- Each browser tab has its own open option, and a reload opens the first. When the open one goes, the one that was open before it opens again. But an edit in another tab makes this one forget which were open before, so the first option then opens, unless this tab has switched options since.

### Options side by side

With two or more options, the comparison begins with a table that has a column for each, and one for "No changes". Every column's warnings and notices are under it, and the open option's sheet follows, under its name. On a phone each row is a block, with a name over each figure. With one option, the sheet has no table and no option's name. That layout is only tested, and these rules are proved.

- A column's bill, credits and warnings are just what its option gives as a plan by itself, so the rules above hold in every option, open or not. "No changes" is the registration alone.
- **Lowest bill with no warning** marks the cheapest column that has no warning or notice, any that ties with it, and no other. So a marked column is never below a minimum, doesn't end with scholarships and no credits, and has no date outside the term. The footnote under a negative bill doesn't keep the mark off.
- **Same bill through** puts all of an option's changes off together, a day at a time. It gives the first change's last date before the final bill differs, and the next day's difference. If any change would pass the last day of classes first, it stops there, and only then gives the date alone.

Two parts of that last rule are only tested: that the figure it compares is the final bill, and any days on which every change is still before the term. It's also only tested that the sheet says "Every choice has a warning." when no column is marked.

### Home currency

A home currency is a code and a rate. It belongs to the student, and all options share it. These rules are proved.

- It never changes a figure in the school's currency, a warning or a mark.
- It can't be set to the school's currency. No edit to an option or a course changes it. Saving the terms removes it only if their currency changes, and then always does.
- A home bill is rounded to the nearest whole number, and a half goes away from zero.
- The original home bill plus each day's home adjustment equals the final home bill exactly. So does the original plus "Dated adjustments", or plus a column's difference.
- To make that so, a home adjustment or difference is the rounded bill after it, less the rounded bill before. It's within one unit of its exact worth, never has the opposite sign to the school's figure, and is zero when that is. It can differ from a calculator's answer: at 83.15, the bills are INR 1,083,445 and INR 994,640, so −$1,068.00 is −INR 88,805, and not −INR 88,804.

These are only tested.

- The code is three letters from A to Z, trimmed and shown in capitals. The rate is what one unit of the school's currency costs at home, from 0.0001 to 100,000, with up to four decimals. Saving with both blank removes the home currency.
- A point or a comma means the same in the school's bills, the home amounts and the rate. Their marks are those that the browser's region gives the school's currency. Beside a bill of $11,962.00, 25400 and 25,400 are the same rate, and 83,1 is refused. Beside US$11 962,00, the rate is 83,1 or 25 400, and one with a point is refused. A rate that's already saved keeps its worth in every region.
- A home amount goes under the original bill, the dated adjustments and the final bill, under each day's adjustment but not its lines, and under each column's final bill and difference. Everything else is in the school's currency alone. The sheet gives the rate once, under its first heading.

### Forms, undo and other tabs

These rules are only tested.

- Escape and a reload both ask before they throw away a half-filled form, though a phone's browser may not.
- Undo goes back a step at a time, until the page is reloaded or another tab changes the plan. Changing the home currency is one step, and so is making, renaming or deleting an option, but opening one isn't. Undoing or redoing an option's edit opens it.
- Every tab shows the same plan. Saving a form keeps what another tab has changed meanwhile, and if both change the same field, the last save wins.
- A course's form saves to the option that it was opened in. It's refused if that option is gone, or if another tab has removed or renamed the course.
- A home currency's code and rate go together. So if another tab changes either one, or the school's currency, a form that has been begun stops once to say so.

### Touches and double clicks

No date is saved that nobody chose. These rules are only tested.

- A tap on a slider or the chart moves the date, and so does a sideways drag.
- Scrolling never changes the plan. That goes for a touch that turns into a scroll, and for a finger that joins a scroll or stops the page's glide. A date that was being typed is kept.
- Closing a form or a question changes only what was saved or agreed to in it. A double click or tap on its button does just what one does, and so does one on Keep or Drop. Quick presses of Undo all count, and so do those of Delete option.

### Files and saved plans

It's proved that a file never opens if one of its options has the same course code twice, ignoring case and the spaces round it.

Other limits are checked as the page runs, whenever a form, a file or a saved plan is read. Those are the limits on amounts, credits and the home currency, that refunds shrink, that no two courses share a code, and that none is dropped before it's added. The number of options and their names are checked then, and at every edit.

It's only tested that starting a new student, opening a file or loading the example replaces every option. A new student and the example have just "Option 1" and no home currency. An older plan with no options opens as "Option 1", and one with no home currency opens with none.

## Working on it

These commands check a change. Some of the tests need Chromium, and the scripts need Python.

    stet prove
    stet test --scripts
    slow/plant_mistakes.py

The last one is slow. It plants mistakes in a clone of the last commit, and checks that the tests catch each one.

### The code

- site/src/rules has the calculations and their claims, with no vars or views. Start at statement.stet and minimums.stet. A `Plan` is one option by itself. `Choices`, in options.stet, holds them all and is what's saved, and most of its edits are in options/.
- site/src/state.stet has the saved choices, and every way to change them. words.stet, reasons.stet and rate_text.stet, beside it, have the wording that views share.
- site/src/views has the views, with their styles and tests beside them. dragging.stet has the controls that drag a date.
- Some code looks like a copy of what it checks, and has to stay apart from it, so that one slip can't change both. That goes for rules/policy.stet and every other `spec fn`, the slow bursar in rules/model.tests, the adviser's notes in rules/options_model.tests, and views/due_wording.tests.

The page uses Stet's look, data_table, undo, icons, dialog, menus, tabs, toasts, tooltips and shortcuts. It leaves out range_slider, since each date has one thumb, data_table's cards, which don't show the options' names on a phone, and uploads, since a plan's file is read at once and sent nowhere. Stet has no part for charts, so the chart is drawn here.

### The tests

The page tests share their steps in site/src/steps.tests. Most go by examples, and these go further.

- The bursar works out a bill a day at a time, and is a second opinion on every line of every day. Generated edits to the options are compared with the adviser's notes, including which courses are refused.
- For generated schools and baskets of up to six courses, with and without a home currency, a test reads back the warnings, the notices, each day's lines, both bills, the other dates, each effect's parts, and the chart's description and stripes. It compares them with the bursar's, and adds up the figures as they're shown. One plan is also read with the print styles. Another test does the same for the table, the tabs and the open sheet of two to four generated options.
- test/print_whole_sheet.py has Chromium print PDFs on Letter or A4, including a plan of ten pages or more, four options, the highest rate, and overlong words and amounts. Every word has to be drawn as often as it's on the sheet, inside the page and unclipped. It wouldn't notice text that's covered or too faint to read, or an awkward page break.
- Swipes of four kinds start on the chart and the sliders, and every button that closes a dialog is double-clicked over both. Two scripts in test/ tap and flick in real time. All touch is Chromium's emulation, and none was tried on a real phone.
- Random runs of typing, moving the term and another tab's moves are compared with where each date should be. Rates and home amounts are compared with the bill's marks in eleven regions, in dollars and euros.
