# Tuition Before You Register

A course basket for an international student and their adviser. It shows the term's bill, and what adding or dropping a class on a given date would do to it. It's a web page with no server, and the plan stays in the browser.

It's written in Stet, whose pages are experimental. It's meant for Chromium, and has been tried only there.

    stet run --watch    # serves the page, and needs Node 22.15 or later
    stet prove
    stet test --scripts # some of the tests need Chromium, and the scripts need Python
    stet release        # writes the site to site/dist

## Five rules from the owner

The figures are the example's.

1. **Replaced credits are charged once.** When the price rises after a fall, only what was refunded for that part of the price is charged. The latest fall is undone first, and then earlier ones. If only part of a fall is undone, its refund is worked out again on what's left of it, at its own day's rate, and the difference is charged. Any price above the highest so far is charged in full. When less than the rise is charged, the reason under Tuition gives the rise, and how much of it the school had already kept.
2. **A change's effect says what it rests on.** The day's part is that day's adjustment with the change, less that day's adjustment without it, and the later part is the rest. Whenever the later part isn't zero, both are given, over the chart and above that change's other dates on the sheet. The whole effect comes first, so for dropping MATH 221 on Jan 20 the sheet says "As planned, it saves $1,140.00. That's $0.00 on Jan 20, and −$1,140.00 through later adds and drops."
3. **Scholarships stay fixed after the census, even for a student who leaves.** A school may take them back, and the bill doesn't allow for that. So whenever a plan ends with no credits and its final bill still has scholarships, a notice with the credit warnings, on the page and on paper, gives the bill without them, whatever the minimums are.
4. **Part-time tuition is capped at the flat rate,** so 11 credits at $1,400 cost $14,400. The terms in words always say so.
5. **Both notices keep the mark off a column.** A column that has the notice about scholarships at risk, or the one about a date outside the term, is never marked "Lowest bill with no warning". The footnote under a negative bill doesn't keep it off.

## Using it

The first visit opens a made-up example, in which a student drops chemistry in the third week.

1. **Edit terms** to enter the school's prices, deadlines, scholarships and credit minimums.
2. **Add a course** for each one on the registration. Then press **Drop** beside one, or add another with a later date.
3. **Slide the date.** The chart shows what that change does to the bill on every day, and is striped where the plan would fall below a minimum.
4. **Copy option** or **New option** to try another answer, and keep this one.
5. **Home currency** adds what the bill comes to in the family's money.
6. **Print** the comparison. It has any options side by side, both bills, the warnings, the reason for each adjustment, and what other dates would cost. All of it prints, however many pages that takes.

**File** starts a new student, or saves a plan to open later. Undo goes back a step at a time, until the page is reloaded or another tab changes the plan. Escape and a reload both ask before they throw away a half-filled form, though a phone's browser may not.

Every tab shows the same plan. Saving a form keeps what another tab has changed meanwhile, and a course that has been removed or renamed there can't be saved. If two tabs change the same field, the last save wins.

No date is saved that nobody chose:

- **Scrolling never changes the plan.** A tap on a slider or the chart moves the date, and so does a sideways drag. A touch that turns into a scroll doesn't, and nor does a finger that joins a scroll or stops the page's glide. A date that was being typed is kept.
- **Closing a form or a question changes only what was saved or agreed to in it.** A double click or tap on its button does just what one does, and so does one on Keep or Drop. Quick presses of Undo all count, and so do those of Delete option.
- **Move the other dates with the first day** leaves any date that's been typed since the form opened, or since the button was last pressed. Every other date ends as far from the first day as it was before that was changed, even if another tab has moved the term meanwhile. The button is off when it has nothing to move.
- After **Save and add another**, the next add starts on the date of the one that was just saved.

## Options

A plan holds one to four named options, such as keeping a class, dropping it and swapping it. One is open, and both screens show it. Each has its final bill beside its name, and says whether it has a warning or a notice. Older plans and files, the example and a new student have just "Option 1".

- **Options share the student, the terms and the registration,** which is the courses with no add date. Editing or removing one of those does so in every option. Each option has its own drops and added courses, and changing them never changes another.
- Two options may add the same code, but a code that any option adds can't be registered. With several options, a course can't be switched between registered and added.
- **New option** opens one with no adds or drops, and **Copy option** opens a copy of the open one. Both go last, under the first free name of "Option 1", "Option 2" and so on. The open one can be renamed, or deleted unless it's the only one.
- Names are trimmed, have 1 to 30 characters (Unicode code points), and differ from each other and from "No changes", ignoring case.
- Making, renaming or deleting an option is a step to undo, but opening one isn't. Undoing or redoing an option's edit opens it.
- Each browser tab has its own open option, and a reload opens the first. When the open one goes, the one that was open before it opens again. But an edit in another tab makes this one forget which were open before, so the first option then opens, unless this tab has switched options since.
- A course's form saves to the option that it was opened in, and is refused if that's gone. Starting a new student, opening a file or loading the example replaces every option.

With two or more options, the comparison begins with **Options side by side**, which has a column for "No changes" and one for each option. A column's bill, credits and warnings are just what that option gives as a plan by itself. On a phone each row is a block, with a name over each figure. The open option's sheet follows, under its name. With one option, the sheet has no table and no option's name.

- **Same bill through** puts all of an option's changes off together, a day at a time. It gives the first change's last date before the final bill differs, and the difference. If any change would pass the last day of classes first, it stops there and gives the date alone.
- Every column's warnings and notices are under the table. The cheapest column that has none is marked **Lowest bill with no warning**, and so is any that ties with it. If there's no such column, the sheet says "Every choice has a warning."

## Home currency

**Home currency** takes a code and a rate, so that the family can read the bill in its own money. It never changes a figure in the school's currency, a warning or a mark.

- The code is three letters from A to Z, trimmed and shown in capitals, and can't be the school's. The rate is what one unit of the school's currency costs at home, from 0.0001 to 100,000, with up to four decimals. Saving with both blank removes it.
- **A point or a comma means the same in the school's bills, the home amounts and the rate.** Their marks are those that the browser's region gives the school's currency. Beside a bill of $11,962.00, 25400 and 25,400 are the same rate, and 83,1 is refused. Beside US$11 962,00, the rate is 83,1 or 25 400, and one with a point is refused. A rate that's already saved keeps its worth in every region.
- It belongs to the student, and all options share it. Changing it is one step to undo. A new student, the example and older plans have none, and changing the school's currency removes it.
- A code and its rate go together. So if another tab changes either one, or the school's currency, a form that has been begun stops once to say so.
- A home amount goes under the original bill, the dated adjustments and the final bill, under each day's adjustment but not its lines, and under each column's final bill and difference. Everything else is in the school's currency alone. The sheet gives the rate once, under its first heading.
- Home amounts are whole numbers. A bill is rounded to the nearest, and a half goes away from zero.
- **Home amounts add up exactly too,** as the brief asks of every bill. So an adjustment or a difference isn't rounded by itself: it's the rounded bill after it, less the rounded bill before. That can be one unit from what a calculator gives, as the owner has agreed. At 83.15, the example's bills are INR 1,083,445 and INR 994,640, so its −$1,068.00 is −INR 88,805, and not −INR 88,804.

## The rules that it keeps

### Proved

These are proved for any terms, courses and dates, in site/src/rules.

#### The bill

- **A drop that stays within the flat-rate range refunds no tuition.** If the credits are in the range before and after a day's changes, that day's tuition adjustment is zero.
- **The original bill plus the dated adjustments equals the final bill exactly,** in total and on each line. Each day that has an add or a drop has one adjustment, and its lines add up to it.
- Each line of the original bill is the school's price for the courses on the registration.
- **Tuition is never less than the price of the credits that remain, and never more than the price of the most credits held** at registration or at the end of any day so far. That holds after each day's adjustment, and on the final bill.
- A fall in the price of tuition is refunded at that day's rate, to the nearest cent, and a rise is charged as rule 1 says. The refund rate never grows as the days pass, and fewer credits never have a higher price. The final tuition is the school's price for the final credits, plus what wasn't refunded.
- An add is charged its course's fee, and the late-add fee if it's late. A drop gets its course's fee back at the day's rate, unless the school keeps it, and never gets back more. The fees of the remaining courses are always charged in full.
- Insurance is on the final bill if the student needs it at the end, or still needed it as a day began after its refund deadline. Term fees are on it if the student has credits at the end, or still had some as a day began with a refund below 100%. Neither is charged otherwise, or twice.
- Scholarships follow the credits through the census, or all term if that's blank. No add or drop after the census moves them.

#### Warnings

- **Falling below a stated minimum always brings a warning, even when it saves money.** Whenever total or in-person credits are short, at registration or after a day's changes, a warning covers that time and has the right number of credits. No other time has one.
- Rule 3's notice is raised when a plan ends with no credits and its bill has scholarships, and at no other time. Its figures are those scholarships, and the bill without them.

#### Other dates for an add or a drop

- Each date has the final bill and the "Met" or "Not met" that moving the change there would give. Its effect is that bill less the bill without the change.
- The dates begin no later than the first day of classes or any deadline, and run to the last day. Each is there once, unless it would put a course's drop before its add.
- **An effect's two parts add up to it exactly,** and the day's part is as rule 2 says. That the rest all comes on later days is only tested.

#### Edits and options

- Adding or editing a course, or moving or canceling a change, leaves the other courses and the terms alone. Editing a course never adds one.
- **Changing one option's adds or drops never changes another.** Nor does making, renaming or deleting an option.
- **All options have the same registration, and the same original bill,** line by line. Entering, editing or removing a registered course does so in every option, and moves no other course's dates. Editing it keeps each option's drop of it.
- **A column's bill, credits and warnings are just what its option gives as a plan by itself,** so the rules above hold in every option, open or not. "No changes" is the registration alone.
- **A marked column never has a warning.** It's never below a minimum, doesn't end with scholarships and no credits, and has no date outside the term. Of the columns like that, the cheapest are marked, and no others. For this, the term begins four days before the first day of classes, or before the earliest deadline if that's sooner. That it begins no earlier is only tested.
- "Same bill through" puts no change past the last day of classes, and gives a date with no amount only at that limit. The figure that it compares is the same through its date, and differs the next day by the amount that's given. That this figure is the final bill is only tested, and so are any days on which every change is still before the term.
- A file never opens if one of its options has the same course code twice, ignoring case and the spaces round it.

#### Home currency

- **A home currency never changes a figure in the school's currency, a warning or a mark.**
- No edit to an option or a course changes it. Saving the terms removes it only if their currency changes, and then always does. It can't be set to the school's currency.
- **The original home bill plus each day's home adjustment equals the final home bill exactly.** So does the original plus "Dated adjustments", or plus a column's difference.
- A home bill is rounded to the nearest whole number, with a half away from zero. A home adjustment or difference is within one unit of its exact worth, never has the opposite sign to the school's figure, and is zero when that is.

#### Where the proofs stop

- They cover the calculations, and not the page round them. Reading what's typed, which courses and names are refused, saving, undo, other tabs, handing the right plan to the rules, and all that's drawn or printed are only tested.
- They show that the bill follows this project's reading of the terms, given below, and not that a school reads them that way.
- They say nothing of a sum that's too large for 64 bits, which stops with an error.

### Checked as it runs

The limits on amounts, credits and deadlines are checked whenever a form, a file or a saved plan is read. So is it that refunds shrink, that no two courses share a code, and that none is dropped before it's added. That there are one to four options, with different names of the right length, is checked then and at every edit. A home currency's code and rate are checked whenever they're read, and so is it that the code isn't the school's.

### Only tested

- **What the student sees.** For generated schools and baskets of up to six courses, a page test reads back every warning, every notice of scholarships at risk or of a date outside the term, each day's lines, both bills, every row of the other dates, each effect's two parts, and the chart's description and stripes. It does so with and without a home currency, whose amounts it reads too. It compares them with a slow day-by-day model, and adds up the figures as they're shown. The sheet is read in the same way with its print styles, for one plan.
- **The options side by side.** For two to four generated options, a page test reads back every cell and its home amount, the marks, each column's warnings and notices, each option's tab and the open one's sheet, and compares them with the same model. Generated edits to the options are compared with a slow adviser's notes, including which courses are refused.
- **The whole comparison reaches paper.** test/print_whole_sheet.py has Chromium print PDFs of the example, a plan of ten pages or more, four options, home amounts up to the highest rate, and plans with overlong words, names and amounts, on Letter or A4. Every word of the sheet has to be drawn there as often as it's on the sheet, inside the page and unclipped. It wouldn't notice text that's covered or too faint to read, or an awkward page break.
- **No date or rate is saved unasked.** Swipes of four kinds from the chart and the sliders have to leave the page as it was. Every button that closes a dialog is double-clicked over the chart and over a slider. test/double_tap.py and test/stop_a_glide.py tap and flick in real time. All touch is Chromium's emulation, and none was tried on a real phone. Random runs of typing, moving the term and another tab's moves are compared with where each date should be. Rates and home amounts are compared with the bill's marks in eleven regions, in dollars and euros.
- **The rest of the page,** by examples: the wording of reasons and terms, the table of courses, the size and place of bars, adding and editing courses, naming and opening options, entering a home currency and the sentence about its rate, older files, the forms, dragging, undo, files, two tabs at once, which dates have a year, and printing or leaving with a form open or a date half typed.

The same model is a second opinion on the proved bill, for every line of every day. slow/plant_mistakes.py plants mistakes in the views and the rules, and checks that tests catch each one.

## How it reads a school's terms

The brief leaves these open, and schools differ, so check them against yours. The page gives an estimate, and not a bill or immigration advice.

- A day's adds and drops are priced together, so a swap of equal credits on one day costs no tuition and leaves no gap. A change counts from its own day, and a deadline includes its day.
- A refund is a share of the fall in price, and half a cent rounds up.
- The fees of the courses that are dropped on one day are added up before their refund is rounded.
- Term fees come back only if every credit is dropped while the refund is 100%.
- Insurance is charged from its stated credits up. Below them, it comes back only through its own deadline.
- A scholarship follows the credits through the census date, and is then fixed. If scholarships outweigh the charges, the bill is shown as negative.
- A course is either in person or online. Enter a hybrid one as whichever the school counts it.
- The warnings know of no exemptions, such as an approved reduced load.
- A term lasts up to a year, and its deadlines fall within it or the 120 days before. Moving the term doesn't move the adds and drops, and any that end up outside it are marked, on paper too. A date has its year if it's outside the term, or if the term has two of that name.

## The code

- site/src/rules has the rules and their claims, with no vars or views. Start at statement.stet and minimums.stet. falls.stet decides what a rise is charged, policy.stet says what's owed, for the claims, and model.tests has the slow model. A `Plan` is one option by itself. options.stet has `Choices`, which holds them all and is what's saved, and side_by_side.stet and putting_off.stet work out the table. home.stet works out the home amounts.
- The claims have their own definitions of which courses are held and of each price, and the code is proved to agree with those. Keep the two apart.
- site/src/state.stet has the saved plan, and every way to change it.
- site/src/views has the views, each with its styles and tests beside it.

It uses Stet's look, data_table, undo, icons, dialog, menus, tabs, toasts, tooltips and shortcuts. It leaves out range_slider, since each date has one thumb, data_table's cards, which didn't show the options' names on a phone, and uploads, since a plan's file is read at once and sent nowhere. Stet has no part for charts, so that's drawn here.
