# Tuition Before You Register

A course basket for an international student and their adviser. It shows the term's bill, and what adding or dropping a class on a given date would do to it. It's a web page with no server, and the plan stays in the browser.

It's written in Stet, whose pages are experimental. It has been tried only in Chromium.

    stet run --watch    # serves the page, and needs Node 22.15 or later
    stet prove
    stet test           # some of the tests need Chromium
    stet release        # writes the site to site/dist

## Using it

The first visit opens a made-up example, in which a student drops chemistry in the third week.

1. **Edit terms** to enter the school's prices, deadlines, scholarships and credit minimums.
2. **Add a course** for each one on the registration. Then press **Drop** beside one, or add another with a later date.
3. **Slide the date.** The chart shows what that change does to the bill on every day, and is striped where the plan would fall below a minimum.
4. **Print** the comparison. It has both bills, the warnings, the reason for each adjustment, and what other dates would cost.

**File** starts a new student, or saves a plan to open later. Undo goes back a step at a time, until the page is reloaded or another tab changes the plan.

## The rules that it keeps

These are proved for any terms, courses and dates, in site/src/rules. They say nothing of a sum that's too large for 64 bits, which stops with an error.

- **A drop that stays within the flat-rate range refunds no tuition.** If the credits are in the range before and after a day's changes, that day's tuition adjustment is zero.
- **Falling below a stated minimum always brings a warning, even when it saves money.** Every point in the term at which total or in-person credits are short is covered by a warning with the right number of credits, and no other point is.
- **The original bill plus the dated adjustments equals the final bill exactly.** Each day that has an add or a drop has one adjustment.
- A rise in the price of tuition is charged in full, and a fall is refunded at that day's rate, to the nearest cent. The rate never grows as the days pass, and fewer credits never have a higher price.
- No order of adds and drops charges insurance or term fees twice.

The claims and the code share one definition of which courses are held on a day, and one of the price outside the flat range. Those two are only tested. So are the amounts of fees, when insurance is charged or refunded, how scholarships move, and the outlook for other dates. The final bill is also compared with a slow day-by-day model, on generated baskets at one school.

Nothing that's drawn is proved. Page tests read back the figures, warnings, bars and printout, and try the forms, dragging, undo, files and two tabs at once.

## How it reads a school's terms

The brief leaves these open, and schools differ, so check them against yours. The page gives an estimate, and not a bill or immigration advice.

- A day's adds and drops are priced together, so a swap of equal credits on one day costs no tuition and leaves no gap. A change counts from its own day, and a deadline includes its day.
- A refund is a share of the fall in price, and half a cent rounds up. Credits that are added back later are charged in full.
- A load below the flat-rate range is priced by the credit, but never above the flat rate.
- Term fees come back only if every credit is dropped while the refund is 100%.
- Insurance is charged from its stated credits up. Below them, it comes back only through its own deadline.
- A scholarship follows the credits through the census date, and is then fixed. If scholarships outweigh the charges, the bill is shown as negative.
- A course is either in person or online. Enter a hybrid one as whichever the school counts it.
- The warnings know of no exemptions, such as an approved reduced load.
- A term lasts up to a year, and its deadlines fall within it or the 120 days before. Moving the term doesn't move the adds and drops, and any that end up outside it are marked.

## The code

- site/src/rules has the rules and their claims, with no vars or views. Start at statement.stet and minimums.stet.
- site/src/state.stet has the saved plan, and every way to change it.
- site/src/views has the views, each with its styles and tests beside it.

It uses Stet's look, data_table, undo, icons, dialog, menus, tabs, toasts, tooltips and shortcuts. It leaves out range_slider, since each date has one thumb, and uploads, since a plan's file is read at once and sent nowhere. Stet has no part for charts, so that's drawn here.
