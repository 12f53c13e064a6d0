// Compares the statement with a slow bursar, who goes through the term a day at a time with a
// roster, counts in whole cents, and shares no code with the rules.
import time { Date }
import ../example { lakeside, spring }
import ./amounts { Credits, Money }
import ./courses { Course, Mode }
import ./statement { Statement }
import ./terms { Terms, Tuition }

// These days are on each side of Lakeside's deadlines, and are few so that changes often share one.
const days_into_term = [0, 6, 7, 13, 14, 20, 21, 27, 28, 41, 42]

type Pick = Int where 0 <= it < days_into_term.size
type Halves = Int where 0 <= it <= 14
data Entry { halves: Halves, fee_cents: u16, mode: Mode, added: Pick?, dropped: Pick? }

fn Entry.starts(self) -> Int? { @added.map(pick => days_into_term[pick]) }

fn Entry.ends(self) -> Int? {
  @dropped.map(pick => max(days_into_term[pick], @starts() else 0))
}

fn date(day: Int) -> Date { spring(1, 18).plus_days(day) else panic("that's in 2027") }

fn Entry.course(self) -> Course {
  Course {
    code: "ANY",
    credits: Credits.units(@halves * 5),
    mode: @mode,
    fee: Money.units(@fee_cents),
    added: @starts().map(date),
    dropped: @ends().map(date),
  }
}

fn halves_of(roster: [Entry]) -> Int { roster.sum(entry => entry.halves) }

fn tuition_cents(halves: Int) -> Int {
  if halves < 24 { (halves * 105_033 + 1) / 2 } else { 1_440_000 + max(halves - 36, 0) * 40_000 }
}

table refund_rate(day: Int) -> Int {
  0..=6   => 100
  7..=13  => 80
  14..=20 => 60
  21..=27 => 40
  else    => 0
}

fn roster_on(entries: [Entry], day: Int) -> List<Entry> {
  entries.filter(entry => (entry.starts() else -1) <= day < (entry.ends() else 999))
}

fn bursars_total(entries: [Entry]) -> Int {
  first = roster_on(entries, -1)
  var cents = tuition_cents(halves_of(first)) + first.sum(entry => Int(entry.fee_cents))
  for day in 0..50 {
    (yesterday, today) = (roster_on(entries, day - 1), roster_on(entries, day))
    rise = tuition_cents(halves_of(today)) - tuition_cents(halves_of(yesterday))
    cents += if rise > 0 { rise } else { -((50 - rise * refund_rate(day)) / 100) }
    for entry in today.filter(it => it.starts() == day) {
      cents += Int(entry.fee_cents) + if day > 13 { 7500 } else { 0 }
    }

    left = yesterday.filter(it => it.ends() == day).sum(entry => Int(entry.fee_cents))
    cents -= (left * refund_rate(day) + 50) / 100
  }

  // These two are owed by anyone who qualifies on the last day to get them back, or later.
  daily = List.filled_by(50, day => halves_of(roster_on(entries, day)))
  if daily[6..].any(halves => halves > 0) { cents += 42_500 }
  if daily[13..].any(halves => halves >= 12) { cents += 138_000 }

  at_census = daily[41]
  cents - if at_census >= 24 { 350_000 } else { at_census * 12_500 }
}

test "the final bill is the one that a slow bursar reaches" (entries: List<Entry>) {
  // An odd price makes the refunds round.
  terms = Terms {
    ..lakeside(),
    tuition: Tuition { ..lakeside().tuition, per_credit_below: 1050.33 },
  }

  statement = Statement(terms, entries.map(entry => entry.course()))
  expect statement.final.total().units == bursars_total(entries)
}
