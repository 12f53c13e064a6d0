// How the page writes amounts, credits and dates.
import locale
import time { Date }
import ./rules/amounts { Credits, Money }
import ./rules/span { Span }
import ./state

pub fn money(amount: Money) -> Text {
  "{if amount < 0 { "−" } else { "" }}{locale.money(amount.abs(), state.terms.currency.code)}"
}

pub fn signed_money(amount: Money) -> Text {
  if amount > 0 { "+{money(amount)}" } else { money(amount) }
}

pub fn number(credits: Credits) -> Text {
  text = credits.text()
  text.strip_suffix(".0") else text
}

pub fn credits(count: Credits) -> Text {
  if count == 1 { "1 credit" } else { "{number(count)} credits" }
}

pub fn day(date: Date) -> Text { locale.date(date, :month_and_day) }

pub fn days(span: Span) -> Text {
  if span.first == span.last { day(span.first) } else { "{day(span.first)} – {day(span.last)}" }
}

pub fn weekday_and_day(date: Date) -> Text { "{locale.date(date, :short_weekday)}, {day(date)}" }

pub fn week(date: Date) -> Text {
  calendar = state.terms.calendar
  if date < calendar.first_day { return "before classes" }
  if date > calendar.last_day { "after the term" } else { "week {calendar.week_of(date)}" }
}

pub fn choose_a_date_in(span: Span) -> Text {
  "Choose a date from {locale.date(span.first)} to {locale.date(span.last)}."
}
