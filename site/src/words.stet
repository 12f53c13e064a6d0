// How the page writes amounts, credits and dates.
import locale
import time { Date }
import ./rules/amounts { Credits, Money }
import ./rules/home { HomeAmount }
import ./rules/span { Span, whole_term }
import ./state

pub const option_is_gone = "This option has been deleted or replaced in another tab."

// A brief amount leaves off its cents if it has none. It's never rounded.
pub fn money(amount: Money, is_brief: Bool = false) -> Text {
  decimals = if is_brief and amount % 1 == 0 { 0 } else { 2 }
  digits = locale.money(amount.abs(), state.terms.currency.code, decimals: decimals)
  if amount < 0 { "−{digits}" } else { digits }
}

pub fn signed_money(amount: Money, is_brief: Bool = false) -> Text {
  text = money(amount, is_brief: is_brief)
  if amount > 0 { "+{text}" } else { text }
}

// This is a number as a bill would have it, without the currency. Don't use `locale.number` or
// `locale.decimal_mark` beside a bill: some regions give plain numbers the opposite marks.
pub fn figure<N: Number>(amount: N, decimals: Int) -> Text {
  text = locale.money(amount, state.terms.currency.code, decimals: decimals)
  first = text.bytes.find_where(it => it.is_digit()) else panic("an amount has digits")
  last = text.bytes.find_last_where(it => it.is_digit()) else first
  text[first..=last]
}

pub fn home_money(code: Str, amount: HomeAmount) -> Text {
  text = "{code} {figure(amount.abs(), 0)}"
  if amount < 0 { "−{text}" } else { text }
}

pub fn signed_home_money(code: Str, amount: HomeAmount) -> Text {
  text = home_money(code, amount)
  if amount > 0 { "+{text}" } else { text }
}

pub fn effect(amount: Money) -> Text {
  if amount == 0 { return "doesn't change the bill" }
  if amount < 0 { "saves {money(-amount)}" } else { "costs {money(amount)} more" }
}

pub fn number(credits: Credits) -> Text {
  text = credits.text()
  text.strip_suffix(".0") else text
}

pub fn credits(count: Credits) -> Text {
  if count == 1 { "1 credit" } else { "{number(count)} credits" }
}

pub fn day(date: Date) -> Text {
  locale.date(
    date,
    if whole_term(state.terms).implies_year_of(date) { :month_and_day } else { :medium },
  )
}

pub fn days(span: Span) -> Text {
  if span.first == span.last { day(span.first) } else { "{day(span.first)} – {day(span.last)}" }
}

pub fn weekday_and_day(date: Date) -> Text { "{locale.date(date, :short_weekday)}, {day(date)}" }

pub fn week(date: Date) -> Text {
  calendar = state.terms.calendar
  if date < calendar.first_day { return "before classes" }
  if date > calendar.last_day { "after the term" } else { "week {calendar.week_of(date)}" }
}

pub fn choose_a_date_in(span: Span) -> Text {
  "Choose a date from {locale.date(span.first)} to {locale.date(span.last)}."
}
