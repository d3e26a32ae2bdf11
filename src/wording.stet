// How dates and amounts are written for people.
import time
import ./readings { date_of }

pub fn month_name(month: time.Month) -> Str { time.month_names[month - 1][..3] }

pub fn long_date(day: time.DayNumber) -> Text {
  date = date_of(day)
  "{date.day} {month_name(date.month)} {date.year}"
}

pub fn quantity(amount: Int, unit: Str) -> Text {
  "{amount.with_commas().replace("-", "−")} {unit}"
}

pub fn day_count(days: Int) -> Text { days.with_noun("day", "days") }
