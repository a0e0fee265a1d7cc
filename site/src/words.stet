// How the page words its dates and numbers.
import time { Date }

pub const day_zero = Date { year: 2027, month: 1, day: 1 }

pub fn date_of(day: Int) -> Date { Date.from_day_number(day_zero.day_number() + day) }

pub fn day_and_month(day: Int) -> Text {
  "{date_of(day).day} {time.month_names[date_of(day).month - 1].first_bytes(3)}"
}

pub fn date(day: Int) -> Text { "{day_and_month(day)} {date_of(day).year}" }

expect date(0) == "1 Jan 2027" and date(424) == "29 Feb 2028"
