// How the page words its dates and numbers.
import time { Date }
import ./card { Card }
import ./errand { Errand }
import ./launch { Launch, Second, Speed, seconds_per_day }
import ./planets

pub const day_zero = Date { year: 2027, month: 1, day: 1 }

pub fn date_of(day: Int) -> Date { Date.from_day_number(day_zero.day_number() + day) }

pub fn day_and_month(day: Int) -> Text {
  "{date_of(day).day} {time.month_names[date_of(day).month - 1].first_bytes(3)}"
}

pub fn date(day: Int) -> Text { "{day_and_month(day)} {date_of(day).year}" }

expect date(0) == "1 Jan 2027" and date(424) == "29 Feb 2028"

// The time of day is given once a batch's launches `span` only a few days.
pub fn moment(second: Second, span: Int) -> Text {
  day = second / seconds_per_day
  if span > 10 * seconds_per_day { return date(day) }
  minutes = Int(second % seconds_per_day / 60)
  "{day_and_month(day)}, {(minutes / 60).zero_pad(2)}:{(minutes % 60).zero_pad(2)}"
}

// The less that a batch's speeds `span`, the more digits it takes to tell them apart.
pub fn speed(value: Speed, span: Int) -> Text {
  digits = if span > 500_000 { 2 } else if span > 50_000 { 3 } else { 4 }
  "{(F64(value) / 1e6).to_fixed(digits)} km/s"
}

expect moment(90_300, 9_000_000) == "2 Jan 2027" and moment(90_300, 9000) == "2 Jan, 01:05"
expect speed(5_432_100, 900_000) == "5.43 km/s" and speed(5_432_100, 900) == "5.4321 km/s"

pub fn launch_of(launch: Launch) -> Text { "{moment(launch.time, 0)}, at {speed(launch.speed, 0)}" }

pub fn delivery_to(errand: Errand) -> Text { "Delivered on {errand.friend}'s birthday!" }

pub fn news_of(card: Card, errand: Errand) -> Text {
  (nearest, envelope) = (card.nearest, card.envelope)
  timing = lateness(nearest.day - errand.birthday)
  match (envelope.fate, envelope.beside) {
    (:flying, _) => "On its way to {errand.friend}."
    (:delivered, _) => delivery_to(errand)
    (:crashed, some(:neptune)) => "Crashed into Neptune, {timing}."
    (:crashed, some(planet)) => "Crashed into {planet.label}."
    (:crashed, none) => "Crashed into the Sun."
    (:lost, _) => "Lost. It missed by {distance(nearest.distance)}, {timing}."
  }
}

fn lateness(days: Int) -> Text {
  if days == 0 { return "on the day" }
  "{days.abs().with_noun("day", "days")} {if days < 0 { "early" } else { "late" }}"
}

fn distance(au: F32) -> Text {
  kilometers = F64(au) * planets.kilometers_per_au
  if kilometers < 1e6 { return "{kilometers.to_int_clamped().with_commas()} km" }
  "{(kilometers / 1e6).to_fixed(0)} million km"
}

expect lateness(-1) == "1 day early"
  and lateness(0) == "on the day"
  and lateness(2) == "2 days late"

expect distance(0.001) == "149,597 km" and distance(2) == "299 million km"
