import shading { vec2 }
import test_tabs { wait }
import time { Date }
import ./words
import ./player { counts, envelope_of, open_game, pause_on, point_on_chart }

with test_tabs

test "an envelope waits with no postmark until its launch date, and again after Throw again" {
  set_time_limit(10m)
  tab = open_game("/")
  waiting: List<Text> = ["To be thrown 22 May, 06:00, at 6.3064 km/s", "Waiting on the launcher."]
  pause_on(tab, Date { year: 2027, month: 3, day: 9 })
  expect envelope_of(tab) == waiting and counts(tab) == [100_000, 0, 0, 0]
  pause_on(tab, Date { year: 2027, month: 5, day: 21 })
  expect envelope_of(tab) == waiting
  pause_on(tab, Date { year: 2027, month: 5, day: 22 })
  expect envelope_of(tab)
    == ["Thrown 22 May, 06:00, at 6.3064 km/s", "Earth 22 May 2027", "On its way to Despina."]
  tab.click("Throw again")
  pause_on(tab, Date { year: 2027, month: 3, day: 9 })
  expect envelope_of(tab) == waiting
}

test "all across the chart, a card is shown as thrown just when its launch date has come" {
  set_time_limit(10m)
  tab = open_game("/?cards=1000")
  pause_on(tab, Date { year: 2027, month: 5, day: 9 })

  // The batch has 40 columns, three days apart from 10 Mar, so the 21st is thrown today at noon.
  for column in 0..40 {
    point_on_chart(tab, vec2((F32(column) + 0.5) / 40, 0.5))
    wait(750ms)
    (lines, launch_day) = (envelope_of(tab), 68 + column * 3)
    if column <= 20 {
      expect lines[0].starts_with("Thrown {words.day_and_month(launch_day)}, 12:00")
      expect lines[1] == "Earth {words.date(launch_day)}"
    } else {
      expect lines[0].starts_with("To be thrown {words.day_and_month(launch_day)}, 12:00")
      expect lines[1..] == ["Waiting on the launcher."]
    }
  }
}
