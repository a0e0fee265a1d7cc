import test_tabs { BrowserTab, css, open_tab, role, wait }
import ./errand { Errand }
import ./player {
  chosen_in, day_of, heading, is_hurried, is_paused, make_party_throw, narrow_by_taps, open_game,
  tab_to,
}
import ./reports { party_taps }

with test_tabs

test "the flight can be paused, hurried, thrown again and narrowed from the keyboard" {
  set_time_limit(10m)
  tab = open_game("/?cards=1000")
  wait(1s)
  tab.press("p")
  paused_on = day_of(tab)
  wait(1s)
  expect day_of(tab) == paused_on and is_paused(tab)
  tab.press("h")
  wait(1s)
  expect day_of(tab) > paused_on + 150.0
  tab.click("Throw again")
  expect day_of(tab) == F64(Errand.despina.opens)
  tab.press("c")
  expect heading(tab).contains("Throw 2") and not tab.is_checked("Postmaster aims")
  tab.press("?")
  expect tab.has_text(css("dialog"), "borrows some of its speed")
}

test "Hurry lasts through a new throw, which ends a pause, and each turns the other off" {
  tab = open_tab("/?cards=10000")
  for (keys, tempo) in [
    ("h r n", "hurried"), ("p", "paused"), ("r", "steady"), ("p h", "hurried"), ("h", "steady"),
    ("p w", "paused"),
  ] {
    for key in keys.words() { tab.press(key) }
    expect is_hurried(tab) == (tempo == "hurried") and is_paused(tab) == (tempo == "paused")
  }
}

// ## Held keys

fn hold(tab: BrowserTab, key: Str, repeats: Int) {
  tab.key_down(key)
  for _ in 0..repeats { tab.key_repeat(key) }
  tab.key_up(key)
}

test "a held W goes back one throw, a held N on one birthday, and a held P pauses" {
  set_time_limit(30m)
  tab = open_game()
  make_party_throw(tab)
  hold(tab, "w", 2)
  expect heading(tab).contains("Throw 2")
  tab.press("w")
  expect heading(tab).contains("Throw 1")
  hold(tab, "n", 2)
  expect heading(tab).contains("Galatea")
  hold(tab, "p", 1)
  expect is_paused(tab)
}

test "the arrows, Page Up and Page Down repeat while they're held" {
  tab = open_tab("/?cards=1000")
  tab.press("p")
  expect tab_to(tab, css(".bar"))
  tab.press("Home")
  for (key, repeats, date) in [
    ("right", 2, "12 Mar 2027"), ("PageUp", 2, "10 Jun 2027"), ("PageDown", 1, "11 Apr 2027"),
    ("left", 1, "9 Apr 2027"),
  ] {
    hold(tab, key, repeats)
    expect tab.texts(css("time")) == [date]
  }
}

// What any command changes, apart from the date.
fn settings_of(tab: BrowserTab) -> (Text, List<Text>, Int, List<Text?>) {
  tempos = ["Pause", "Hurry"].map(it => tab.attribute(css("[aria-label={it}]"), "aria-pressed"))
  (heading(tab), chosen_in(tab), tab.count(css("dialog")), tempos)
}

// The repeat comes late enough for the chart to have zoomed in, and the days to have run on.
fn expect_one_act(tab: BrowserTab, key: Str) {
  (before, first_day) = (settings_of(tab), day_of(tab))
  tab.key_down(key)
  expect settings_of(tab) != before or day_of(tab) < first_day
  wait(1750ms)
  (settings, day) = (settings_of(tab), day_of(tab))
  tab.key_repeat(key)
  tab.key_up(key)
  expect settings_of(tab) == settings and day_of(tab) >= day
  if tab.count(css("dialog")) > 0 { tab.press("escape") }
}

test "each command acts once, however long its key is held, or Enter on its button" {
  set_time_limit(30m)
  is_by_enter = each(false, true)
  tab = open_game("/?cards=1000")
  narrow_by_taps(tab, party_taps)
  for command in Command.all {
    if is_by_enter { tab.focus(role(:button, command.label)) }
    expect_one_act(tab, if is_by_enter { "enter" } else { command.keys })
  }

  tab.focus(role(:button, "Earth"))
  expect_one_act(tab, "enter")
}
