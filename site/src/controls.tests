import test_tabs { BrowserTab, css, open_tab }
import ./player { heading, make_party_throw, open_game, tab_to }

with test_tabs

fn hold(tab: BrowserTab, key: Str, repeats: Int) {
  tab.key_down(key)
  for _ in 0..repeats { tab.key_repeat(key) }
  tab.key_up(key)
}

test "a held W goes back one throw, a held N on one birthday, and a held P pauses" {
  set_time_limit(30m)
  tab = open_game()
  make_party_throw(tab)
  hold(tab, "w", 2)
  expect heading(tab).contains("Throw 2")
  tab.press("w")
  expect heading(tab).contains("Throw 1")
  hold(tab, "n", 2)
  expect heading(tab).contains("Galatea")
  hold(tab, "p", 1)
  expect tab.attribute("Pause", "aria-pressed") == "true"
}

test "the arrows, Page Up and Page Down repeat while they're held" {
  tab = open_tab("/?cards=1000")
  tab.press("p")
  expect tab_to(tab, css(".bar"))
  tab.press("Home")
  for (key, repeats, date) in [
    ("right", 2, "12 Mar 2027"), ("PageUp", 2, "10 Jun 2027"), ("PageDown", 1, "11 Apr 2027"),
    ("left", 1, "9 Apr 2027"),
  ] {
    hold(tab, key, repeats)
    expect tab.texts(css("time")) == [date]
  }
}
