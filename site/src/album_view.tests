import test_tabs { BrowserTab, css, open_tab, wait }
import ./player {
  album_of, chosen_in, counts, finish_flight, go_to_birthday, heading, kept_rows, list_of,
  make_party_throw, narrow_by_taps, open_game,
}
import ./reports { party_taps }

with test_tabs

const both_ways: List<Text> = ["Despina's E J S N", "Despina's E J S U N"]

fn notices(tab: BrowserTab, words: Str) -> Int { tab.count(css(".toast"), showing: words) }

fn empty_album(tab: BrowserTab, answer: Str = "Empty it") {
  for button in ["Album", "Empty the album", answer, "Close"] { tab.click(button) }
}

// As in `open_game`, nothing is drawn.
fn reload(tab: BrowserTab) {
  tab.reload()
  tab.set_gpu_drawing(false)
  wait(500ms)
}

test "the album opens by a button or a key, and a friend's name starts that birthday" {
  tab = open_tab("/?cards=1000")
  tab.click("Album")
  expect tab.texts(css(".album h3")) == ["Despina", "Galatea", "Proteus", "Larissa", "Thalassa"]
  expect tab.is_disabled("Empty the album")
  tab.click("Close")
  tab.press("c")
  tab.press("a")
  tab.click("Proteus")
  expect heading(tab) == "For Proteus, on Neptune Throw 1, to arrive on 19 Sep 2039"
  expect tab.count(css("dialog")) == 0 and tab.is_disabled("Widen")
  tab.press("?")
  expect tab.has_text(css("dialog"), "Choose a row")
    and tab.has_text(css("dialog"), "the album keeps")
  tab.press("escape")
  tab.resize(390, 800)
  tab.press("?")
  expect tab.bounding_box(css("dialog h2")).y > 0.0
    and not tab.overflows_horizontally(css("dialog"))
}

test "a delivery is kept through a reload, and its entry throws the same batch again" {
  set_time_limit(100m)
  tab = open_game("/")
  narrow_by_taps(tab, party_taps)
  finish_flight(tab)
  (rows, delivered) = (list_of(tab), counts(tab)[1])
  expect (delivered - 155).abs() <= 10 and rows.sum(row => row.delivered) == delivered
  expect rows[0].is_about("E J S U N", 17_106, delivered: 108, within: 10)
  expect rows[1].is_about("E J S N", 12_530, delivered: 47, within: 10)
  expect notices(tab, "New in the album for Despina: Earth, Jupiter, Saturn") == 1
  expect album_of(tab) == both_ways and kept_rows(tab) == ["E J S U N", "E J S N"]

  tab.click("Dismiss")
  tab.click("Throw again")
  finish_flight(tab)
  expect counts(tab)[1] == delivered and album_of(tab) == both_ways and notices(tab, "") == 0

  reload(tab)
  tab.click("Next birthday")
  tab.click("Album")
  tab.click("Open Despina's Earth, Jupiter, Saturn, Neptune")
  expect heading(tab) == "For Despina, on Neptune Throw 3, to arrive on 14 Sep 2029"
  expect chosen_in(tab) == ["Earth, Jupiter, Saturn, Neptune"]
  expect not tab.is_checked("Postmaster aims")
  finish_flight(tab)
  expect counts(tab)[1] == delivered and list_of(tab) == rows

  for _ in 0..2 { tab.click("Widen") }
  expect tab.texts(css(".axis span")) == ["4.80 km/s", "7.60 km/s", "9 Mar 2027", "7 Jul 2027"]
  expect tab.is_disabled("Widen")
}

test "the postmaster's delivery is kept once he's turned off, and two tabs share the album" {
  set_time_limit(100m)
  (first, second) = (open_game(), open_game("/"))
  second.press("p")
  narrow_by_taps(first, party_taps)
  finish_flight(first)

  second.click("Album")
  second.click("Larissa")
  finish_flight(second, :larissa)
  expect counts(second)[1] == 1 and list_of(second)[0].is_about("E J N", 606, delivered: 1)
  expect second.is_visible("Larissa writes: “It came, and on the very day!”")
  expect album_of(second) == both_ways and kept_rows(second).is_empty()
  second.click("Postmaster aims")
  expect heading(second).contains("Throw 1") and kept_rows(second) == ["E J N"]
  second.click("Album")
  expect second.texts(css(".album .news")).last() == "Delivered on Larissa's birthday!"

  for tab in [first, second] {
    reload(tab)
    expect album_of(tab) == both_ways + ["Larissa's E J N"]
    tab.close()
  }
}

test "a delivery is kept even if the key that turns the postmaster off throws the next batch" {
  set_time_limit(30m)
  tab = open_game()
  narrow_by_taps(tab, party_taps)
  tab.click("Postmaster aims")
  finish_flight(tab)
  expect counts(tab)[1] > 0 and album_of(tab).is_empty()
  tab.press("c")
  expect heading(tab).contains("Throw 4") and album_of(tab) == both_ways

  // This batch delivers other cards by the same ways, and they replace nothing.
  tab.press("a")
  envelopes = tab.texts(css(".album .envelope"))
  tab.press("escape")
  finish_flight(tab)
  tab.press("a")
  expect counts(tab)[1] > 50 and tab.texts(css(".album .envelope")) == envelopes

  // It fits a phone, and opens at the page's present size.
  tab.visit("/?cards=2000")
  tab.set_gpu_drawing(false)
  tab.resize(390, 800)
  tab.click("Album")
  expect not tab.overflows_horizontally(css("html"))
    and not tab.overflows_horizontally(css(".album"))
  tab.tap("Open Despina's Earth, Jupiter, Saturn, Uranus, Neptune")
  wait(500ms)
  expect heading(tab).contains("Throw 3") and counts(tab).sum() == 2000
}

test "turning the postmaster off keeps what's on show at once, even with no GPU to draw a frame" {
  set_time_limit(30m)
  tab = open_game()
  make_party_throw(tab)
  tab.click("Postmaster aims")
  go_to_birthday(tab)
  tab.lose_gpu(missing_for: 1h)
  wait(3s)
  expect tab.is_visible("This page needs a browser that has WebGPU.") and album_of(tab).is_empty()
  tab.click("Postmaster aims")
  expect album_of(tab) == both_ways
}

test "the album is emptied only once she confirms, and stays so until the next flight delivers" {
  set_time_limit(30m)
  tab = open_game()
  narrow_by_taps(tab, party_taps)
  finish_flight(tab)
  for (answer, left) in [("Cancel", 2), ("Empty it", 0)] {
    empty_album(tab, answer: answer)
    wait(1s)
    expect album_of(tab).size == left and kept_rows(tab).size == left
  }

  other = open_game("/?cards=1000")
  expect album_of(other).is_empty()
  tab.click("Throw again")
  finish_flight(tab)
  expect album_of(tab) == both_ways and album_of(other) == both_ways
}

fn throw_again_and_pause(tab: BrowserTab) {
  tab.click("Throw again")
  tab.click("Pause")
}

test "emptying gives up the deliveries that have been shown, but not those of a flight on its way" {
  set_time_limit(30m)
  tab = open_game()
  make_party_throw(tab)
  go_to_birthday(tab)
  expect album_of(tab) == both_ways

  throw_again_and_pause(tab)
  tab.click("Postmaster aims")
  go_to_birthday(tab)
  empty_album(tab)
  tab.click("Postmaster aims")
  wait(500ms)
  expect album_of(tab).is_empty()
  tab.press_in(css(".bar"), "Home")
  wait(500ms)
  go_to_birthday(tab)
  expect album_of(tab).is_empty()

  throw_again_and_pause(tab)
  go_to_birthday(tab)
  expect album_of(tab) == both_ways

  throw_again_and_pause(tab)
  empty_album(tab)
  expect album_of(tab).is_empty()
  go_to_birthday(tab)
  expect album_of(tab) == both_ways
}

// Its loop has two spikes, which fit between the columns of a batch of 1,000.
const saved_record = `{"errand":"larissa","launch":{"time":487308577,"speed":7286828},`
  + `"postmarks":[{"planet":"earth","day":5640},{"planet":"jupiter","day":5790},`
  + `{"planet":"neptune","day":6330}],"loops":[{"places":[{"x":0,"y":0.5},{"x":0,"y":0.1},`
  + `{"x":0.01,"y":0.5},{"x":0.99,"y":0.5},{"x":1,"y":0.1},{"x":1,"y":0.5}]}]}`

test "a record that was saved earlier opens, as far as its loops suit the batch's size" {
  set_time_limit(10m)
  is_full = each(true, false)
  tab = open_tab(if is_full { "/" } else { "/?cards=1000" })
  tab.store_file("album/larissa-earth-jupiter-neptune", saved_record.bytes)
  wait(1s)
  tab.click("Album")
  expect tab.texts(css(".album .posted")) == ["Thrown 11 Jun, 03:29, at 7.2868 km/s"]
  tab.click("Open Larissa's Earth, Jupiter, Neptune")
  expect heading(tab).starts_with("For Larissa, on Neptune Throw {if is_full { 2 } else { 1 }},")
  expect chosen_in(tab) == ["Earth, Jupiter, Neptune"]
  expect tab.is_visible("The next loop is too thin for a batch of this size.") != is_full
  if is_full {
    expect tab.texts(css(".speeds span")) == ["6.20 km/s", "7.32 km/s"]
  }
}

const saved_keys = [
  "album/despina-earth-jupiter-saturn-neptune", "album/despina-earth-jupiter-saturn-uranus-neptune",
]

test "damage is told of once, spares the other entries, and doesn't stop the next delivery" {
  set_time_limit(30m)
  tab = open_game()
  narrow_by_taps(tab, party_taps)
  finish_flight(tab)
  whole = (tab.stored_file(saved_keys[0]) else panic("it wasn't saved")).text()

  // This one is still JSON, but no longer ends at Neptune.
  tab.store_file(saved_keys[0], whole.replace("neptune", "mars").bytes)
  wait(1s)
  expect album_of(tab) == ["Despina's E J S U N"]
  expect notices(tab, "Part of the album couldn't be read.") == 1

  for key in saved_keys { tab.store_file(key, "nonsense".bytes) }
  wait(1s)
  tab.store(:local, "album-damage", "nonsense", is_heard: false)
  reload(tab)
  expect notices(tab, "") == 1 and notices(tab, "The album couldn't be read.") == 1
  expect album_of(tab).is_empty() and counts(tab).sum() == 10_000

  reload(tab)
  narrow_by_taps(tab, party_taps)
  expect notices(tab, "") == 0
  finish_flight(tab)
  reload(tab)
  expect album_of(tab) == both_ways and notices(tab, "") == 0
}

test "if the browser won't save, the game says so once, and has the album until a reload" {
  set_time_limit(30m)
  tab = open_game()
  tab.set_storage_full(true)
  narrow_by_taps(tab, party_taps)
  for _ in 0..2 {
    finish_flight(tab)
    expect album_of(tab) == both_ways and notices(tab, "won't save the album") == 1
    empty_album(tab)
    tab.click("Throw again")
  }
}
