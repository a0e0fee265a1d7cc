import json
import shading { vec2 }
import ./batch { Batch }
import ./face { Face }
import ./reports { contents_of, party_world, report_on, take_entries, way }
import ./world { World }

// Does what the page does, until this day has come. Returns the batch.
fn fly_until(edit world: World, day: Int) -> Batch {
  var batch = Batch.new(world.flight.throw.errand, world.flight.throw.spread.launches)
  while world.flight.today() < day {
    world.step(1)
    batch.fly_through(world.flight.today())
    world.note_shown()
    world.receive(world.flight.id, report_on(batch))
    if world.ask_for_contents() { world.fill_parcel(world.flight.id, contents_of(batch)) }
  }

  batch
}

test "each delivering way gives one entry, once the postmaster is off, and once for each flight" {
  set_time_limit(2m)
  var world = party_world()
  world.call_postmaster()
  batch = fly_until(edit world, 1000)
  expect world.flight.delivered() > 5 and take_entries(edit world).is_empty()

  world.take_over()
  entries = take_entries(edit world)
  expect entries.map(Entry.itinerary).sorted_by(it => it.code) == [way("E J S N"), way("E J S U N")]
  for entry in entries {
    card = batch.cards.items().first_where(it => it.launch == entry.launch) else panic("no card")
    expect card.envelope.fate == :delivered and Face.kept(entry) == Face.of(card, :despina, 1000)
    expect json.try_decode<Entry>(json.encode(entry)) == entry
  }

  expect take_entries(edit world).is_empty()
  world.replay()
  _ = fly_until(edit world, 950)
  expect take_entries(edit world).is_empty()
  _ = fly_until(edit world, 1000)
  expect take_entries(edit world) == entries
}

test "a card that only crashed into Neptune makes no entry" {
  throw = World.new(:despina, 100_000).flight.throw
  card = throw.route_of(throw.card_at(vec2(0.5363, 0.75))).card
  expect card.envelope.beside == some(:neptune) and Entry.of(card, throw) is none
}

type Friend = despina | larissa
type Giant = jupiter | saturn

fn saved_entry(friend: Friend, giant: Giant, time: u8) -> Entry {
  marks = ["earth", giant.name, "neptune"].map(name => json.fill(`{"planet": ?, "day": 1}`, name))
  text =
    `{"errand": "FRIEND", "launch": {"time": TIME, "speed": 1}, "postmarks": [MARKS], "loops": []}`
      .replace("FRIEND", friend.name)
      .replace("TIME", "{time}")
      .replace("MARKS", marks.join(","))
  json.decode<Entry>(text)
}

test "an album keeps the first delivery by each of a friend's ways" (
  all: List<(Friend, Giant, u8)>,
) {
  entries = all.map(((friend, giant, time)) => saved_entry(friend, giant, time))
  var album = Album {}
  for k, (friend, giant, _) in all {
    expect album.add(entries[k]) == all[..k].all(it => (it.0, it.1) != (friend, giant))
  }

  expect album == Album.of(entries) and album.page_of(:galatea).is_empty()
  firsts = Giant.all.filter_map(giant => all.find_where(it => it.0 == :larissa and it.1 == giant))
  expect album.page_of(:larissa) == firsts.map(k => entries[k])
}
