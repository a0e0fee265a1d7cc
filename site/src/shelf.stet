// Keeps the album in the browser. Each entry is a record of its own, so two tabs can't wipe out
// each other's, and damage to one spares the rest.
import json { Json }
import storage
import widgets/toasts
import ./album { Album }
import ./entry { Entry }

live saved = storage.records<Entry>("album", shows_notice: false)

pub live is_loading = @saved.is_loading
pub live album = Album.of(@saved.all.values())

fn key_of(entry: Entry) -> Text {
  "{entry.errand.name}-{entry.postmarks.map(mark => mark.planet.name).join("-")}"
}

// Saves the new ones among a flight's deliveries, and tells the player.
pub fn keep(entries: [Entry]) {
  friend = entries.first()?.errand.friend else return
  var grown = copy @album, news = List<Text>()
  for entry in entries {
    if not grown.add(entry) { continue }
    @saved.set(key_of(entry), entry)
    news.push(entry.itinerary().label())
  }

  if news.is_empty() { return }
  toasts.show("New in the album for {friend}: {news.join("; and ")}.", kind: :success)
}

pub fn empty() {
  for key in @saved.all.keys() + @saved.unreadable { @saved.remove(key) }
}

// A damaged record is left where it is, since another version of the page may be able to read it.
// These are the keys of those that the player has been told of.
data Damage { keys: List<Text> = [] }
Damage is Json

live known_damage = storage.slot("album-damage", Damage {}, shows_notice: false)

task tell_of_damage {
  run while not @saved.is_loading and not @saved.is_unavailable
  restart on @saved.unreadable

  if @saved.unreadable.any(key => not @known_damage.value.keys.has(key)) {
    what = if @saved.all.is_empty() { "The album" } else { "Part of the album" }
    toasts.show(
      "{what} couldn't be read. New deliveries will still be kept.",
      kind: :warning,
      duration: 0s,
    )
  }

  damage = Damage { keys: @saved.unreadable }
  if @known_damage.value != damage { @known_damage.set(damage) }
}

var has_told_of_failure = false

task tell_of_failure {
  run while @saved.has_failed or @saved.is_unavailable

  if @has_told_of_failure { return }
  @has_told_of_failure = true
  toasts.show(
    "This browser won't save the album, so a reload will undo any change to it.",
    kind: :warning,
    duration: 0s,
  )
}
