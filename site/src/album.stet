// The ways by which each friend has had a card.
import ./entry { Entry }
import ./errand { Errand }
import ./itinerary { Itinerary }

pub type Album { pub readonly entries: List<Entry> = [] }
  // It never holds a friend's itinerary twice.
  claim every later in 0..@entries.size {
    every earlier in 0..later {
      @entries[earlier].errand != @entries[later].errand
        or @entries[earlier].itinerary() != @entries[later].itinerary()
    }
  }

pub fn Album.of(entries: [Entry]) -> Album {
  claim every entry in entries { result.has(entry.errand, entry.itinerary()) }
  claim every entry in result.entries {
    any given in entries { identical(given, entry) }
  }

  var album = Album {}
  for entry in entries { _ = album.add(entry) }
  album
}

pub fn Album.has(self, errand: Errand, itinerary: Itinerary) -> Bool {
  claim result == any it in @entries { it.errand == errand and it.itinerary() == itinerary }

  @entries.any(entry => entry.errand == errand and entry.itinerary() == itinerary)
}

// Returns false if that friend has had a card this way before.
pub fn Album.add(edit self, entry: Entry) -> Bool {
  // No entry is ever lost or replaced.
  claim result == not (old self).has(entry.errand, entry.itinerary())
  claim if result { identical(@entries, old @entries + [entry]) } else { identical(self, old self) }

  if @has(entry.errand, entry.itinerary()) { return false }
  @entries.push(entry)
  true
}

// One friend's entries, by their planets' names.
pub fn Album.page_of(self, errand: Errand) -> List<Entry> {
  claim is_permutation(result, @entries.filter(entry => entry.errand == errand))

  @entries.filter(entry => entry.errand == errand).sorted_by(entry => entry.itinerary().names())
}
