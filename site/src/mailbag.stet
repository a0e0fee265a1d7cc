// The deliveries that the chart has shown, on their way to the album. A GPU may take seconds to say
// which cards they were, so each flight's go in a parcel, which outlasts the flight.
//
// A parcel is added when the chart first shows its flight's birthday. Two things then have to
// happen, in either order. It's owed once that has been on show with the postmaster off, and it's
// filled once the GPU has answered. Then it's ready, and the page takes it to the album.
import ./card { Card }
import ./entry { Entry }
import ./throw { Throw }

// The GPU's answer has a delivered card for each itinerary that has any.
pub type Contents = unasked | asked | filled(List<Card>)

pub data Parcel {
  flight_id: Int,
  throw: Throw,
  is_owed: Bool = false,
  contents: Contents = :unasked,
}

fn Parcel.is_ready(self) -> Bool { @is_owed and @contents is :filled(_) }

pub fn Parcel.entries(self) -> List<Entry> {
  // Each entry is of a card that this flight really delivered, under its own friend and loops.
  claim every entry in result {
    @contents is :filled(cards) and any card in cards {
      card.envelope.fate == :delivered
        and entry.launch == card.launch
        and entry.postmarks == card.envelope.postmarks()
    }
  }

  claim every entry in result {
    entry.errand == @throw.errand and identical(entry.loops, @throw.loops)
  }

  // None is left out.
  claim if @contents is :filled(cards) {
    result.size == cards.count(card => card.envelope.fate == :delivered) and every card in cards {
      if card.envelope.fate == :delivered {
        any entry in result { entry.postmarks == card.envelope.postmarks() }
      }
    }
  }

  :filled(cards) = @contents else return []
  cards.filter_map(card => Entry.of(card, @throw))
}

// `latest_id` is the latest flight that has had a parcel.
pub type Mailbag { pub readonly parcels: List<Parcel> = [], pub readonly latest_id: Int = 0 }

pub spec fn Mailbag.owes(self, flight_id: Int, throw: Throw) -> Bool {
  any it in @parcels {
    it.is_owed and it.flight_id == flight_id and identical(it.throw, throw)
  }
}

pub fn Mailbag.new() -> Mailbag { Mailbag {} }

// A flight only ever gets one parcel, or an album that was emptied would fill again from the flight
// that's still on show. Earlier flights' that aren't owed by now never will be.
pub fn Mailbag.add(edit self, flight_id: Int, throw: Throw) {
  claim if flight_id <= old @latest_id {
    identical(self, old self)
  } else {
    @latest_id == flight_id
      and identical(
        @parcels,
        (old @parcels).filter(it => it.is_owed) + [Parcel { flight_id, throw }],
      )
  }

  if flight_id <= @latest_id { return }
  @parcels.retain(it => it.is_owed)
  @parcels.push(Parcel { flight_id, throw })
  @latest_id = flight_id
}

pub fn Mailbag.owe(edit self, flight_id: Int) {
  claim @latest_id == old @latest_id and @parcels.size == old @parcels.size
  claim every k, was in old @parcels {
    identical(@parcels[k], Parcel { ..was, is_owed: was.is_owed or was.flight_id == flight_id })
  }

  for edit parcel in @parcels {
    if parcel.flight_id == flight_id { parcel.is_owed = true }
  }
}

// Returns true if the GPU should now be asked for this flight's cards.
pub fn Mailbag.ask(edit self, flight_id: Int) -> Bool {
  claim result == any it in old @parcels { it.flight_id == flight_id and it.contents is :unasked }
  claim @latest_id == old @latest_id and @parcels.size == old @parcels.size
  claim every k, was in old @parcels {
    is_due = was.flight_id == flight_id and was.contents is :unasked
    identical(@parcels[k], if is_due { Parcel { ..was, contents: :asked } } else { was })
  }

  is_due = @parcels.any(it => it.flight_id == flight_id and it.contents is :unasked)
  for edit parcel in @parcels {
    if parcel.flight_id == flight_id and parcel.contents is :unasked { parcel.contents = :asked }
  }

  is_due
}

pub fn Mailbag.forget_asking(edit self) {
  claim @latest_id == old @latest_id and @parcels.size == old @parcels.size
  claim every k, was in old @parcels {
    identical(
      @parcels[k],
      if was.contents is :asked { Parcel { ..was, contents: :unasked } } else { was },
    )
  }

  for edit parcel in @parcels {
    if parcel.contents is :asked { parcel.contents = :unasked }
  }
}

pub fn Mailbag.fill(edit self, flight_id: Int, cards: List<Card>) {
  // The cards only go in their own flight's parcel.
  claim @latest_id == old @latest_id and @parcels.size == old @parcels.size
  claim every k, was in old @parcels {
    identical(
      @parcels[k],
      if was.flight_id == flight_id { Parcel { ..was, contents: :filled(cards) } } else { was },
    )
  }

  for edit parcel in @parcels {
    if parcel.flight_id == flight_id { parcel.contents = :filled(cards) }
  }
}

pub fn Mailbag.take_ready(edit self) -> List<Parcel> {
  ready = @parcels.filter(Parcel.is_ready)
  @parcels.retain(it => not it.is_ready())
  ready
}

pub fn Mailbag.clear(edit self) { @parcels.clear() }
