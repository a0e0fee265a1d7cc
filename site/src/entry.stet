// What the album keeps of a delivery: the card's envelope, and how to throw its batch again.
import json { Json }
import ./card { Card }
import ./envelope { Postmark, postmark_spaces }
import ./errand { Errand }
import ./itinerary { Itinerary }
import ./lasso { Lasso }
import ./launch { Launch }
import ./throw { Throw }

// Other modules can only make one from a card, or read one that was saved.
pub type Entry {
  pub readonly errand: Errand,
  pub readonly launch: Launch,
  pub readonly postmarks: List<Postmark>,
  pub readonly loops: List<Lasso>,
}
  where postmarks.size <= postmark_spaces
    and postmarks.first()?.planet == some(:earth)
    and postmarks.last()?.planet == some(:neptune)

pub Entry is Json

// `card` is one of this throw's.
pub fn Entry.of(card: Card, throw: Throw) -> Entry? {
  claim (result is not none) == (card.envelope.fate == :delivered)
  claim if result is some(entry) {
    entry.launch == card.launch
      and entry.postmarks == card.envelope.postmarks()
      and entry.errand == throw.errand
      and identical(entry.loops, throw.loops)
  }

  if card.envelope.fate != :delivered { return none }
  Entry {
    errand: throw.errand,
    launch: card.launch,
    postmarks: card.envelope.postmarks(),
    loops: throw.loops,
  }
}

pub fn Entry.itinerary(self) -> Itinerary { Itinerary.of(@postmarks) }
