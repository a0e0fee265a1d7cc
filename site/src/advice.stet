// The lines beside the envelope, which say what has happened and what to do next.
import ./flight { Flight }
import ./itinerary { Itinerary }

pub fn about(flight: Flight, chosen: Itinerary?) -> Text {
  if flight.delivered() > 0 {
    if chosen is some(itinerary) and flight.report?.list.row_of(itinerary).delivered == 0 {
      return "Those came by another way, so their tiles are dimmed. Keep narrowing, or choose their row."
    }

    return "Circle the white tiles to send even more, or go on to the next birthday."
  }

  if flight.outcome() is not none {
    ringed = if flight.best_of(chosen) is none { "nearest" } else { "nearest that went your way" }
    return "None arrived on the day. The small ring marks the {ringed}. Draw a loop around a "
      + "bright gold patch, and the next batch will try only those launches."
  }

  size = flight.throw.spread.launches.size.with_commas()
  if flight.throw.number() > 1 {
    return "All {size} cards of this batch come from inside the loop."
  }

  "The launcher can't reach Neptune, so here go {size} copies. Perhaps a planet will lend some of "
    + "them its speed."
}

// What the friend writes back.
pub table reply(delivered: Int) -> Str? {
  0           => none
  1           => "It came, and on the very day!"
  2..=99      => "You remembered! They're all on the mantelpiece."
  100..=999   => "I've run out of mantelpiece."
  1000..=9999 => "It's snowing birthday cards!"
  else        => "Best birthday ever. Please send a shovel."
}
