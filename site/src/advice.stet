// The line under the chart, which says what has happened and what to do next.
import ./flight { Flight }

pub fn about(flight: Flight) -> Text {
  (throw, delivered) = (flight.throw, flight.delivered())
  if delivered > 0 { return "{throw.errand.friend} writes: “{reply(delivered)}”" }
  if flight.outcome() is not none {
    return "None arrived on the day. Circle or tap a bright gold patch of the chart, and the next batch will try only those launches."
  }

  size = throw.spread.launches.size.with_commas()
  if throw.number > 1 {
    return "All {size} cards of this batch come from inside the loop."
  }

  "The launcher can't reach Neptune, so here go {size} copies. Perhaps a planet will lend some of them its speed."
}

table reply(delivered: Int) -> Str {
  1           => "It came, and on the very day! I'll keep it forever."
  2..=99      => "You remembered! They're all up on the mantelpiece."
  100..=999   => "I've run out of mantelpiece, and started on the stairs."
  1000..=9999 => "It's snowing birthday cards. The neighbors have come out to look."
  else        => "Best birthday ever. Please send a shovel."
}
