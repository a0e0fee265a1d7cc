// The list of the ways that a batch's cards have gone, and how many went each way.
import ./envelope { Fate }
import ./itinerary { Code, Itinerary, waiting }
import ./tally { Tally }

// `best` is the index in the batch of the row's card that has come nearest to being delivered, and
// `first_delivered` that of the first one that was.
pub data Row {
  itinerary: Itinerary,
  cards: Int = 0,
  delivered: Int = 0,
  best: Size? = none,
  first_delivered: Size? = none,
}

// Other modules can't write the rows, so they can only come from counting cards.
pub type ItineraryList { pub readonly rows: List<Row> }
  // No itinerary has two rows.
  claim every itinerary: Itinerary { @rows.count(row => row.itinerary == itinerary) <= 1 }

// Each list has an item for each card.
pub fn ItineraryList.of(codes: [Code], fates: [Fate], misses: [F32]) -> ItineraryList {
  require fates.size == codes.size and misses.size == codes.size

  // Every card is in the row of its own itinerary, and there are no other rows.
  claim every code: Code { cards_by(code, result.rows) == codes.count(it => it == code) }
  claim every row in result.rows { row.cards > 0 }

  // The rows total the batch, and their deliveries total the delivered cards.
  claim result.rows.sum(row => row.cards) == codes.size
  claim result.rows.sum(row => row.delivered) == fates.count(it => it == :delivered)

  // A row has a first delivered card just when it has deliveries. That and its best are its own.
  claim every row in result.rows { row.is_from(codes, fates) }

  var rows = List<Row>(), at: Size = 0
  for index, code in codes {
    invariant rows.sum(row => row.cards) == index
    invariant rows.sum(row => row.delivered) == fates[..index].count(it => it == :delivered)
    invariant every row in rows { row.cards > 0 }
    invariant every other: Code {
      cards_by(other, rows) == codes[..index].count(it => it == other)
    }

    // Most cards go the same way as the one before.
    if at == rows.size or rows[at].itinerary.code != code {
      at = rows.find_where(row => row.itinerary.code == code) else rows.size
      if at == rows.size { rows.push(Row { itinerary: Itinerary { code } }) }
    }

    rows[at].add(index, fates[index], misses)
  }

  ItineraryList { rows }
}

spec fn cards_by(code: Code, rows: [Row]) -> Int {
  rows.sum(row => if row.itinerary.code == code { row.cards } else { 0 })
}

spec fn Row.is_from(self, codes: [Code], fates: [Fate]) -> Bool {
  is_own = @best is some(best) and codes.get(best) == @itinerary.code
  is_own and match @first_delivered {
    some(k) => @delivered > 0 and codes.get(k) == @itinerary.code and fates.get(k) == Fate.delivered
    none => @delivered == 0
  }
}

fn Row.add(edit self, index: Size, fate: Fate, misses: [F32]) {
  @cards += 1
  if fate == :delivered {
    @delivered += 1
    if @first_delivered is none { @first_delivered = index }
  }

  if @best is some(best) and misses[best] <= misses[index] { return }
  @best = index
}

// Whether the rows total the batch, and their deliveries total the delivered count.
pub fn ItineraryList.agrees_with(self, tally: Tally) -> Bool {
  @rows.sum(row => row.cards) == tally.total()
    and @rows.sum(row => row.delivered) == tally.delivered
}

// The index of a delivered card for each itinerary that has any.
pub fn ItineraryList.first_deliveries(self) -> List<Size> {
  @rows.filter_map(row => row.first_delivered)
}

pub fn ItineraryList.row_of(self, itinerary: Itinerary) -> Row {
  @rows.first_where(row => row.itinerary == itinerary) else Row { itinerary }
}

// The rows as the page lists them. The chosen itinerary has one, even if no card has gone its way.
pub fn ItineraryList.listed(self, chosen: Itinerary?) -> List<Row> {
  claim match chosen {
    some(itinerary) if not @rows.any(row => row.itinerary == itinerary) =>
      is_permutation(result, @rows + [Row { itinerary }])
    else => is_permutation(result, @rows)
  }

  var rows = @rows
  if chosen is some(itinerary) and not rows.any(row => row.itinerary == itinerary) {
    rows.push(Row { itinerary })
  }

  rows.sort_by(
    row => (
      row.itinerary != waiting,
      -row.delivered,
      not row.itinerary.planets().has(:neptune),
      -row.cards,
      row.itinerary.names(),
    )
  )

  rows
}
