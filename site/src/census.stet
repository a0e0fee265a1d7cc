// Which ways a batch's cards have gone, and how many went each way.
import ./envelope { Fate }
import ./itinerary { Code, Itinerary, waiting }
import ./tally { Tally }

// `best` is the index in the batch of the row's card that has come nearest to being delivered, and
// `arrival` that of the first one that was.
pub data Row {
  itinerary: Itinerary,
  cards: Int = 0,
  delivered: Int = 0,
  best: Size? = none,
  arrival: Size? = none,
}

// Other modules can't write the rows, so they can only come from counting cards.
pub type Census { pub readonly rows: List<Row> }

// Each list has an item for each card.
pub fn Census.of(codes: [Code], fates: [Fate], misses: [F32]) -> Census {
  require fates.size == codes.size and misses.size == codes.size

  var rows = List<Row>(), at: Size = 0
  for index, code in codes {
    // Most cards go the same way as the one before.
    if at == rows.size or rows[at].itinerary.code != code {
      at = rows.find_where(row => row.itinerary.code == code) else rows.size
      if at == rows.size { rows.push(Row { itinerary: Itinerary { code } }) }
    }

    rows[at].add(index, fates[index], misses)
  }

  Census { rows }
}

fn Row.add(edit self, index: Size, fate: Fate, misses: [F32]) {
  @cards += 1
  if fate == :delivered {
    @delivered += 1
    if @arrival is none { @arrival = index }
  }

  if @best is some(best) and misses[best] <= misses[index] { return }
  @best = index
}

// Whether the rows total the batch, and their deliveries total the delivered count.
pub fn Census.agrees_with(self, tally: Tally) -> Bool {
  @rows.sum(row => row.cards) == tally.total()
    and @rows.sum(row => row.delivered) == tally.delivered
}

// The index of a delivered card for each itinerary that has any.
pub fn Census.arrivals(self) -> List<Size> { @rows.filter_map(row => row.arrival) }

pub fn Census.row_of(self, itinerary: Itinerary) -> Row {
  @rows.first_where(row => row.itinerary == itinerary) else Row { itinerary }
}

// The rows as the page lists them. The chosen itinerary has one, even if no card has gone its way.
pub fn Census.listed(self, chosen: Itinerary?) -> List<Row> {
  var rows = @rows
  if chosen is some(itinerary) and not rows.any(row => row.itinerary == itinerary) {
    rows.push(Row { itinerary })
  }

  rows.sort_by(
    row => (
      row.itinerary != waiting,
      -row.delivered,
      not row.itinerary.planets().has(:neptune),
      -row.cards,
      row.itinerary.names(),
    )
  )

  rows
}
