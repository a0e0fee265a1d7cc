// How many cards have met each fate.
import ./envelope { Fate }

// Other modules can't write the counts, so they always add up to the cards that were counted.
pub type Tally {
  pub readonly flying: i32 = 0,
  pub readonly delivered: i32 = 0,
  pub readonly crashed: i32 = 0,
  pub readonly lost: i32 = 0,
  pub readonly total: i32 = 0,
}
  claim @flying + @delivered + @crashed + @lost == @total

pub fn Tally.of<T>(cards: [T], fate_of: pure fn(T) -> Fate) -> Tally {
  claim result.total == cards.size
  claim every fate: Fate {
    result.count(fate) == cards.count(card => fate_of(card) == fate)
  }

  var tally = Tally {}
  for k, card in cards {
    invariant tally.total == k
    invariant every fate: Fate {
      tally.count(fate) == cards[..k].count(it => fate_of(it) == fate)
    }

    tally = tally.plus(Tally.one(fate_of(card)))
  }

  tally
}

fn Tally.one(fate: Fate) -> Tally {
  match fate {
    :flying => Tally { flying: 1, total: 1 }
    :delivered => Tally { delivered: 1, total: 1 }
    :crashed => Tally { crashed: 1, total: 1 }
    :lost => Tally { lost: 1, total: 1 }
  }
}

pub fn Tally.plus(self, other: Tally) -> Tally {
  claim result.total == @total + other.total
  claim every fate: Fate { result.count(fate) == @count(fate) + other.count(fate) }

  Tally {
    flying: @flying + other.flying,
    delivered: @delivered + other.delivered,
    crashed: @crashed + other.crashed,
    lost: @lost + other.lost,
    total: @total + other.total,
  }
}

pub fn Tally.count(self, fate: Fate) -> i32 {
  match fate {
    :flying => @flying
    :delivered => @delivered
    :crashed => @crashed
    :lost => @lost
  }
}
