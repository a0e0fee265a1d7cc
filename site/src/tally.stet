// How many cards have met each fate.
import ./envelope { Fate }

// Other modules can't write the counts, so they can only come from counting cards.
pub type Tally {
  pub readonly flying: i32 = 0,
  pub readonly delivered: i32 = 0,
  pub readonly crashed: i32 = 0,
  pub readonly lost: i32 = 0,
}

pub fn Tally.of(fates: [Fate]) -> Tally {
  require fates.size <= i32.max_value()

  // A proof can only follow a GPU's loop if it can't panic.
  claim never panics
  claim result.total() == fates.size
  claim every fate: Fate { result.count(fate) == fates.count(it => it == fate) }

  var tally = Tally {}
  for next in fates { tally = tally.plus(Tally.one(next)) }

  tally
}

pub fn Tally.sum(parts: [Tally]) -> Tally {
  claim result.total() == parts.sum(Tally.total)
  claim every fate: Fate { result.count(fate) == parts.sum(it => it.count(fate)) }

  var whole = Tally {}
  for part in parts { whole = whole.plus(part) }

  whole
}

fn Tally.one(fate: Fate) -> Tally {
  match fate {
    :flying => Tally { flying: 1 }
    :delivered => Tally { delivered: 1 }
    :crashed => Tally { crashed: 1 }
    :lost => Tally { lost: 1 }
  }
}

fn Tally.plus(self, other: Tally) -> Tally {
  claim result.total() == @total() + other.total()
  claim every fate: Fate { result.count(fate) == @count(fate) + other.count(fate) }

  Tally {
    flying: @flying + other.flying,
    delivered: @delivered + other.delivered,
    crashed: @crashed + other.crashed,
    lost: @lost + other.lost,
  }
}

pub fn Tally.count(self, fate: Fate) -> Int {
  match fate {
    :flying => @flying
    :delivered => @delivered
    :crashed => @crashed
    :lost => @lost
  }
}

pub fn Tally.total(self) -> Int { Int(@flying) + @delivered + @crashed + @lost }
