// The straight pieces that a loop is made of, on a chart that has later launches to the right.
import ./launch { Launch, Second, Speed }

pub data Side { from: Launch, to: Launch }

// Where a side crosses a time. `turn` is 1 if it's going to the right, and -1 if to the left.
pub data Crossing { side: Side, speed: Speed, turn: Int }

pub fn Side.crossing(self, time: Second) -> Crossing? {
  claim if result is some(crossing) { @grazes(Launch { time, speed: crossing.speed }) }
  claim if result is some(crossing) {
    min(@from.speed, @to.speed) <= crossing.speed <= max(@from.speed, @to.speed)
  }

  claim every launch: Launch {
    if launch.time == time and not @grazes(launch) {
      (result?.rounds(launch) else 0) == @rounds(launch)
    }
  }

  if (@from.time <= time) == (@to.time <= time) { return none }
  rise = Int(@to.speed - @from.speed) * (time - @from.time) / (@to.time - @from.time)
  Crossing {
    side: self,
    speed: Speed(@from.speed + rise),
    turn: if @from.time <= time { 1 } else { -1 },
  }
}

// Whether the two sides go opposite ways along one line, so that only rounding parts their speeds.
pub fn Crossing.retraces(self, other: Crossing) -> Bool {
  @turn == -other.turn
    and (@speed - other.speed).abs() <= 1
    and other.side.lines_up(@side.from)
    and other.side.lines_up(@side.to)
}

fn Side.lines_up(self, launch: Launch) -> Bool {
  Int(@to.time - @from.time) * (launch.speed - @from.speed)
    == Int(@to.speed - @from.speed) * (launch.time - @from.time)
}

pub spec fn Crossing.rounds(self, launch: Launch) -> Int {
  if @speed <= launch.speed { @turn } else { 0 }
}

// An anticlockwise round passes below a launch from left to right, and a clockwise one from right
// to left.
pub spec fn Side.rounds(self, launch: Launch) -> Int {
  if @from.time <= launch.time < @to.time and @leftness(launch) >= 0 { return 1 }
  if @to.time <= launch.time < @from.time and @leftness(launch) <= 0 { return -1 }
  0
}

pub spec fn Side.grazes(self, launch: Launch) -> Bool {
  min(@from.time, @to.time) <= launch.time < max(@from.time, @to.time)
    and @leftness(launch).abs() < (@to.time - @from.time).abs()
}

// How far a launch is above the side's line, times how far the side goes to the right.
spec fn Side.leftness(self, launch: Launch) -> Int {
  Int(@to.time - @from.time) * (launch.speed - @from.speed)
    - Int(@to.speed - @from.speed) * (launch.time - @from.time)
}
