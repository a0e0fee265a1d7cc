// The lemmas behind the claims about a loop.
part of patch

proof fn adds_those_below(crossings: [Crossing], below: Size, launch: Launch) {
  claim if every k, it in crossings { (it.speed <= launch.speed) == (k < below) } {
    crossings.sum(it => it.rounds(launch))
      == crossings[..min(below, crossings.size)].sum(it => it.turn)
  }

  if crossings.size > 0 {
    adds_those_below(crossings[..crossings.size - 1], below, launch)
  }
}

// A stretch that the line keeps clear of is in one strip of each column, and gets its share from
// that.
proof fn shares_are_even(patch: Patch, strips: [Strip], spread: Spread, columns: [Second]) {
  require spread.room > 0
  require every strip in strips { patch.is_cut_from(strip) }
  require every launch: Launch { patch.is_cut_once(launch, strips, columns) }
  require every stretch: Strip {
    has_share(stretch, spread.launches, strips, spread.launches.size, spread.room)
  }

  claim patch.is_even(spread, columns)

  prove every stretch: Strip {
    if patch.surrounds(stretch) or stretch.length() == 1 {
      first = Launch { time: stretch.time, speed: stretch.from }
      strips.sum(it => it.overlap(stretch)) == strips.count(it => it.has(first)) * stretch.length()
        and strips.count(it => it.overlap(stretch) > 0) == strips.count(it => it.has(first))
        and patch.is_cut_once(first, strips, columns)
        and stretch.has(first)
    }
  } by {
    all_or_nothing(strips, stretch)
  }
}

// If no strip begins or ends partway along a stretch, each has all of it or none.
proof fn all_or_nothing(strips: [Strip], stretch: Strip) {
  require every it in strips {
    it.time != stretch.time
      or not (stretch.from < it.from < stretch.to or stretch.from < it.to < stretch.to)
  }

  spec first = Launch { time: stretch.time, speed: stretch.from }
  claim strips.sum(it => it.overlap(stretch))
    == strips.count(it => it.has(first)) * stretch.length()
  claim strips.count(it => it.overlap(stretch) > 0) == strips.count(it => it.has(first))

  if strips.size > 0 { all_or_nothing(strips[..strips.size - 1], stretch) }
}

// The strips of one column are as long as the number of launches that the loop has there.
proof fn lengths_are_room(patch: Patch, strips: [Strip], time: Second, below: Speed) {
  require every strip in strips { strip.time == time and patch.is_cut_from(strip) }
  require every launch: Launch { patch.is_cut_once(launch, strips, [time]) }
  decreases below
  claim column_at(time, below).count(it => patch.has(it) and not patch.grazes(it))
    <= strips.sum(it => min(it.to, below) - min(it.from, below))
    <= column_at(time, below).count(it => patch.has(it) or patch.grazes(it))

  if below > 0 {
    launch = Launch { time, speed: Speed(below - 1) }
    lengths_are_room(patch, strips, time, launch.speed)
    prove patch.is_cut_once(launch, strips, [time])
    prove strips.sum(it => min(it.to, below) - min(it.from, below))
      == strips.sum(it => min(it.to, launch.speed) - min(it.from, launch.speed))
        + strips.count(it => it.has(launch))
  }
}
