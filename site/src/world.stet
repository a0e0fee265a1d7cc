// Everything about the game that doesn't need a GPU.
import shading { Vec2, exp, vec2 }
import extra/undo { History }
import ./bounds { Bounds }
import ./camera { Camera }
import ./card { Card }
import ./director { Shot }
import ./errand { Errand }
import ./flight { Flight, Report }
import ./itinerary { Itinerary }
import ./lasso { Lasso }
import ./mailbag { Mailbag, Parcel }
import ./patch { BatchSize }
import ./postmaster
import ./throw { Throw }

pub table Tempo | rate: F32 {
  paused        | 0
  steady        | 1
  hurried       | 5
}

// `wider` has the throws that led to this flight's.
pub type World {
  pub readonly flight: Flight,
  pub readonly tempo: Tempo = :steady,
  pub readonly camera: Camera = Camera { radius: 2.8 },
  pub readonly is_tracking: Bool = true,
  pub readonly lasso: Lasso? = none,
  pub readonly has_postmaster: Bool = true,
  pub readonly chosen: Itinerary? = none,
  pub readonly mailbag: Mailbag = Mailbag.new(),
  is_bar_held: Bool = false,
  postmaster_seconds: F32 = 0,
  wider: History<Throw> = History<Throw>.new(),
}
  // The postmaster never works while the player is pursuing an itinerary.
  claim not @has_postmaster or @chosen is none

  // A new flight isn't mistaken for one that has had its parcel, and a parcel has its own throw.
  claim @mailbag.latest_id <= @flight.id
  claim every it in @mailbag.parcels {
    it.flight_id <= @mailbag.latest_id
      and (it.flight_id != @flight.id or identical(it.throw, @flight.throw))
  }

  // What the album is owed stays owed, whatever she presses next, unless she empties it.
  claim every method except [take_ready_parcels, give_up_parcels] {
    every it in (old @mailbag).parcels { not it.is_owed or @mailbag.owes(it.flight_id, it.throw) }
  }

  // The present flight keeps its parcel too, in case she turns the postmaster off.
  claim every method except [take_ready_parcels, give_up_parcels] {
    every was in (old @mailbag).parcels {
      was.flight_id != @flight.id or any it in @mailbag.parcels { it.flight_id == @flight.id }
    }
  }

  // Nothing becomes owed while the postmaster is on.
  claim every method {
    not (old @has_postmaster and @has_postmaster) or every it in @mailbag.parcels {
      not it.is_owed or (old @mailbag).owes(it.flight_id, it.throw)
    }
  }

  // A flight whose deliveries have been taken or given up never gets them back.
  claim every method {
    @mailbag.latest_id >= old @mailbag.latest_id and every it in @mailbag.parcels {
      it.flight_id > old @mailbag.latest_id
        or any was in (old @mailbag).parcels { was.flight_id == it.flight_id }
    }
  }

pub fn World.new(errand: Errand, size: BatchSize) -> World {
  World { flight: Flight.new(1, Throw.first(errand, size)) }
}

pub fn World.step(edit self, seconds: F32) {
  // While the bar is held, the days don't run on, and the postmaster throws nothing.
  claim if old @is_bar_held or old @tempo == :paused {
    @flight.day == old @flight.day and identical(@flight.throw, old @flight.throw)
  }

  (before, tempo) = (@flight.shot(), if @is_bar_held { Tempo.paused } else { @tempo })
  @flight.step(seconds, tempo.rate, @chosen)
  if @is_tracking { @follow_shot(before, seconds) }
  if @has_postmaster and tempo != :paused { @step_postmaster(seconds) }
}

pub fn World.toggle_tempo(edit self, tempo: Tempo) {
  @tempo = if @tempo == tempo { :steady } else { tempo }
}

pub fn World.receive(edit self, flight_id: Int, report: Report) {
  @flight.receive(flight_id, report)
}

pub fn World.point_at(edit self, place: Vec2?) { @flight.point_at(place) }
pub fn World.move_pointer(edit self, step: Vec2) { @flight.move_pointer(step) }

// ## The bar

pub fn World.go_to(edit self, day: Int) {
  spec errand = old @flight.throw.errand
  claim @flight.today() == min(max(day, errand.opens), errand.birthday + 120)

  // It's the same flight of the same throw, whose deliveries aren't taken again. Her choice, the
  // pace, the camera, Widen's throws and whether the postmaster is on are all as they were.
  claim identical(@flight.throw, old @flight.throw) and @flight.id == old @flight.id
  claim identical(self, World {
    ..old self,
    flight: @flight,
    lasso: if old @has_postmaster { none } else { old @lasso },
    postmaster_seconds: if old @has_postmaster { 0 } else { old @postmaster_seconds },
  })

  @flight.go_to(day)

  // The postmaster starts over, or his loop would hang on the chart of an earlier date.
  if @has_postmaster { @start_postmaster_over() }
}

pub fn World.hold_bar(edit self, is_held: Bool) {
  claim identical(self, World { ..old self, is_bar_held: is_held })

  @is_bar_held = is_held
}

// ## Throwing

fn World.start(edit self, take throw: Throw, zooms_from: Bounds? = none) {
  // It has a new id and no counts, so nothing of the last batch can be shown as this one's.
  claim identical(@flight.throw, old throw) and @flight.id == old @flight.id + 1
  claim @flight.report is none

  @flight = Flight.new(@flight.id + 1, throw, zooms_from)
  (@lasso, @is_tracking, @postmaster_seconds) = (none, true, 0)
  if @tempo == :paused { @tempo = :steady }
}

pub fn World.replay(edit self) { @start(@flight.throw) }

// While the chart is zooming, a loop wouldn't hold the launches that it seems to.
pub fn World.begin_lasso(edit self, place: Vec2) {
  @take_over()
  if not @flight.is_zooming() { @lasso = Lasso.new(place) }
}

pub fn World.draw_to(edit self, place: Vec2) {
  if edit @lasso is some(lasso) { lasso.extend(place) }
}

pub fn World.drop_lasso(edit self) { @lasso = none }

// Returns false if the loop had too little in it for a batch.
pub fn World.close_lasso(edit self) -> Bool {
  // What's thrown is the batch for the loop that was drawn. If that's refused, the flight goes on.
  claim if old @lasso is some(drawn)
      and (old @flight).throw.narrowed(drawn.finished()) is some(next) {
    result and identical(@flight.throw, next) and @flight.id == old @flight.id + 1
  } else {
    not result and identical(self, World { ..old self, lasso: none })
  }

  lasso = @lasso.take() else return false
  next = @flight.throw.narrowed(lasso.finished()) else return false
  @wider.record(@flight.throw)
  @start(next, zooms_from: @flight.throw.bounds)
  true
}

// Goes back to the throw before the latest loop.
pub fn World.widen(edit self) {
  var throw = @flight.throw
  if @wider.undo(edit throw) { @start(throw) }
}

pub fn World.begin_errand(edit self, errand: Errand) {
  @wider.clear()
  @chosen = none
  @start(Throw.first(errand, @flight.throw.spread.launches.size))
}

pub fn World.next_errand(edit self) { @begin_errand(@flight.throw.errand.next()) }

// Throws an earlier batch again, at the present size. A thin loop may hold too little for a batch
// of another size. Then this stops short of that loop, and returns false.
pub fn World.revisit(edit self, errand: Errand, loops: [Lasso], itinerary: Itinerary) -> Bool {
  claim @chosen == itinerary and @flight.throw.errand == errand
  claim @flight.throw.spread.launches.size == (old @flight).throw.spread.launches.size
  claim if result { identical(@flight.throw.loops, loops) }

  var throw = Throw.first(errand, @flight.throw.spread.launches.size)
  @wider.clear()
  for k, lasso in loops {
    // The throw has the loops so far, and only Widen's throws have changed in the world.
    invariant identical(throw.loops, loops[..k]) and throw.errand == errand
    invariant throw.spread.launches.size == @flight.throw.spread.launches.size
    invariant identical(self, World { ..old self, wider: @wider })

    next = throw.narrowed(lasso) else break
    @wider.record(throw)
    throw = next
  }

  // She leaves the last flight rather than taking it over, so none of its deliveries become hers.
  @start(throw)
  (@has_postmaster, @chosen) = (false, itinerary)
  @flight.throw.loops.size == loops.size
}

// ## Choosing

// Choosing the same itinerary again lets go of it.
pub fn World.choose(edit self, itinerary: Itinerary) {
  claim @chosen == (if old @chosen == itinerary { none } else { some(itinerary) })
  claim not @has_postmaster

  // Wherever she had pointed, from the birthday on the ring is on the chosen row's best card.
  claim not @flight.is_pointing()
  claim if @flight.today() >= @flight.throw.errand.birthday
      and @flight.best_of(@chosen) is some(best) {
    @flight.followed.index == best
  }

  // It changes no card's launch and no count, and neither the date nor its pace.
  claim @flight.is_same_but_for_ring(old @flight) and @tempo == old @tempo

  @take_over()
  @chosen = if @chosen == itinerary { none } else { itinerary }
  @flight.stop_pointing(@chosen)
}

// ## The album

// The page calls this each time that it has drawn the chart. It's where a delivery sets out for the
// album, by the steps that mailbag.stet gives.
pub fn World.note_shown(edit self) {
  spec is_on_show = old @flight.today() >= old @flight.throw.errand.birthday
  claim identical(self, World { ..old self, mailbag: @mailbag })
  claim if not is_on_show { identical(self, old self) }

  // A flight gets its parcel the first time that its birthday is shown, and never another.
  claim if is_on_show { @mailbag.latest_id == @flight.id }
  claim (any it in @mailbag.parcels { it.flight_id == @flight.id })
    == ((is_on_show and old @mailbag.latest_id < @flight.id)
      or any it in (old @mailbag).parcels { it.flight_id == @flight.id })

  // That's owed if the postmaster is off.
  claim if is_on_show and not @has_postmaster {
    every it in @mailbag.parcels { it.flight_id != @flight.id or it.is_owed }
  }

  if @flight.is_birthday_reached() { @mailbag.add(@flight.id, @flight.throw) }
  @owe_parcel()
}

// The player takes the flight over from the postmaster, by his switch, the chart or the list.
pub fn World.take_over(edit self) {
  // That gives the album the deliveries that are on show, and no others.
  spec is_on_show = old @flight.today() >= old @flight.throw.errand.birthday
  claim not @has_postmaster and @mailbag.parcels.size == old @mailbag.parcels.size
  claim every k, was in (old @mailbag).parcels {
    @mailbag.parcels[k].is_owed == (was.is_owed or (is_on_show and was.flight_id == @flight.id))
  }

  @has_postmaster = false
  @start_postmaster_over()
  @owe_parcel()
}

fn World.owe_parcel(edit self) {
  if @flight.is_birthday_reached() and not @has_postmaster { @mailbag.owe(@flight.id) }
}

// Returns true if the page should now ask the GPU which of this flight's cards were delivered.
// Cards are only delivered on the birthday, so any day's from then on will do.
pub fn World.ask_for_contents(edit self) -> Bool {
  claim identical(self, World { ..old self, mailbag: @mailbag })

  @flight.is_birthday_reached() and @mailbag.ask(@flight.id)
}

// A GPU that's lost never answers, so the next one has to be asked again.
pub fn World.forget_asking(edit self) {
  claim identical(self, World { ..old self, mailbag: @mailbag })

  @mailbag.forget_asking()
}

pub fn World.fill_parcel(edit self, flight_id: Int, cards: List<Card>) {
  // However late they come, they change nothing that's on the page.
  claim identical(self, World { ..old self, mailbag: @mailbag })
  claim every it in @mailbag.parcels {
    it.flight_id != flight_id or identical(it.contents, :filled(cards))
  }

  @mailbag.fill(flight_id, cards)
}

pub fn World.take_ready_parcels(edit self) -> List<Parcel> {
  claim identical(self, World { ..old self, mailbag: @mailbag })

  // A parcel stays until it's both owed and filled, and is then given just once.
  spec parcels = (old @mailbag).parcels
  claim identical(result, parcels.filter(it => it.is_owed and it.contents is :filled(_)))
  claim identical(
    @mailbag.parcels,
    parcels.filter(it => not it.is_owed or it.contents is not :filled(_)),
  )

  @mailbag.take_ready()
}

// This goes for every flight that has shown its birthday, whether or not the GPU has answered.
pub fn World.give_up_parcels(edit self) {
  claim identical(self, World { ..old self, mailbag: @mailbag })
  claim @mailbag.parcels.is_empty() and @mailbag.latest_id == old @mailbag.latest_id

  @mailbag.clear()
}

// ## The postmaster

pub fn World.call_postmaster(edit self) {
  claim @has_postmaster and identical(@mailbag, old @mailbag)

  (@has_postmaster, @chosen) = (true, none)
  @start_postmaster_over()
}

// Rubs out any loop that's been begun, and starts his wait again.
fn World.start_postmaster_over(edit self) { (@lasso, @postmaster_seconds) = (none, 0) }

fn World.step_postmaster(edit self, seconds: F32) {
  counts = @flight.outcome() else return
  @postmaster_seconds += seconds
  match postmaster.next_move(@flight.throw, counts, @postmaster_seconds) {
    :wait => {}
    :draw(lasso) => @lasso = lasso
    :close(lasso) => {
      @lasso = lasso
      if not @close_lasso() { @next_errand() }
    }
    :move_on => @next_errand()
  }
}

// ## The camera

// The camera moves along with the director's shot, and eases away any difference between them.
fn World.follow_shot(edit self, before: Shot, seconds: F32) {
  wanted = @flight.shot()
  carried = Shot { center: @camera.center + wanted.center - before.center, radius: @camera.radius }
  shot = wanted.mix(carried, exp(seconds * -3))
  (@camera.center, @camera.radius) = (shot.center, shot.radius)
}

pub fn World.resize(edit self, size: Vec2) { @camera.size = size }

pub fn World.drag_camera(edit self, from: Vec2, to: Vec2, scale: F32) {
  @is_tracking = false
  @camera.drag(from, to, scale)
}

// A scale of 0 shows the whole solar system.
pub fn World.zoom(edit self, scale: F32) {
  middle = @camera.size / 2
  @drag_camera(middle, middle, scale)
  if scale == 0 { @camera.center = vec2(0, 0) }
}

pub fn World.track(edit self) { @is_tracking = true }
