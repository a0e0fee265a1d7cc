import ./batch { Batch }
import ./launch { Launch }
import ./planets { Sky }
import ./reports { contents_of, party_world, report_on, take_entries, way }

// Does what the page does, until the next batch is thrown or a minute has gone by. Returns the
// flight's last report, which is of its best card.
fn play_one_batch(edit world: World) -> Report {
  var batch = Batch.new(world.flight.throw.errand, world.flight.throw.spread.launches)
  batch.fly_through(world.flight.throw.errand.last_day())
  (report, number) = (report_on(batch), world.flight.id)
  for _ in 0..240 {
    if world.flight.today() == world.flight.throw.errand.last_day() {
      world.receive(number, report)
    }

    world.step(0.25)
    if world.flight.id != number { break }
  }

  report
}

test "every birthday can be reached by narrowing, and only with a giant planet's help" {
  set_time_limit(5m)
  errand = each(Errand.all)
  var world = World.new(errand, 10_000)
  var latest = play_one_batch(edit world)
  expect latest.counts.tally.delivered < 3
  for _ in 0..4 {
    if world.flight.throw.errand == errand { latest = play_one_batch(edit world) }
  }

  (counts, best) = (latest.counts, latest.followed_card)
  expect counts.tally.delivered >= 50 and world.flight.throw.errand == errand.next()
  postmarks = best.envelope.postmarks()
  expect best.envelope.fate == :delivered and best.day == errand.birthday
  expect postmarks.any(mark => mark.planet is :jupiter | :saturn)
  expect postmarks.last()?.planet == some(:neptune)
}

test "once the player draws, the postmaster leaves the chart to her" {
  var world = World.new(:despina, 1000)
  world.begin_lasso(vec2(0.5, 0.5))
  _ = play_one_batch(edit world)
  expect world.flight.id == 1 and world.lasso == Lasso.new(vec2(0.5, 0.5))
}

test "a report that comes back after the next throw is ignored" {
  var world = World.new(:despina, 1000)
  report = play_one_batch(edit world)
  expect world.flight.id == 2
  world.receive(1, report)
  expect world.flight.report is none
}

test "the second half of a double click doesn't narrow the spray again" {
  var world = World.new(:despina, 1000)
  for _ in 0..2 {
    world.begin_lasso(vec2(0.3, 0.3))
    _ = world.close_lasso()
    world.step(0.2)
  }

  expect world.flight.throw.number() == 2
}

test "the postmaster waits while the game is paused" {
  var world = World.new(:despina, 1000)
  world.take_over()
  _ = play_one_batch(edit world)
  world.call_postmaster()
  for number in [1, 2] {
    world.toggle_tempo(:paused)
    for _ in 0..40 { world.step(0.25) }
    expect world.flight.throw.number() == number
  }
}

type Act = tap(x: u8, y: u8) | stroke | widen | replay | next_errand
type Acts = List<Act> where it.size <= 8

test "the throws follow a plain stack of the loops that were accepted" (acts: Acts) {
  set_time_limit(2m)
  var world = World.new(:despina, 200), stack: List<Throw> = [Throw.first(:despina, 200)]
  for act in acts {
    for _ in 0..2 { world.step(1) }  // The chart has to finish zooming.
    (latest, id, day) = (stack[stack.size - 1], world.flight.id, world.flight.day)
    var is_thrown = true
    match act {
      :tap(x, y) => {
        place = vec2(F32(x), F32(y)) / 255
        world.begin_lasso(place)
        is_thrown = world.close_lasso()
        if latest.narrowed(Lasso.around(place)) is some(next) { stack.push(next) }
      }
      :stroke => {
        world.begin_lasso(vec2(0.1, 0.1))
        for place in [vec2(0.3, 0.3), vec2(0.9, 0.9)] { world.draw_to(place) }
        is_thrown = world.close_lasso()
      }
      :widen => {
        world.widen()
        is_thrown = stack.size > 1
        if is_thrown { stack.truncate(stack.size - 1) }
      }
      :replay => world.replay()
      :next_errand => {
        world.next_errand()
        stack = [Throw.first(latest.errand.next(), 200)]
      }
    }

    expect world.flight.throw == stack[stack.size - 1] and world.flight.throw.number() == stack.size
    expect world.flight.id == id + Int(is_thrown)

    // A new flight begins no later than its first launch, and an old one goes on from where it was.
    if is_thrown {
      expect world.flight.throw.spread.launches.all(it => it.day() >= world.flight.today())
    } else {
      expect world.flight.day == day
    }
  }
}

// Each act follows a wait of this many half seconds.
type Halves = Int where 0 <= it <= 4
type TimedActs = List<(Halves, Act)> where it.size <= 8

test "a press begins a loop, unless the chart is zooming in on one that was just closed" (
  acts: TimedActs,
) {
  set_time_limit(2m)
  var world = World.new(:despina, 200), halves_to_zoom = 0
  for (halves, act) in acts {
    for _ in 0..halves { world.step(0.5) }
    halves_to_zoom = max(halves_to_zoom - halves, 0)
    id = world.flight.id
    match act {
      :tap(x, y) => {
        world.begin_lasso(vec2(F32(x), F32(y)) / 255)
        _ = world.close_lasso()
      }
      :stroke => {}  // It throws nothing.
      :widen => world.widen()
      :replay => world.replay()
      :next_errand => world.next_errand()
    }

    if world.flight.id != id {
      halves_to_zoom = if act is :tap(_, _) { 3 } else { 0 }
    }

    world.begin_lasso(vec2(0.5, 0.5))
    expect (world.lasso is none) == (halves_to_zoom > 0)
    world.drop_lasso()
  }
}

// ## Choosing

table Way    | initials: Str {
  by_jupiter | "E J N"
  by_saturn  | "E J S N"
}

type Step = act(Act) | choose(Way) | postmaster(Bool)
type Steps = List<Step> where it.size <= 8

fn World.take_step(edit self, step: Step) {
  match step {
    :act(:tap(x, y)) => {
      @begin_lasso(vec2(F32(x), F32(y)) / 255)
      _ = @close_lasso()
    }
    :act(:stroke) => @begin_lasso(vec2(0.1, 0.1))
    :act(:widen) => @widen()
    :act(:replay) => @replay()
    :act(:next_errand) => @next_errand()
    :choose(it) => @choose(way(it.initials))
    :postmaster(true) => @call_postmaster()
    :postmaster(false) => @take_over()
  }

  @step(1.5)
}

test "a choice lasts until she lets go, starts a birthday or calls the postmaster" (steps: Steps) {
  set_time_limit(2m)
  var world = World.new(:despina, 200), chosen: Way? = none, has_postmaster = true
  var unchosen = World.new(:despina, 200)
  for step in steps {
    world.take_step(step)
    match step {
      :choose(it) => (chosen, has_postmaster) = (if chosen == it { none } else { some(it) }, false)
      :postmaster(true) => (chosen, has_postmaster) = (none, true)
      :postmaster(false) | :act(:tap(_, _) | :stroke) => has_postmaster = false
      :act(:next_errand) => chosen = none
      :act(:widen | :replay) => {}
    }

    expect world.chosen == chosen.map(it => way(it.initials))
    expect world.has_postmaster == has_postmaster

    // A player who never chooses gets the very same flights, and her loops the same batches.
    unchosen.take_step(if step is :choose(_) { Step.postmaster(false) } else { step })
    expect world.flight == unchosen.flight
  }
}

test "from the birthday on, the ring follows the chosen way's best card, if it has one" {
  var world = World.new(:despina, 1000)
  star = world.flight.followed.index
  world.choose(way("E J"))
  var batch = Batch.new(:despina, world.flight.throw.spread.launches)
  while world.flight.today() < Errand.despina.birthday {
    expect world.flight.followed.index == star
    batch.fly_through(world.flight.today())
    world.receive(1, report_on(batch))
    world.step(0.25)
  }

  cards = batch.cards.items()
  nearest_first = List.filled_by(1000, k => k).sorted_by(k => cards[k].nearest.miss(987))
  best = nearest_first.first_where(k => {
    cards[k].envelope.postmarks().map(mark => mark.planet) == [:earth, :jupiter]
  })

  expect world.flight.followed.index == best and best != nearest_first[0]
  world.point_at(vec2(0, 1))
  world.step(0)
  expect world.flight.followed.index == 0

  world.point_at(none)
  world.choose(way("E N N"))
  world.step(0)
  expect world.flight.followed.index == nearest_first[0]
}

test "choosing a row or letting go of it ends her pointing, and the arrows start from the ring" {
  var world = party_world()
  report = report_on(flown(world.flight.throw))
  world.go_to(987)
  world.receive(world.flight.id, report)
  row_best = report.list.row_of(way("E J S")).best else panic("none went that way")
  throw = world.flight.throw
  for best in [row_best, report.counts.best] {
    world.point_at(vec2(0.1, 0.5))
    world.step(0)
    expect world.flight.followed.index != best
    world.choose(way("E J S"))
    expect world.flight.followed.index == best
    world.move_pointer(vec2(0, 0.025))
    world.step(0)
    expect world.flight.followed.index == throw.card_at(throw.place_of(best) + vec2(0, 0.025))
  }
}

// ## Going back to a throw

test "a throw's loops lead back to it from anywhere, and Widen goes back through them" (
  steps: Steps,
  elsewhere: Steps,
) {
  set_time_limit(2m)
  var world = World.new(:despina, 200), later = World.new(:galatea, 200)
  for step in steps { world.take_step(step) }
  for step in elsewhere { later.take_step(step) }
  throw = world.flight.throw
  expect later.revisit(throw.errand, throw.loops, way("E J N"))
  for _ in 0..=throw.number() {
    expect later.flight.throw == world.flight.throw
    expect later.chosen == way("E J N") and not later.has_postmaster
    world.widen()
    later.widen()
  }
}

test "going back stops short of a loop that's too thin for a smaller batch" {
  // Its two spikes fit between the columns of a batch of 1,000.
  var thin = Lasso.new(vec2(0, 0.5))
  for (x, y) in [(0, 0.1), (0.01, 0.5), (0.99, 0.5), (1, 0.1), (1, 0.5)] {
    thin.extend(vec2(F32(x), F32(y)))
  }

  loops = [Lasso.around(vec2(0.5, 0.5)), thin, Lasso.around(vec2(0.5, 0.5))]
  (size, number) = each((100_000, 4), (1000, 2))
  var world = World.new(:despina, size)
  expect world.revisit(:proteus, loops, way("E J N")) == (number == 4)
  expect world.flight.throw.number() == number and world.flight.throw.spread.launches.size == size
}

test "whatever a saved loop has become, going back by it throws a whole batch" (
  places: List<(F32, F32)>,
) {
  var lasso = Lasso.new(vec2(0.5, 0.5)), world = World.new(:despina, 200)
  for (x, y) in places { lasso.extend(vec2(x, y)) }
  is_whole = world.revisit(:galatea, [lasso], way("E J N"))
  expect world.flight.throw.number() == 1 + Int(is_whole)
  expect world.flight.throw.spread.launches.size == 200
}

// ## The bar

// Despina's bar runs from day 67 to day 1107.
type Wanted = Int where -100 <= it <= 1300
type Use = go_to(Wanted) | hold(Bool) | toggle(Tempo) | wait
type Uses = List<Use> where it.size <= 12

test "the bar moves the date between its ends, and changes nothing that she has set" (
  steps: Steps,
  uses: Uses,
) {
  set_time_limit(2m)
  var world = World.new(:despina, 200), is_held = false
  for step in steps { world.take_step(step) }
  (before, errand) = (copy world, world.flight.throw.errand)
  var tempo = world.tempo
  for use in uses {
    day = world.flight.day
    match use {
      :go_to(wanted) => {
        world.go_to(errand.opens - 67 + wanted)
        expect world.flight.day
          == F64(min(errand.opens + max(wanted - 67, 0), errand.birthday + 120))
      }
      :hold(it) => {
        world.hold_bar(it)
        is_held = it
      }
      :toggle(it) => {
        world.toggle_tempo(it)
        tempo = world.tempo
      }
      :wait => {
        world.step(0.25)
        is_still = is_held or tempo == :paused or day == F64(errand.birthday + 120)
        expect if is_still { world.flight.day == day } else { world.flight.day > day }
      }
    }

    expect errand.opens <= world.flight.today() <= errand.birthday + 120
    expect world.flight.throw == before.flight.throw and world.chosen == before.chosen
    expect world.tempo == tempo and world.has_postmaster == before.has_postmaster
    expect world.lasso == before.lasso
  }
}

fn flown(throw: Throw) -> Batch {
  var batch = Batch.new(throw.errand, throw.spread.launches)
  batch.fly_through(throw.errand.last_day())
  batch
}

test "the postmaster waits while the bar is held, and starts over once it has been used" {
  var world = World.new(:despina, 1000)
  report = report_on(flown(world.flight.throw))

  // Each time, he has all but closed his loop when she goes back, or to the end again.
  for day in [500, 1107, 1107] {
    world.go_to(1107)
    world.receive(1, report)
    for quarter in 1..=27 {
      world.step(0.25)
      expect (world.lasso is none) == (quarter < 20)
    }

    world.go_to(day)
    expect world.lasso is none and world.has_postmaster
  }

  world.hold_bar(true)
  for _ in 0..60 { world.step(0.25) }
  world.hold_bar(false)
  for _ in 0..27 { world.step(0.25) }
  expect world.flight.throw.number() == 1
  world.step(0.25)
  expect world.flight.throw.number() == 2
}

test "going back before the birthday takes back its deliveries, even those still on their way" {
  var world = party_world()
  (batch, id) = (flown(world.flight.throw), world.flight.id)
  report = report_on(batch)
  world.call_postmaster()
  world.go_to(1000)
  world.receive(id, report)
  world.step(1)
  world.note_shown()
  world.go_to(987)
  expect world.flight.delivered() > 0 and world.flight.party_seconds == 1

  world.go_to(986)
  world.take_over()
  for _ in 0..2 {
    world.note_shown()
    expect world.flight.delivered() == 0 and world.flight.party_seconds == 0
    expect world.flight.report is none and take_entries(edit world).is_empty()
    world.receive(id, report)
    world.fill_parcel(id, contents_of(batch))
  }

  // However often she comes back to them, a flight's deliveries are taken once.
  for entries in [2, 0] {
    world.go_to(987)
    world.note_shown()
    world.receive(id, report)
    world.fill_parcel(id, contents_of(batch))
    expect world.flight.delivered() > 0 and take_entries(edit world).size == entries
    world.go_to(986)
  }
}

// ## The album

test "the GPU is asked once for a flight's cards, and again only if it's lost before it answers" {
  var world = World.new(:despina, 200)
  world.go_to(987)
  expect not world.ask_for_contents()
  world.note_shown()
  for _ in 0..2 {
    expect world.ask_for_contents() and not world.ask_for_contents()
    world.forget_asking()
  }

  // Before the birthday, the batch has no delivered cards to give.
  world.go_to(986)
  expect not world.ask_for_contents()
  world.go_to(987)
  expect world.ask_for_contents()
  world.fill_parcel(1, [])
  world.forget_asking()
  expect not world.ask_for_contents()
}

// The GPU's answers come in any order, or not until she has done.
type Stop = first_day | birthday
type Event = step(Step) | revisit | jump(Stop, has_frame: Bool) | frame | answer(which: u8) | empty
type Events = List<Event> where it.size <= 20

// A card that stands for those that this flight delivered.
fn token_for(flight_id: Int) -> List<Card> {
  [Card.thrown(Launch { time: 0, speed: i32(flight_id) }, Sky.on(0))]
}

test "the album is offered each flight that was on show with the postmaster off, unless emptied" (
  events: Events,
) {
  set_time_limit(5m)
  var world = World.new(:despina, 200), asked = List<Int>(), offered = List<Int>()
  var shown = Map<Int, Throw>(), owed = Set<Int>(), given_up = Set<Int>()
  for event in events + List.filled(20, Event.answer(0)) {
    (id, birthday) = (world.flight.id, world.flight.throw.errand.birthday)
    match event {
      :step(step) => {
        turns_him_off = step is :postmaster(false) | :choose(_) | :act(:tap(_, _) | :stroke)
        if turns_him_off and shown.has(id) and world.flight.today() >= birthday { owed.add(id) }
        world.take_step(step)
      }
      :revisit => _ = world.revisit(:proteus, [], way("E J N"))
      :jump(stop, _) => world.go_to(if stop == :birthday { birthday } else { 0 })
      :frame => {}
      :empty => {
        world.give_up_parcels()
        given_up = Set.of(shown.keys().filter(it => not offered.has(it)))
      }
      :answer(which) => if not asked.is_empty() {
        late = asked.remove(Int(which) % asked.size)
        world.fill_parcel(late, token_for(late))
      }
    }

    if event is :frame | :jump(_, true) {
      world.note_shown()
      if world.ask_for_contents() {
        expect not asked.has(id)
        asked.push(id)
      }

      if world.flight.today() >= birthday {
        shown[id] = world.flight.throw
        if not world.has_postmaster { owed.add(id) }
      }
    }

    for parcel in world.take_ready_parcels() {
      expect owed.has(parcel.flight_id) and shown.get(parcel.flight_id) == parcel.throw
      expect parcel.contents == :filled(token_for(parcel.flight_id))
      expect not given_up.has(parcel.flight_id)
      offered.push(parcel.flight_id)
    }
  }

  expect offered.sorted() == owed.keys().filter(it => not given_up.has(it)).sorted()
}
