// Everything about the game that doesn't need a GPU.
import shading { Vec2, exp, vec2 }
import extra/undo { History }
import ./batch { Survey }
import ./camera { Camera }
import ./card { Card }
import ./director { Director, Shot }
import ./envelope { Day }
import ./errand { Errand }
import ./lasso { Lasso }
import ./patch { BatchSize }
import ./postmaster
import ./route { Route }
import ./throw { Throw }

// This gives the camera time to get back to Earth before a batch leaves.
const lead_days = 45

pub table Tempo | rate: F32 {
  paused        | 0
  steady        | 1
  hurried       | 5
}

// The card whose route is drawn, by its index in the batch.
pub data Followed { index: Size, route: Frozen<Route> }

fn Followed.new(throw: Throw, index: Size) -> Followed {
  Followed { index, route: Frozen.of(throw.route_of(index)) }
}

// `day` is the time in the solar system, and `seconds` is how long the viewer has been watching.
pub type World {
  pub readonly throw: Throw,
  pub readonly day: F64,
  pub readonly seconds: F32 = 0,
  pub readonly thrown_at: F32 = 0,
  pub readonly tempo: Tempo = :steady,
  pub readonly camera: Camera = Camera { radius: 2.8 },
  pub readonly is_tracking: Bool = true,
  pub readonly director: Frozen<Director>,
  pub readonly survey: Survey? = none,
  pub readonly lasso: Lasso? = none,
  pub readonly batches_thrown: Int = 1,
  pub readonly has_postmaster: Bool = true,
  postmaster_seconds: F32 = 0,
  pub readonly followed: Followed,
  pub readonly postcard: Card? = none,
  pub readonly party_seconds: F32 = 0,
  pointed_at: Size? = none,
  wider: History<Throw> = History<Throw>.new(),
}

pub fn World.new(errand: Errand, size: BatchSize) -> World {
  throw = Throw.first(errand, size)
  director = Director.new(throw)
  followed = Followed.new(throw, director.star)
  World { throw, day: F64(errand.opens), director: Frozen.of(director), followed }
}

pub fn World.today(self) -> Day { Day(@day.to_int_clamped()) }

// How much of today has gone by, from 0.0 to 1.0.
pub fn World.time_of_day(self) -> F32 { F32(@day - @day.floor()) }

pub fn World.step(edit self, seconds: F32) {
  @seconds += seconds
  before = @director.shot(@day)
  days = seconds * @tempo.rate * @director.pace(@day)
  @day = min(@day + F64(days), F64(@throw.errand.last_day()))
  if @is_tracking { @follow_shot(before, seconds) }
  if @delivered() > 0 { @party_seconds += seconds }
  @choose_followed()
  if @has_postmaster { @step_postmaster(seconds) }
}

pub fn World.toggle_tempo(edit self, tempo: Tempo) {
  @tempo = if @tempo == tempo { :steady } else { tempo }
}

// The GPU takes a moment to answer, so its news may be of a batch that has since been replaced.
pub fn World.receive(edit self, batch_number: Int, survey: Survey, postcard: Card) {
  if batch_number == @batches_thrown { (@survey, @postcard) = (survey, postcard) }
}

pub fn World.delivered(self) -> Int { @survey?.tally.delivered else 0 }

// The survey of a batch whose flight is over.
pub fn World.outcome(self) -> Survey? {
  survey = try @survey
  if @today() == @throw.errand.last_day() and survey.tally.flying == 0 { survey } else { none }
}

// ## Following one card

pub fn World.point_at(edit self, place: Vec2?) { @pointed_at = place.map(it => @throw.card_at(it)) }

// Unless the player points at a card, this is the director's star until the birthday, and then the
// best of the batch.
fn World.choose_followed(edit self) {
  best = if @today() >= @throw.errand.birthday { @survey?.best } else { none }
  index = @pointed_at else (best else @director.star)
  if index != @followed.index { @followed = Followed.new(@throw, index) }
}

// ## Throwing

// The calendar goes back to a little before the first launch.
fn World.start(edit self, take throw: Throw) {
  @day = F64(max(throw.bounds.low.day() - lead_days, throw.errand.opens))
  @director = Frozen.of(Director.new(throw))
  @followed = Followed.new(throw, @director.star)
  @throw = throw
  (@survey, @postcard, @lasso, @pointed_at) = (none, none, none, none)
  @is_tracking = true
  (@postmaster_seconds, @party_seconds) = (0, 0)
  if @tempo == :paused { @tempo = :steady }
  @thrown_at = @seconds
  @batches_thrown += 1
}

pub fn World.replay(edit self) { @start(@throw) }

pub fn World.begin_lasso(edit self, place: Vec2) {
  @set_postmaster(false)
  @lasso = Lasso.new(place)
}

pub fn World.draw_to(edit self, place: Vec2) {
  if edit @lasso is some(lasso) { lasso.extend(place) }
}

pub fn World.drop_lasso(edit self) { @lasso = none }

// Returns false if the loop had too little in it for a batch.
pub fn World.close_lasso(edit self) -> Bool {
  lasso = @lasso.take() else return false
  next = @throw.narrowed(lasso.finished()) else return false
  @wider.record(@throw)
  @start(next)
  true
}

// Goes back to the throw before the latest loop.
pub fn World.widen(edit self) {
  var throw = @throw
  if @wider.undo(edit throw) { @start(throw) }
}

pub fn World.next_errand(edit self) {
  @wider.clear()
  @start(Throw.first(@throw.errand.next(), @throw.spread.launches.size))
}

// ## The postmaster

pub fn World.set_postmaster(edit self, is_on_duty: Bool) {
  (@has_postmaster, @postmaster_seconds, @lasso) = (is_on_duty, 0, none)
}

fn World.step_postmaster(edit self, seconds: F32) {
  survey = @outcome() else return
  @postmaster_seconds += seconds
  match postmaster.next_move(@throw, survey, @postmaster_seconds) {
    :wait => {}
    :draw(lasso) => @lasso = lasso
    :close(lasso) => {
      @lasso = lasso
      if not @close_lasso() { @next_errand() }
    }
    :move_on => @next_errand()
  }
}

// ## The camera

// The camera moves along with the director's shot, and eases away any difference between them.
fn World.follow_shot(edit self, before: Shot, seconds: F32) {
  wanted = @director.shot(@day)
  carried = Shot { center: @camera.center + wanted.center - before.center, radius: @camera.radius }
  shot = wanted.mix(carried, exp(seconds * -3))
  (@camera.center, @camera.radius) = (shot.center, shot.radius)
}

pub fn World.resize(edit self, size: Vec2) { @camera.size = size }

pub fn World.drag_camera(edit self, from: Vec2, to: Vec2, scale: F32) {
  @is_tracking = false
  @camera.drag(from, to, scale)
}

// A scale of 0 shows the whole solar system.
pub fn World.zoom(edit self, scale: F32) {
  middle = @camera.size / 2
  @drag_camera(middle, middle, scale)
  if scale == 0 { @camera.center = vec2(0, 0) }
}

pub fn World.track(edit self) { @is_tracking = true }
