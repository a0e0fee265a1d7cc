// The chart has a tile for each launch. After a patch is circled, it zooms in on a picture of the
// chart before, and the new tiles sharpen that as their cards come in.
import browser
import graphics { Frame, RenderPass, Sampler, Texture, create_texture_by_drawing }
import shading { Camera2d, Rgb, Vec2, rgb, smoothstep, vec2 }
import ./batch { Batch }
import ./card { Card }
import ./dots { Dot }
import ./flight { Flight, zoom_seconds }
import ./itinerary { Itinerary, is_lit }
import ./throw { Throw }
import ./tile

const untried = rgb(0.002, 0.0025, 0.007)
const whole = Camera2d { top_left: vec2(0, 0), size: vec2(1, 1) }
const sampler = Sampler { repeats: false, mipmaps: false }

// `earlier` is the picture of the chart before, which covers `earlier_area` of this one. A chart
// that follows no loop has a blank picture.
pub type Chart { throw: Throw, earlier: Texture, earlier_area: Camera2d }

// The tiles that one coat paints: every tile in its color, every tile dimmed, or just those that a
// choice leaves lit.
type Coat = all | all_dimmed | lit_by(Itinerary)

pub fn Chart.new(throw: Throw) -> Chart {
  Chart { throw, earlier: graphics.create_texture([0], 1), earlier_area: whole }
}

// The chart for the next flight. `batch` is this chart's own.
pub fn Chart.next(self, batch: Batch, flight: Flight) -> Chart {
  throw = flight.throw
  if flight.zooms_from != @throw.bounds { return Chart.new(throw) }

  earlier = create_texture_by_drawing(800, 560, untried.opaque(), sampler: sampler, (edit pass) => {
    pass.camera = whole
    @paint_earlier(edit pass, 1)

    // The picture outlasts any choice, so nothing in it is dimmed.
    @paint_tiles(edit pass, batch, 1, :all, @tile_reach())
  })

  (low, high) =
    (throw.bounds.place_of(@throw.bounds.low), throw.bounds.place_of(@throw.bounds.high))
  Chart {
    throw,
    earlier,
    earlier_area: Camera2d { top_left: low.min(high), size: (high - low).abs() },
  }
}

// The batch was thrown `seconds` ago.
pub fn Chart.draw(self, canvas: HTMLCanvasElement, batch: Batch, seconds: F32, chosen: Itinerary?) {
  from = @earlier_area
  zoomed = 1 - smoothstep(zoom_seconds, 0, seconds).powi(2)
  frame = Frame.new(canvas)
  pixel = vec2(1 / F32(frame.width), 1 / F32(frame.height))
  frame.render_to_screen(untried, (edit pass) => {
    pass.camera = Camera2d {
      top_left: from.top_left.mix(whole.top_left, zoomed),
      size: from.size.mix(whole.size, zoomed),
    }

    @paint_earlier(edit pass, zoomed)
    reach = @tile_reach()
    if chosen is some(itinerary) {
      // A tile can be smaller than a pixel, so lit ones go on top, made large enough to show.
      @paint_tiles(edit pass, batch, zoomed, :all_dimmed, reach)
      @paint_tiles(edit pass, batch, zoomed, :lit_by(itinerary), reach.max(pixel * 0.55))
    } else {
      @paint_tiles(edit pass, batch, zoomed, :all, reach)
    }
  })
}

// The earlier picture fades as `zoomed` goes from 0.0 to 1.0, and most of all outside the loop.
fn Chart.paint_earlier(self, edit pass: RenderPass, zoomed: F32) {
  (earlier, area) = (@earlier, @earlier_area)
  pass.fill(pixel => untried + color_at(earlier, area, pixel.position_2d()) * (1 - zoomed * 0.94))
}

fn Chart.paint_tiles(
  self,
  edit pass: RenderPass,
  batch: Batch,
  zoomed: F32,
  coat: Coat,
  reach: Vec2,
) {
  (bounds, birthday) = (@throw.bounds, @throw.errand.birthday)
  (earlier, area) = (@earlier, @earlier_area)
  dots.draw(
    edit pass,
    batch.cards,
    :replace,
    card => {
      if coat is :lit_by(chosen) and not is_lit(card.envelope, chosen) { return none }
      center = bounds.place_of(card.launch)
      guess = color_at(earlier, area, center) * (1 - zoomed * 0.55)
      color = tile.color_of(card, birthday).max(guess * doubt_about(card))
      Dot { center, reach, color: if coat is :all_dimmed { tile.dimmed(color) } else { color } }
    },
    _ => 1,
  )
}

// The tiles overlap a little, so that rounding can't leave cracks between them.
fn Chart.tile_reach(self) -> Vec2 {
  (spread, bounds) = (@throw.spread, @throw.bounds)
  size = vec2(F32(spread.tile_width), F32(spread.tile_height))
  size / vec2(F32(bounds.seconds()), F32(bounds.speeds())) * 0.55
}

fn color_at(picture: Texture, area: Camera2d, place: Vec2) -> Rgb {
  picture.sample((place - area.top_left) / area.size).rgb()
}

// A card that's still flying far from Neptune has little to tell yet.
fn doubt_about(card: Card) -> F32 {
  if card.envelope.fate == :flying { smoothstep(0.7, 2.5, card.nearest.distance) } else { 0 }
}
