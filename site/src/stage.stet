// The part of the game that's on the GPU. It follows a World, and can be made again from one.
import browser
import ./batch { Batch }
import ./chart { Chart }
import ./scene
import ./world { World }

pub type Stage { pub readonly flight_id: Int, pub readonly batch: Batch, chart: Chart }

pub fn Stage.new(world: World) -> Stage { stage_for(world, Chart.new(world.flight.throw)) }

fn stage_for(world: World, take chart: Chart) -> Stage {
  batch = Batch.new(world.flight.throw.errand, world.flight.throw.spread.launches)
  Stage { flight_id: world.flight.id, batch, chart }
}

pub fn Stage.catch_up(edit self, world: World) {
  if @flight_id != world.flight.id { self = stage_for(world, @chart.next(@batch, world.flight)) }

  @batch.go_to(world.flight.today())
}

pub fn Stage.draw(self, world: World, sky: HTMLCanvasElement, plot: HTMLCanvasElement) {
  scene.draw(sky, world.camera, world.flight, @batch, world.chosen)
  @chart.draw(plot, @batch, world.flight.seconds, world.chosen)
}
