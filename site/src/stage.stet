// The part of the game that's on the GPU. It follows a World, and can be made again from one.
import browser
import ./batch { Batch }
import ./chart { Chart }
import ./scene
import ./world { World }

// `number` says which of the world's batches this is.
pub type Stage { pub readonly number: Int, pub readonly batch: Batch, chart: Chart }

pub fn Stage.new(world: World) -> Stage { stage_for(world, Chart.new(world.throw)) }

fn stage_for(world: World, take chart: Chart) -> Stage {
  batch = Batch.new(world.throw.errand, world.throw.spread.launches)
  Stage { number: world.batches_thrown, batch, chart }
}

pub fn Stage.catch_up(edit self, world: World) {
  if @number != world.batches_thrown { self = stage_for(world, @chart.next(@batch, world.throw)) }
  @batch.fly_through(world.today())
}

pub fn Stage.draw(self, world: World, sky: HTMLCanvasElement, plot: HTMLCanvasElement) {
  scene.draw(sky, world, @batch)
  @chart.draw(plot, @batch, world.seconds - world.thrown_at)
}
