// The page's world, and the one way to change it.
import router
import ./patch { BatchSize }
import ./shelf
import ./throw { full_batch }
import ./world { World }

pub var world = World.new(:despina, chosen_batch_size() else full_batch)

// An address such as /?cards=10000 asks for smaller batches, which suit a slow GPU.
fn chosen_batch_size() -> BatchSize? {
  size = try (try router.query("cards")).to_int()
  size.clamp(1000, full_batch)
}

// A frame, a command or the GPU's answer may make a parcel ready, so each change ends by taking any
// such to the album. Until the saved album has been read, there's no telling which entries are new.
pub fn change<T>(act: fn(edit World) -> T) -> T {
  answer = act(edit @world)
  if not shelf.is_loading {
    for parcel in @world.take_ready_parcels() { shelf.keep(parcel.entries()) }
  }

  answer
}
