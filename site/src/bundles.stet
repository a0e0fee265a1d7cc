// The GPU counts a batch in bundles, one to a thread, and the page adds up their answers. Nothing
// here has floats, since proofs don't hold for a GPU's.
import gpu
import ./envelope { Fate }
import ./tally { Tally }

const bundle_size = 400

// The index of a bundle's first card, which is also where the bundle before it ends.
pub fn start_of(bundle: Size, batch_size: Size) -> Size { min(bundle * bundle_size, batch_size) }

// A tally for each bundle.
pub fn count(fates: gpu.Buffer<Fate>) -> gpu.Buffer<Tally> {
  // Between them, the bundles count each card once, by its own fate.
  claim result.items().sum(Tally.total) == fates.size
  claim every fate: Fate {
    result.items().sum(it => it.count(fate)) == fates.items().count(it => it == fate)
  }

  var tallies = gpu.Buffer.filled_by(fates.size.ceil_div(bundle_size), _ => Tally.of([]))
  tallies.edit_items((edit items) => count_into(edit items, fates.items()))
  tallies
}

fn count_into(edit tallies: [Tally], fates: [Fate]) {
  require tallies.size == fates.size.ceil_div(bundle_size)
  claim tallies.sum(Tally.total) == fates.size
  claim every fate: Fate {
    tallies.sum(it => it.count(fate)) == fates.count(it => it == fate)
  }

  gpu.each_index(tallies.size, k => {
    invariant tallies[..k].sum(Tally.total) == start_of(k, fates.size)
    invariant every fate: Fate {
      tallies[..k].sum(it => it.count(fate))
        == fates[..start_of(k, fates.size)].count(it => it == fate)
    }

    tallies[k] = Tally.of(fates[start_of(k, fates.size)..start_of(k + 1, fates.size)])
  })
}
