// The page's state: the sill, which is saved at every change, and the passing of time.
import storage
import ./pot { Care }
import ./sill { Sill }
import ./species { Species }

const beat = 250ms

live saved = storage.slot("sill", Sill())

pub var chosen = Species.jericho

pub live now = @saved.value.now
pub live pot = @saved.value.pot(@chosen)

pub fn tend(care: Care) {
  target = @chosen
  @saved.change(it => it.tend(target, care))
}

task time_lapse {
  run while not @pot.plant.is_dormant()

  loop {
    await sleep(beat)
    @saved.change(it => it.pass(1))
  }
}
