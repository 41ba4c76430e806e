// The watering can, which is in a plant's picture for a second after each pour.
import ./home
import ./species { Species }

var watered: Species? = none

pub live is_in_view = @watered == home.chosen

pub action hold_over(species: Species) {
  restart if running

  @watered = species
  await sleep(1s)
  @watered = none
}
