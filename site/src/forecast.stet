// What will become of a plant if nobody touches it again. A copy of the pot lives out its cycle, so
// the forecast has no model of its own that could be wrong.
import ./plant { Level, green_moisture }
import ./pot { Deed, Pot, left_for }
import ./weather { Ticks, Weather, ticks_per_day }

// Ticks are counted from the start of the forecast.
pub data Stretch { from: Int, to: Int }

// `moistures` has the present one, and then one for each tick until the plant is dormant. `whorl`
// is the size of the one that it will add, and `scars` counts only those still to come. `deeds` has
// one for each waiting step in turn, and stops short if the rest will never be done.
pub data Forecast {
  moistures: List<Level>,
  strained: List<Stretch>,
  whorl: Level?,
  scars: Int,
  deeds: List<Deed>,
}

pub data Day { key number: Int, weather: Weather, stretch: Stretch }

pub fn of(pot: Pot, now: Ticks) -> Forecast {
  // The sill's own time is proved to follow `left_for` too, so this is just what leaving does.
  claim every tick, level in result.moistures {
    left_for(pot, now, tick) is some(then)
      and then.plant.moisture() == level
      and then.plant.is_dormant() == (tick == result.moistures.size - 1)
  }

  claim result.moistures.size > 0
    and left_for(pot, now, result.moistures.size - 1) is some(end)
    and result.scars == end.plant.scars.size - pot.plant.scars.size
    and result.whorl == end.plant.whorls.get(pot.plant.whorls.size)?.size

  // The guide says to arrange things until the red leaves the forecast.
  claim if result.strained.is_empty() { result.scars == 0 }

  // For as long as the plant is awake, a step is still waiting just if its date hasn't come.
  claim result.deeds.size <= pot.steps.size
  claim every i, deed in result.deeds { deed.pours <= pot.steps[i].pours }
  claim every deed in result.deeds { now < deed.at < now + result.moistures.size - 1 }
  claim every tick in 0..result.moistures.size - 1 {
    left_for(pot, now, tick) is some(then) and is_on_time(then, pot, result.deeds, now + tick)
  }

  var future = copy pot, deeds = List<Deed>()
  var moistures: List<Level> = [pot.plant.moisture()], strained = List<Stretch>()
  while not future.plant.is_dormant() {
    invariant moistures.size > 0 and left_for(pot, now, moistures.size - 1) == future
    invariant future.plant.is_dormant() or future.plant.whorls == pot.plant.whorls
    invariant every at, level in moistures {
      left_for(pot, now, at) is some(then)
        and then.plant.moisture() == level
        and (at == moistures.size - 1 or not then.plant.is_dormant())
    }

    invariant future.plant.is_dormant() or future.steps == pot.steps[deeds.size..]
    invariant every deed in deeds {
      now < deed.at < now + moistures.size - (if future.plant.is_dormant() { 1 } else { 0 })
    }

    tick = moistures.size - 1
    deeds += future.tick(now + tick)
    moistures.push(future.plant.moisture())
    if pot.plant.strain_of(moistures[tick], moistures[tick + 1]) > 0 {
      include(edit strained, tick)
    }
  }

  Forecast {
    moistures,
    strained,
    whorl: future.plant.new_whorl(pot.plant),
    scars: future.plant.new_scars(pot.plant),
    deeds,
  }
}

spec fn is_on_time(later: Pot, earlier: Pot, deeds: [Deed], date: Int) -> Bool {
  done = earlier.steps.size - later.steps.size
  0 <= done <= deeds.size and every i, deed in deeds { (i < done) == (deed.at <= date) }
}

fn include(edit stretches: List<Stretch>, tick: Int) {
  if stretches.last()?.to == tick {
    stretches[stretches.size - 1].to += 1
  } else {
    stretches.push(Stretch { from: tick, to: tick + 1 })
  }
}

pub fn Forecast.ticks(self) -> Ticks { @moistures.size - 1 }

pub fn Forecast.green_ticks(self) -> Ticks {
  @moistures[1..].count(level => level >= green_moisture)
}

// The days that some ticks from now fall in. The first and the last may be cut short.
pub fn days(now: Ticks, ticks: Ticks) -> List<Day> {
  var found = List<Day>()
  for number in now / ticks_per_day..(now + ticks).ceil_div(ticks_per_day) {
    midnight = number * ticks_per_day - now
    stretch = Stretch { from: max(0, midnight), to: min(ticks, midnight + ticks_per_day) }
    found.push(Day { number, weather: weather.on_day(number), stretch })
  }

  found
}
