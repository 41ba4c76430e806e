// A plant's life: waking, repaying, budding, scarring and curling up. Only this file can change a
// Plant, and it does so only in `wake` and `live`.
import json { Json }
import ./species { Species }
import ./weather { Percent, Ticks }

// Moisture, stored sugar and a bud's growth are all measured from nothing to `full`.
pub const full = 10_000
pub type Level = Int where 0 <= it <= full

// With this much moisture a plant is green and makes sugar. With less, its fronds are bending.
pub const green_moisture = 6000

// A bud has to be this large when the plant curls up, or it won't become a whorl.
pub const ripe_bud = 5000

pub const first_whorls = 2
pub const fronds_per_whorl = 8

pub const strain_per_scar = 250
const bud_lost_per_scar = 800
const most_sugar_per_tick = 150

// A plant gets harder to look after with each whorl that it adds, up to this many.
const hardest_age = 10

// Cycles are numbered from 1, and a plant's first whorls are from cycle 0.
pub data Whorl is Json { cycle: Int, size: Level }
const first_whorl = Whorl { cycle: 0, size: full }

// Fronds are numbered from the oldest, so new growth never changes which frond a number means.
pub data Scar is Json { frond: Int, cycle: Int }

// A completed cycle, with the size that its bud had at the end.
pub data Cycle is Json { green_ticks: Ticks, was_repaid: Bool, bud: Level }

// The part of a cycle that a plant spends awake. `earned` is all the sugar that it has made.
pub data Spell is Json {
  moisture: Level = 0,
  earned: Int = 0,
  bud: Level = 0,
  strain: Int = 0,
  green_ticks: Ticks = 0,
}

// What one tick does to a plant: the water that it's offered and loses, and the light it can use.
pub data Conditions { supply: Level, loss: Level, light: Percent }

pub type Plant {
  pub readonly species: Species,
  pub readonly sugar: Level,
  pub readonly whorls: List<Whorl>,
  pub readonly scars: List<Scar> = [],
  pub readonly cycles: List<Cycle> = [],
  pub readonly spell: Spell? = none,
}
  // Each completed cycle has added at most one whorl.
  claim first_whorls <= @whorls.size <= first_whorls + @cycles.size
  // Every scar is on a frond that the plant has.
  claim every scar in @scars { 0 <= scar.frond < @whorls.size * fronds_per_whorl }
  // It still has the whorls that it came with. Each of the others is the ripe bud of the cycle that
  // it names, they're in the order of those cycles, and no ripe bud is missing.
  claim every i, whorl in @whorls {
    if i < first_whorls { whorl == first_whorl } else { is_ripe_bud(whorl, @cycles) }
  }
  claim every i in first_whorls..@whorls.size { @whorls[i - 1].cycle < @whorls[i].cycle }
  // allow(slow-guard): the journal makes this same search whenever it's drawn.
  claim every i, cycle in @cycles {
    cycle.bud < ripe_bud or any whorl in @whorls { whorl.cycle == i + 1 }
  }
  // Scars are in order. Each names a cycle that has begun, and that came after its frond grew.
  claim every i in 1..@scars.size { @scars[i - 1].cycle <= @scars[i].cycle }
  claim every scar in @scars {
    @whorls[scar.frond / fronds_per_whorl].cycle < scar.cycle
      and scar.cycle <= @cycles.size + (if @spell is none { 0 } else { 1 })
  }
  // The store can't be full again until the whole cost of waking has been earned.
  claim if @spell is some(spell) { spell.earned + full - @sugar >= waking_cost(@whorls.size) }
  // There are no new fronds until then, and they're made only of what was earned beyond that cost.
  claim if @spell is some(spell) and spell.bud > 0 {
    @sugar == full and spell.earned >= waking_cost(@whorls.size) + spell.bud
  }
  // The same was true in every earlier cycle, and a dormant plant's store is as its last one says.
  claim every cycle in @cycles { cycle.bud == 0 or cycle.was_repaid }
  claim if @spell is none { (@sugar == full) == (@cycles.last()?.was_repaid else true) }
  // Sugar is earned only while it's green.
  claim if @spell is some(spell) { 0 <= spell.earned <= most_sugar_per_tick * spell.green_ticks }
  claim if @spell is some(spell) { spell.strain >= 0 }

pub Plant is Json

pub fn Plant.new(species: Species) -> Plant {
  Plant { species, sugar: full, whorls: List.filled(first_whorls, first_whorl) }
}

fn is_ripe_bud(whorl: Whorl, cycles: [Cycle]) -> Bool {
  1 <= whorl.cycle <= cycles.size
    and whorl.size == cycles[whorl.cycle - 1].bud
    and whorl.size >= ripe_bud
}

pub proof fn no_whorls_share_a_cycle(plant: Plant) {
  claim every later in first_whorls..plant.whorls.size {
    every earlier in 0..later { plant.whorls[earlier].cycle < plant.whorls[later].cycle }
  }
}

fn age_with(whorls: Size) -> Int { (whorls - first_whorls).clamp(0, hardest_age) }

pub fn waking_cost(whorls: Size) -> Level {
  claim 3000 <= result <= 5000

  3000 + 200 * age_with(whorls)
}

pub fn Plant.is_dormant(self) -> Bool { @spell is none }

pub fn Plant.moisture(self) -> Level { @spell?.moisture else 0 }

pub fn Plant.bud(self) -> Level { @spell?.bud else 0 }

// How long a plant has been green, in all of its cycles.
pub spec fn time_green(plant: Plant) -> Int {
  plant.cycles.sum(cycle => cycle.green_ticks) + (plant.spell?.green_ticks else 0)
}

pub fn Plant.scars_from(self, cycle: Int) -> Int { @scars.count(scar => scar.cycle == cycle) }

// The size of the first whorl that it has added since it was that plant, if it has added any.
pub fn Plant.new_whorl(self, since: Plant) -> Level? { @whorls.get(since.whorls.size)?.size }

pub fn Plant.new_scars(self, since: Plant) -> Int { @scars.size - since.scars.size }

// The whorls and the scars that it had at the end of a cycle.
pub fn Plant.whorls_after(self, cycle: Int) -> List<Whorl> {
  @whorls.filter(whorl => whorl.cycle <= cycle)
}

pub fn Plant.scars_after(self, cycle: Int) -> List<Scar> {
  @scars.filter(scar => scar.cycle <= cycle)
}

// However a plant has grown since a cycle, looking back finds just what it had when that one ended.
pub proof fn replay_is_true(now: Plant, then: Plant) {
  require then.is_dormant() and grew_from(now, then)
  claim now.whorls_after(then.cycles.size) == then.whorls
  claim now.scars_after(then.cycles.size) == then.scars

  keeps_front(now.whorls, then.whorls.size, whorl => whorl.cycle <= then.cycles.size)
  keeps_front(now.scars, then.scars.size, scar => scar.cycle <= then.cycles.size)
}

proof fn keeps_front<T: Exact + Copy>(items: [T], front: Int, is_kept: fn(T) -> Bool) {
  require 0 <= front <= items.size and every i, item in items { is_kept(item) == (i < front) }
  claim items.filter(is_kept) == items[..front]

  if items.size > 0 {
    keeps_front(items[..items.size - 1], min(front, items.size - 1), is_kept)
  }
}

// How fast it loses water, as a percentage of what a young Rose of Jericho does.
pub fn Plant.thirst(self) -> Int { Int(@species.thirst) + 2 * age_with(@whorls.size) }

// The most moisture that it can lose in a tick without strain. Longer fronds can bear less.
pub fn Plant.tolerance(self) -> Int {
  // However old it gets, there's a pace that's gentle enough: 0.4% of its moisture in a tick.
  claim result >= full * 4 / 1000

  Int(@species.tolerance) - age_with(@whorls.size)
}

// The strain on the tips if a tick takes the moisture from one level to another.
pub fn Plant.strain_of(self, from: Level, to: Level) -> Int {
  if to >= green_moisture { 0 } else { max(0, from - to - @tolerance()) }
}

// All that time and care may do to a plant's history: every whorl, scar and cycle stays just as it
// was, there's at most one more whorl for each cycle that has been completed since, and nothing new
// is put down to a cycle that was already over.
pub spec fn grew_from(later: Plant, earlier: Plant) -> Bool {
  later.species == earlier.species
    and extends(later.whorls, earlier.whorls)
    and extends(later.scars, earlier.scars)
    and extends(later.cycles, earlier.cycles)
    and later.whorls.size - earlier.whorls.size <= later.cycles.size - earlier.cycles.size
    and every i in earlier.whorls.size..later.whorls.size {
      later.whorls[i].cycle > earlier.cycles.size
    }
    and every i in earlier.scars.size..later.scars.size {
      later.scars[i].cycle > earlier.cycles.size
    }
}

spec fn extends<T: Equal>(later: [T], earlier: [T]) -> Bool {
  later.size >= earlier.size and every i in 0..earlier.size { later[i] == earlier[i] }
}

// How much more moisture a tick took than the plant can bear. One that stays green can bear any.
pub spec fn haste(later: Plant, earlier: Plant) -> Int {
  lost = earlier.moisture() - later.moisture()
  is_gentle = later.moisture() >= green_moisture or lost <= earlier.tolerance()
  if is_gentle { 0 } else { lost - earlier.tolerance() }
}

// All of a tick's haste becomes strain or a scar, and the bud shrinks only by what a scar costs.
pub spec fn paid_for_haste(later: Plant, earlier: Plant) -> Bool {
  (some(now), some(was)) = (later.spell, earlier.spell) else return true
  scars = later.scars.size - earlier.scars.size
  strain = was.strain + haste(later, earlier)
  scars == (if strain > was.strain and strain >= strain_per_scar { 1 } else { 0 })
    and now.strain == strain - scars * strain_per_scar
    and now.bud >= was.bud - scars * full * 8 / 100
}

// A plant that can't afford to wake spends all that it has, so neglect can never strand it.
pub fn Plant.wake(edit self) {
  claim not @is_dormant() and @moisture() == old @moisture()
  claim @whorls == old @whorls and @scars == old @scars and @cycles == old @cycles
  claim if old @is_dormant() {
    @sugar == max(0, old @sugar - waking_cost(@whorls.size))
  } else {
    identical(self, old self)
  }

  if not @is_dormant() { return }
  @sugar = max(0, @sugar - waking_cost(@whorls.size))
  @spell = Spell {}
}

// Lives through one tick.
pub fn Plant.live(edit self, conditions: Conditions) {
  claim if old @is_dormant() { identical(self, old self) }
  claim grew_from(self, old self)
  claim @sugar >= old @sugar
  claim time_green(self) <= time_green(old self) + 1

  // Waking can't be repaid for nothing. Sugar and the bud grow only on a green plant in the light.
  claim if @sugar > old @sugar or @bud() > old @bud() {
    @moisture() >= green_moisture and conditions.light > 0
  }

  // A cycle is completed just when the plant curls up, and adds a whorl just if its bud is ripe.
  spec was_awake = not old @is_dormant()
  claim @cycles.size == old @cycles.size + (if was_awake and @is_dormant() { 1 } else { 0 })
  claim (@whorls.size > old @whorls.size)
    == (was_awake and @is_dormant() and old @bud() >= ripe_bud)

  claim every cycle in @cycles[old @cycles.size..] {
    cycle.bud == old @bud() and cycle.was_repaid == (@sugar == full)
  }

  // Drying gently never leaves a scar.
  claim if haste(self, old self) == 0 { @scars == old @scars }
  claim paid_for_haste(self, old self)

  var spell = @spell else return
  if spell.moisture == 0 and conditions.supply == 0 { return @curl_up(spell) }

  moisture = (spell.moisture + conditions.supply - conditions.loss).clamp(0, full)
  strain = @strain_of(spell.moisture, moisture)
  spell.moisture = moisture
  if spell.bear(strain) { @scars.push(@next_scar()) }
  if moisture >= green_moisture { spell.bask(edit @sugar, conditions.light) }
  @spell = spell
}

// Sugar refills the store first, and only what's left over goes to the bud.
fn Spell.bask(edit self, edit store: Level, light: Percent) {
  made = light * 3 / 2
  repaid = min(made, full - store)
  store += repaid
  @bud = min(full, @bud + made - repaid)
  @earned += made
  @green_ticks += 1
}

// Returns true if this strain is enough, with what came before it, to scar a tip.
fn Spell.bear(edit self, strain: Int) -> Bool {
  if strain == 0 { return false }
  @strain += strain
  if @strain < strain_per_scar { return false }
  @strain -= strain_per_scar
  @bud = max(0, @bud - bud_lost_per_scar)
  true
}

// Stepping by a prime scatters the scars round the rosette.
fn Plant.next_scar(self) -> Scar {
  Scar { frond: @scars.size * 1013 % (@whorls.size * fronds_per_whorl), cycle: @cycles.size + 1 }
}

fn Plant.curl_up(edit self, spell: Spell) {
  proved require @spell == spell

  @cycles.push(Cycle { green_ticks: spell.green_ticks, was_repaid: @sugar == full, bud: spell.bud })
  if spell.bud >= ripe_bud { @whorls.push(Whorl { cycle: @cycles.size, size: spell.bud }) }
  @spell = none
}
