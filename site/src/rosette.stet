// A plant's shape in three dimensions. The crown is at the origin, y is up, z is toward the viewer,
// and the longest frond is about 1 long.
import math { pi }
import ./blend { mix, ramp, scatter }
import ./plant { Plant, fronds_per_whorl, full }

pub const joints_per_frond = 11

const golden_angle = pi * (3.0 - 5.0.sqrt())

pub data Point { x: F64 = 0.0, y: F64 = 0.0, z: F64 = 0.0 }
pub Point is vector

// `youth` runs from 0 at the rim of the spiral to 1 at its heart, and `vigor` is how well the frond
// grew, from 0 to 1.
pub data Frond { number: Int, youth: F64, vigor: F64, scars: Int = 0, is_new: Bool }

// A joint, and the piece of frond that it carries. `along`, `side` and `face` are its own axes, and
// `place` runs from 0 at the crown to 1 at the tip.
pub data Joint {
  frond: Frond,
  place: F64,
  from: Point,
  to: Point,
  along: Point,
  side: Point,
  face: Point,
  wetness: F64,
  is_scarred: Bool,
}

// The fronds that a plant has now, with its bud as the new ones.
pub fn fronds(plant: Plant) -> List<Frond> {
  claim result.size == (plant.whorls.size + Int(plant.bud() > 0)) * fronds_per_whorl
  claim every number, frond in result {
    frond.number == number and frond.scars == plant.scars.count(scar => scar.frond == number)
  }

  var sizes = plant.whorls.map(whorl => Int(whorl.size))
  if plant.bud() > 0 { sizes.push(plant.bud()) }
  spiral(sizes, plant.scars.map(scar => scar.frond), plant.bud() > 0)
}

// The fronds that it had at the end of a cycle, with that cycle's whorl as the new ones.
pub fn fronds_after(plant: Plant, cycle: Int) -> List<Frond> {
  claim result.size == plant.whorls_after(cycle).size * fronds_per_whorl
  claim every number, frond in result {
    frond.number == number
      and frond.scars == plant.scars_after(cycle).count(scar => scar.frond == number)
  }

  whorls = plant.whorls_after(cycle)
  scarred = plant.scars_after(cycle).map(scar => scar.frond)
  has_new = cycle > 0 and whorls.any(whorl => whorl.cycle == cycle)
  spiral(whorls.map(whorl => Int(whorl.size)), scarred, has_new)
}

fn spiral(whorl_sizes: [Int], scarred: [Int], is_last_new: Bool) -> List<Frond> {
  claim result.size == whorl_sizes.size * fronds_per_whorl
  claim every number, frond in result {
    frond.number == number and frond.scars == scarred.count(other => other == number)
  }

  // Each frond takes room in proportion to its size, so a bud pushes the others out gradually.
  room = F64(whorl_sizes.sum() * fronds_per_whorl)
  var all = List<Frond>(), taken = 0
  for index, size in whorl_sizes {
    is_new = is_last_new and index == whorl_sizes.size - 1
    vigor = F64(size) / F64(full)
    for _ in 0..fronds_per_whorl {
      all.push(Frond { number: all.size, youth: F64(taken) / room, vigor, is_new })
      taken += size
    }
  }

  for number in scarred { all[number].scars += 1 }
  all
}

// How much of the room under the glass a plant fills. It always grows, and never reaches 1.
pub fn spread(all: [Frond]) -> F64 {
  whorls = all.sum(frond => frond.vigor) / F64(fronds_per_whorl)
  1.0 - 1.5 / (whorls + 4.0)
}

// A bud grows quickly at first, and then more and more slowly.
pub fn Frond.length(self) -> F64 {
  (1.0 - 0.66 * @youth.pow(1.25)) * (@vigor * (2.0 - @vigor)).sqrt()
    * mix(0.93, 1.0, scatter(@number, 1))
}

// Water creeps from the crown to the tip, and reaches the outer fronds first.
fn Frond.wetness(self, place: F64, moisture: F64) -> F64 {
  arrival = 0.44 * place + 0.1 * @youth + 0.05 * scatter(@number, 2)
  ramp(moisture, arrival, arrival + mix(0.4, 0.16, place))
}

// Each joint unbends by its own wetness. `moisture` is the whole plant's, from 0 to 1.
pub fn Frond.joints(self, moisture: F64) -> List<Joint> {
  bearing = F64(@number) * golden_angle
  outward = Point { x: bearing.cos(), z: bearing.sin() }
  side = Point { x: -bearing.sin(), z: bearing.cos() }
  up = Point { y: 1.0 }

  var joints = List<Joint>(), from = Point {}
  var slope = mix(0.15 * @youth - 0.12, 0.3 + 0.95 * @youth * @youth, @wetness(0.0, moisture))
  for index in 0..joints_per_frond {
    place = F64(index) / F64(joints_per_frond - 1)
    wetness = @wetness(place, moisture)
    is_scarred = joints_per_frond - index <= @scarred_joints()

    // A scarred tip never quite straightens again.
    open_bend = if is_scarred { 0.16 } else { -0.045 }
    curled_bend = (0.25 + 0.1 * place * place) * (1.0 - 0.25 * @youth)
    slope += mix(curled_bend, open_bend, wetness)

    along = outward * slope.cos() + up * slope.sin()
    face = up * slope.cos() - outward * slope.sin()
    to = from + along * (@length() / F64(joints_per_frond))
    joints.push(Joint { frond: self, place, from, to, along, side, face, wetness, is_scarred })
    from = to
  }

  joints
}

// The first scar takes the two joints at the tip, and each later one reaches a joint further in.
fn Frond.scarred_joints(self) -> Int {
  if @scars == 0 { 0 } else { min(@scars + 1, 5) }
}

// A flat spray of scales. `axis` reaches from its root to its tip, and `across` is just as long.
pub data Sprig { root: Point, axis: Point, across: Point }

// Each joint has a sprig on either side, and the last has a third that points ahead.
pub fn Joint.sprigs(self, breadth: F64) -> List<Sprig> {
  taper = mix(0.3, 1.0, ramp(@place, 0.0, 0.55)) * mix(1.0, 0.55, ramp(@place, 0.6, 1.0))
  shrivel = if @is_scarred { 0.8 } else { 1.0 }
  length = 0.31 * breadth * taper * shrivel * @frond.length()
  hands: List<F64> = if @place < 1.0 { [-1.0, 1.0] } else { [-1.0, 1.0, 0.0] }
  hands.map(hand => @sprig(hand, length))
}

// Dry sprigs fold forward and cup inward, like fingers.
fn Joint.sprig(self, hand: F64, length: F64) -> Sprig {
  splay = mix(0.62, 0.78, @wetness) * hand
  cup = mix(0.3, 0.1, @wetness)
  Sprig {
    root: @from + (@to - @from) * (0.35 + 0.25 * hand),
    axis: (@along * splay.cos() + @side * splay.sin() + @face * cup) * length,
    across: (@side * splay.cos() - @along * splay.sin() + @face * (0.3 * hand)) * length,
  }
}
