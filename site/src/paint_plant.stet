// Paints a rosette as seen from any height, a joint at a time from the back to the front.
import browser
import ./blend { Rgb, mix, ramp, rgb, scatter }
import ./brush { Pen }
import ./rosette { Frond, Joint, Point, Sprig }
import ./species { Species }

// The crown is drawn at `x` and `y`. `pitch` is how far down the viewer looks, in radians.
pub data Camera { x: F64, y: F64, scale: F64, pitch: F64 }

pub data Portrait { species: Species, fronds: List<Frond>, moisture: F64 }

const dry_color = rgb(0xa9814f)
const wet_color = rgb(0x5d5226)
const new_color = rgb(0xc4e86b)
const scar_color = rgb(0xa8512a)

// One side of a sprig, which points along x and is 1 long.
const lobed_edge: List<(F64, F64)> = [
  (0.1, 0.04), (0.3, 0.19), (0.37, 0.17), (0.29, 0.05), (0.52, 0.22), (0.59, 0.19), (0.5, 0.05),
  (0.72, 0.17), (0.78, 0.14), (0.7, 0.04), (0.9, 0.09), (0.88, 0.03), (1.0, 0.015),
]

// Most of an old plant's sprigs are buried under others, and get a shape that's quicker to fill.
const plain_edge: List<(F64, F64)> = [(0.5, 0.18), (1.0, 0.0)]
const most_detailed_fronds = 96

table green_of(species: Species) -> Int {
  :jericho    => 0x62a83f
  :iwahiba    => 0x3fa27a
  :sanjeevani => 0x93b032
}

// A camera's axes, worked out once for a whole picture.
data Lens { camera: Camera, sin: F64, cos: F64 }

fn Lens.offset(self, point: Point) -> (F64, F64) {
  (point.x * @camera.scale, (point.z * @sin - point.y * @cos) * @camera.scale)
}

fn Lens.position(self, point: Point) -> (F64, F64) {
  (x, y) = @offset(point)
  (@camera.x + x, @camera.y + y)
}

fn Lens.nearness(self, point: Point) -> F64 { point.z * @cos + point.y * @sin }

pub fn paint(pen: Pen, portrait: Portrait, camera: Camera) {
  lens = Lens { camera, sin: camera.pitch.sin(), cos: camera.pitch.cos() }
  var joints = portrait.fronds.flat_map(frond => frond.joints(portrait.moisture))
  joints.sort_by(joint => (lens.nearness(joint.to) * 1e6).to_int_clamped())

  // The more fronds there are, the narrower they're drawn, so that each can still be told apart.
  breadth = (16.0 / F64(portrait.fronds.size)).pow(0.28)
  is_crowded = portrait.fronds.size > most_detailed_fronds
  (plain, lobed) = (mirrored(plain_edge), mirrored(lobed_edge))
  pen.line_cap = :round
  for joint in joints {
    color = color_of(joint, portrait)
    sprigs = joint.sprigs(breadth)
    is_buried = is_crowded and joint.place < 0.65
    outline = if is_buried { plain } else { lobed }

    // A dark copy just below each sprig sets it off from those behind.
    for (drop, tone) in [(1.8, 0.42), (0.0, 1.0)] {
      pen.fill_style = (color * tone).css()
      for sprig in sprigs { stamp(pen, lens, outline, sprig, drop) }
    }

    if not is_buried { paint_stem(pen, lens, joint, color) }
  }
}

fn color_of(joint: Joint, portrait: Portrait) -> Rgb {
  green = rgb(green_of(portrait.species))

  // Younger fronds are paler, which brings out the spiral.
  freshness = if joint.frond.is_new { 0.85 } else { 0.5 * joint.frond.youth }
  leaf = (green * 0.88).toward(new_color, freshness)

  // A joint darkens as the water arrives, and turns green a little later.
  greenness = ramp(joint.wetness, 0.3, 1.0) * mix(0.45, 1.0, ramp(portrait.moisture, 0.25, 0.65))
  living = dry_color.toward(wet_color, ramp(joint.wetness, 0.0, 0.4)).toward(leaf, greenness)
  color = if joint.is_scarred { scar_color } else { living }
  shade = if joint.frond.is_new { 0.7 } else { 0.42 }
  color * (mix(shade, 1.08, joint.place) * mix(0.85, 1.1, scatter(joint.frond.number, 3)))
}

fn paint_stem(pen: Pen, lens: Lens, joint: Joint, color: Rgb) {
  (from_x, from_y) = lens.position(joint.from)
  (to_x, to_y) = lens.position(joint.to)
  pen.stroke_style = color.toward(rgb(0xd9c48a), 0.22).css()
  pen.line_width = mix(0.017, 0.005, joint.place) * lens.camera.scale * joint.frond.length()
  pen.begin_path()
  pen.move_to(from_x, from_y)
  pen.line_to(to_x, to_y)
  pen.stroke()
}

fn stamp(pen: Pen, lens: Lens, outline: Path2D, sprig: Sprig, drop: F64) {
  (axis_x, axis_y) = lens.offset(sprig.axis)
  (across_x, across_y) = lens.offset(sprig.across)
  (x, y) = lens.position(sprig.root)
  pen.save()
  pen.transform(axis_x, axis_y, across_x, across_y, x, y + drop)
  pen.fill(outline)
  pen.restore()
}

fn mirrored(edge: [(F64, F64)]) -> Path2D {
  outline = Path2D()
  outline.move_to(0, 0)
  for (x, y) in edge { outline.line_to(x, y) }
  for (x, y) in reverse edge { outline.line_to(x, -y) }
  outline
}
