// The canvas that shows the windowsill.
import browser
import ./blend { mix }
import ./brush { Pen }
import ./home
import ./paint_plant { Camera, Portrait }
import ./paint_rig
import ./paint_room
import ./rosette
import ./scene { Glide, Pose }
import ./sky

// The canvas has this many pixels across each of the scene's units, to be sharp on any screen.
const sharpness = 1.8

pub view Stage() {
  <canvas
    id="sill"
    width={scene.width * sharpness}
    height={scene.height * sharpness}
    role="img"
    aria-label="{home.chosen.label} on a windowsill"
    on.mount={await animate(element)}
  ></canvas>
}

// A frame is painted only if something has changed, so a dormant plant costs almost nothing.
fn animate(canvas: HTMLCanvasElement) {
  pen = canvas.get_context("2d") else return
  var glide = Glide(scene.pose_of(home.pot, home.now)), painted = (glide.shown, home.pot)
  paint(pen, glide.shown)
  var last_frame = await Window.next_frame()
  loop {
    frame = await Window.next_frame()
    glide.follow(scene.pose_of(home.pot, home.now), (frame - last_frame) / 1000.0)
    last_frame = frame
    if painted.0 == glide.shown and painted.1 == home.pot { continue }
    painted = (glide.shown, home.pot)
    paint(pen, glide.shown)
  }
}

fn paint(pen: Pen, pose: Pose) {
  pen.set_transform(sharpness, 0, 0, sharpness, 0, 0)
  overhead = sky.at(pose.time)
  paint_room.paint(pen, overhead)
  paint_rig.paint_base(pen, home.pot.rig, pose)
  paint_rosette(pen, pose.moisture)
  paint_rig.paint_cover(pen, pose)
  paint_room.paint_lamplight(pen, overhead)
}

fn paint_rosette(pen: Pen, moisture: F64) {
  fronds = rosette.fronds(home.pot.plant)

  // The ball is drawn larger than life, or it would be lost in the picture.
  scale = 325.0 * rosette.spread(fronds) * mix(1.4, 1.0, blend.ramp(moisture, 0.0, 0.55))
  camera = Camera { x: scene.middle, y: scene.crown_y, scale, pitch: 0.6 }
  paint_plant.paint(pen, Portrait { species: home.chosen, fronds, moisture }, camera)
}
