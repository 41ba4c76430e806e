// The canvas that shows the windowsill.
import browser
import ./blend { mix }
import ./brush { Pen }
import ./home
import ./paint_plant { Camera, Portrait }
import ./paint_rig
import ./paint_room
import ./pot { Pot }
import ./rosette
import ./scene { Glide, Pose }
import ./sky

pub view Stage() {
  <canvas
    id="sill"
    width={scene.width}
    height={scene.height}
    role="img"
    aria-label="{home.chosen.label} on a windowsill"
    on.mount={await animate(element)}
  ></canvas>
}

// A frame is painted only if something has changed, so a dormant plant costs almost nothing.
fn animate(canvas: HTMLCanvasElement) {
  pen = canvas.get_context("2d") else return
  var glide = Glide(scene.pose_of(home.pot, home.now))
  var painted: (Pose, Pot)? = none, last_frame: F64? = none
  loop {
    was_wiped = brush.fit(pen, scene.width, scene.height)
    if was_wiped or painted != some((glide.shown, home.pot)) {
      paint(pen, glide.shown)
      painted = (glide.shown, home.pot)
    }

    frame = await Window.next_frame()
    glide.follow(scene.pose_of(home.pot, home.now), (frame - (last_frame else frame)) / 1000.0)
    last_frame = frame
  }
}

fn paint(pen: Pen, pose: Pose) {
  overhead = sky.at(pose.time)
  paint_room.paint(pen, overhead)
  paint_rig.paint_base(pen, home.pot.rig, pose)
  paint_rosette(pen, pose.moisture)
  paint_rig.paint_cover(pen, pose)
  paint_room.paint_lamplight(pen, overhead)
}

fn paint_rosette(pen: Pen, moisture: F64) {
  fronds = rosette.fronds(home.pot.plant)

  // The ball is drawn larger than life, or it would be lost in the picture.
  scale = 325.0 * rosette.spread(fronds) * mix(1.4, 1.0, blend.ramp(moisture, 0.0, 0.55))
  camera = Camera { x: scene.middle, y: scene.crown_y, scale, pitch: 0.6 }
  paint_plant.paint(pen, Portrait { species: home.chosen, fronds, moisture }, camera)
}
