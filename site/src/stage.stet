// The canvas that shows the windowsill.
import browser
import ./blend { mix }
import ./brush { Pen }
import ./care
import ./gesture { Grip, Part }
import ./home
import ./paint_can
import ./paint_plant { Camera, Portrait }
import ./paint_rig
import ./paint_room
import ./pot { Pot }
import ./rosette
import ./scene { Glide, Pose }
import ./sky
import ./watering_can

var hovered = Part.nothing
var is_saucer_pressed = false
var grip: Grip? = none

// A browser that restarts its graphics gives the canvas back with nothing on it.
var is_blank = false

pub view Stage() {
  <canvas
    id="sill"
    width={scene.width}
    height={scene.height}
    role="img"
    aria-label="{home.chosen.label} on a windowsill"
    class="over-{@hovered.name}"
    on.pointerdown={press(event)}
    on.pointermove={move(event)}
    on.pointerup={release(event)}
    on.pointercancel={let_go()}
    on.mount={
      let_go()
      await animate(element)
    }
  ></canvas>
}

fn position(event: PointerEvent) -> (F64, F64) {
  scale = scene.width / event.width
  (event.x * scale, event.y * scale)
}

fn press(event: PointerEvent) {
  if event.button != 0 or @grip is not none { return }
  (x, y) = position(event)
  match gesture.part_at(x, y, home.pot.rig.cover) {
    :saucer => @is_saucer_pressed = true
    :cover => @grip = Grip { pointer: event.id, cover: home.pot.rig.cover, from_y: y, y }
    :nothing => {}
  }
}

fn move(event: PointerEvent) {
  (x, y) = position(event)
  @hovered = gesture.part_at(x, y, home.pot.rig.cover)
  if edit @grip is some(held) and held.pointer == event.id { held.y = y }
}

fn release(event: PointerEvent) {
  move(event)
  if @grip is some(held) {
    if held.pointer != event.id { return }

    // A step may have moved the cover meanwhile, and a mere click mustn't put it back.
    if held.resting_place() != held.cover { care.tend(:cover(held.resting_place())) }
  } else if @is_saucer_pressed and @hovered == :saucer {
    care.tend(:pour)
  }

  let_go()
}

fn let_go() {
  @grip = none
  @is_saucer_pressed = false
}

// The pot's own pose, but for a cover that's in someone's hand or is making way for the can.
fn wanted_pose() -> Pose {
  pose = scene.pose_of(home.pot, home.now)
  if @grip is some(held) { return Pose { ..pose, lift: held.lift() } }
  if not watering_can.is_in_view { return pose }
  Pose { ..pose, lift: max(pose.lift, 150.0), pouring: 1.0 }
}

// A frame is painted only if something has changed, so a dormant plant costs almost nothing.
fn animate(canvas: HTMLCanvasElement) {
  pen = canvas.get_context("2d") else return
  canvas.on_contextrestored(_ => @is_blank = true)
  var glide = Glide(wanted_pose())
  var painted: (Pose, Pot)? = none, last_frame: F64? = none
  loop {
    was_wiped = brush.fit(pen, scene.width, scene.height)
    if was_wiped or @is_blank or painted != some((glide.shown, home.pot)) {
      paint(pen, glide.shown)
      painted = (glide.shown, home.pot)
      @is_blank = false
    }

    frame = await Window.next_frame()
    glide.follow(wanted_pose(), (frame - (last_frame else frame)) / 1000.0)
    last_frame = frame
  }
}

fn paint(pen: Pen, pose: Pose) {
  overhead = sky.at(pose.time)
  paint_room.paint(pen, overhead)
  paint_rig.paint_base(pen, home.pot.rig, pose)
  paint_rosette(pen, pose.moisture)
  paint_rig.paint_cover(pen, pose)
  paint_can.paint(pen, pose.pouring)
  paint_room.paint_lamplight(pen, overhead)
}

fn paint_rosette(pen: Pen, moisture: F64) {
  fronds = rosette.fronds(home.pot.plant)

  // The ball is drawn larger than life, or it would be lost in the picture.
  scale = 335.0 * rosette.spread(fronds) * mix(1.4, 1.0, blend.ramp(moisture, 0.0, 0.55))
  camera = Camera { x: scene.middle, y: scene.crown_y, scale, pitch: 0.6 }
  paint_plant.paint(pen, Portrait { species: home.chosen, fronds, moisture }, camera)
}
