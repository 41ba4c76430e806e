// A plant's past: its spiral from above after any cycle, and the journal of those cycles.
import browser
import math { pi }
import extra/data_table
import ./journal
import ./paint_plant { Camera, Portrait }
import ./plant { Plant, fronds_per_whorl }
import ./rosette

const picture_size = 520.0

pub view History(plant: Plant) {
  <section class="history">
    <Spiral key={(plant.species, plant.cycles.size)} plant={plant}/>
    <div>
      <h2>"{plant.species.label} " <i class="muted">{plant.species.latin}</i></h2>
      <p>{plant.species.character()}</p>
      <Journal key={plant.species} entries={journal.entries(plant)}/>
    </div>
  </section>
}

view Spiral(plant: Plant) {
  var cycle: Int = plant.cycles.size
  live fronds = rosette.fronds_after(plant, @cycle)
  live portrait = Portrait { species: plant.species, fronds: @fronds, moisture: 1.0 }
  live when = if @cycle == 0 { "As it came to you" } else { "After cycle {@cycle}" }
  live scars = @fronds.sum(frond => frond.scars).with_noun("scar", "scars")

  task repaint {
    restart on @portrait

    await next_draw()
    paint(document.element("canvas#spiral"), @portrait)
  }

  <figure class="spiral">
    <canvas
      id="spiral"
      width={picture_size * 2.0}
      height={picture_size * 2.0}
      role="img"
      aria-label="The open rosette from above"
      on.mount={element.on_contextrestored(_ => repaint.restart())}
    ></canvas>
    <figcaption>"{@when}: {@fronds.size / fronds_per_whorl} whorls, {@scars}"</figcaption>
    if not plant.cycles.is_empty() {
      <input
        type="range"
        aria-label="Cycle to show"
        min="0"
        max={plant.cycles.size}
        value={edit @cycle}
      />
    }
  </figure>
}

// It's seldom painted, so it can afford twice the pixels whatever the screen.
fn paint(canvas: HTMLCanvasElement, portrait: Portrait) {
  pen = canvas.get_context("2d") else return
  pen.set_transform(2, 0, 0, 2, 0, 0)
  pen.clear_rect(0, 0, picture_size, picture_size)
  middle = picture_size / 2.0
  scale = 0.96 * middle * rosette.spread(portrait.fronds)
  paint_plant.paint(pen, portrait, Camera { x: middle, y: middle, scale, pitch: pi / 2.0 })
}

view Journal(entries: List<journal.Entry>) {
  live columns = [
    data_table.column("cycle", "Cycle", width: 80),
    data_table.column("green", "Green for", sortable: false),
    data_table.column("whorl", "New whorl", sortable: false),
    data_table.column("scars", "Scars", numeric: true),
  ]
  live rows = data_table.table(entries, entry => "{entry.cycle}", @columns, is_paged: false)

  if entries.is_empty() {
    <p class="blank muted">
      "No cycles yet. Wake it, keep it green and let it dry, and its story will start here."
    </p>
  } else {
    <data_table.Table
      table={@rows}
      label="Completed cycles"
      cards={false}
      style.max-height="21rem"
    />
  }
}
