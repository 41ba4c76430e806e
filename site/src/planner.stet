// The dialog for planning a goodbye. Its draft is its own, so closing it leaves nothing behind.
import widgets/dialog
import ./draft { Preview }
import ./home
import ./outlook { Chart, Sentence }
import ./plan { Draft, most_pours }
import ./pot { pour_ml }
import ./rig { Cover, Rig, Saucer, most_wicks }
import ./species { Species }
import ./words

pub view Planner(species: Species, on.close) {
  var drafted = draft.of(home.sill, species)

  // This kind ignores a stray click outside it, which would lose the draft.
  <dialog.AlertDialog class="planner" aria-labelledby="planner-title" on.close={on.close()}>
    <h2 id="planner-title">"A goodbye for {@drafted.species.label}"</h2>
    <Editor
      drafted={edit @drafted}
      shown={draft.preview(home.sill, @drafted)}
      on.close={on.close()}
    />
  </dialog.AlertDialog>
}

// `shown` is a parameter so that "Set it" passes on the preview that was drawn.
view Editor(edit drafted: Draft, shown: Preview, on.close) {
  var refused: Draft? = none

  fn set() {
    if home.set_plan(@drafted, shown) { on.close() } else { @refused = @drafted }
  }

  <div class="fields">
    <fieldset id="start">
      <legend>"To start"</legend>
      <RigFields owner="Start" rig={edit @drafted.rig}/>
      <label>
        "Pours"
        <select aria-label="Start: Pours" value={edit @drafted.pours}>
          for pours in 0..=most_pours {
            <option value={pours}>
              if pours == 0 { "None" } else { "{pours} × {pour_ml} ml" }
            </option>
          }
        </select>
      </label>
      <p class="told">"Done at once, and {words.spills(shown.spilled)}."</p>
    </fieldset>
  </div>
  <section class="preview" aria-label="Preview">
    <p id="preview" role="status">
      if shown.ahead.ticks() == 0 {
        "The plant stays dormant, and no steps are kept. Only a wet wick wakes it."
      } else {
        <Sentence ahead={shown.ahead}/>
      }
    </p>
    <Chart ahead={shown.ahead}/>
  </section>
  <footer>
    <p role="alert">
      if @refused == @drafted { "The preview has just changed, so nothing was set." }
    </p>
    <button on.click={on.close()}>"Cancel"</button>
    <button class="primary" on.click={set()}>"Set it"</button>
  </footer>
}

view RigFields(owner: Str, edit rig: Rig) {
  <label>
    "Saucer"
    <select aria-label="{owner}: Saucer" value={edit @rig.saucer}>
      for saucer in Saucer.all { <option value={saucer.name}>{saucer.label}</option> }
    </select>
  </label>
  <label>
    "Wicks"
    <select aria-label="{owner}: Wicks" value={edit @rig.wicks}>
      for wicks in 0..=most_wicks { <option value={wicks}>{words.wick_count(wicks)}</option> }
    </select>
  </label>
  <label>
    "Cover"
    <select aria-label="{owner}: Cover" value={edit @rig.cover}>
      for cover in Cover.all { <option value={cover.name}>{cover.label}</option> }
    </select>
  </label>
}
