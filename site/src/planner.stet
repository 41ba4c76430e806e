// The dialog for planning a goodbye. Its draft is its own, so closing it leaves nothing behind.
import widgets/dialog
import ./care
import ./draft { Preview }
import ./forecast_views { Chart, Sentence }
import ./home
import ./plan { Cue, Draft, Hour, Pours, Step, most_pours, most_steps }
import ./pot { Deed, pour_ml }
import ./rig { Cover, Rig, Saucer, most_wicks }
import ./species { Species }
import ./weather { ticks_per_day }
import ./words

pub view Planner(species: Species, on.close) {
  var drafted = draft.of(home.sill, species)

  // This kind ignores a stray click outside it, which would lose the draft.
  <dialog.AlertDialog
    class="planner"
    role="dialog"
    aria-labelledby="planner-title"
    on.close={on.close()}
  >
    <h2 id="planner-title">"A goodbye for {@drafted.species.label}"</h2>
    <Editor
      drafted={edit @drafted}
      shown={draft.preview(home.sill, @drafted)}
      on.close={on.close()}
    />
  </dialog.AlertDialog>
}

// `shown` is a parameter so that "Set it" passes on the preview that was drawn.
view Editor(edit drafted: Draft, shown: Preview, on.close) {
  var refused: Draft? = none

  fn set() {
    if care.set_plan(@drafted, shown) { on.close() } else { @refused = @drafted }
  }

  fn add_step() {
    @drafted.add_step()
    Window.focus("moment-{@drafted.steps.size}")
  }

  fn remove_step(index: Int) {
    _ = @drafted.steps.remove(index)
    Window.focus("add-step")
  }

  <div class="fields">
    <fieldset id="start">
      <legend>"Start " <span class="muted">"at {words.clock(home.now)}"</span></legend>
      <RigFields owner="Start" rig={edit @drafted.rig}/>
      <PoursField owner="Start" pours={edit @drafted.pours}/>
      <p class="told">"Done at once, and {words.spills(shown.spilled)}."</p>
    </fieldset>
    for i, _ in @drafted.steps key i {
      <StepFields
        number={i + 1}
        step={edit @drafted.steps[i]}
        deed={shown.ahead.deeds.get(i)}
        on.remove={remove_step(i)}
      />
    }
    <button id="add-step" disabled={@drafted.steps.size == most_steps} on.click={add_step()}>
      "Add a step"
    </button>
  </div>
  <section class="preview" aria-label="Preview">
    <p id="preview" role="status">
      if shown.ahead.ticks() == 0 {
        "The plant stays dormant, and no steps are kept. Only a wet wick wakes it."
      } else {
        <Sentence ahead={shown.ahead}/>
      }
    </p>
    <Chart ahead={shown.ahead}/>
  </section>
  <footer>
    <p role="alert">
      if @refused == @drafted { "The preview has just changed, so nothing was set." }
    </p>
    <button on.click={on.close()}>"Cancel"</button>
    <button class="primary" on.click={set()}>"Set it"</button>
  </footer>
}

// The choices of a moment, of which only the last needs more fields.
table Kind | label: Str {
  ripe     | "The new whorl is ripe"
  empty    | "The saucer is empty"
  faded    | "It has stopped being green"
  at       | "A day and hour come"
}

table kind_of(cue: Cue) -> Kind {
  :ripe  => :ripe
  :empty => :empty
  :faded => :faded
  :at(_) => :at
}

fn first_cue(kind: Kind) -> Cue {
  match kind {
    :ripe => :ripe
    :empty => :empty
    :faded => :faded
    :at => :at(plan.next_hour(home.now))
  }
}

view StepFields(number: Int, edit step: Step, deed: Deed?, on.remove) {
  live owner = "Step {number}"

  <fieldset class="step">
    <legend>{@owner}</legend>
    <label class="moment">
      "When"
      <select
        id="moment-{number}"
        aria-label="{@owner}: When"
        value={kind_of(@step.cue)}
        on.change={@step.cue = first_cue(value)}
      >
        for kind in Kind.all { <option value={kind.name}>{kind.label}</option> }
      </select>
    </label>
    if @step.cue is :at(hour) {
      <HourFields owner={@owner} chosen={hour} on.choose={@step.cue = :at(value)}/>
    }
    <RigFields owner={@owner} rig={edit @step.rig}/>
    <PoursField owner={@owner} pours={edit @step.pours}/>
    <button aria-label="Remove step {number}" on.click={on.remove()}>"Remove"</button>
    <p class="told" role="status">
      if deed is some(due) {
        "Done at {words.clock(due.at)}, and {words.spills(due.spilled)}."
        if due.pours < @step.pours { " It {words.holds_back(due.pours, @step.pours)}." }
      } else {
        "It would never be done."
      }
    </p>
  </fieldset>
}

view HourFields(owner: Str, chosen: Hour, on.choose: Hour) {
  live hours = plan.hours_to_choose(home.now, chosen)
  live day = chosen / ticks_per_day

  <label class="day">
    "Day"
    <select
      aria-label="{owner}: Day"
      value={@day}
      on.change={if plan.moved_to_day(value, chosen, @hours) is some(hour) { on.choose(hour) }}
    >
      for number in Set.of(@hours.map(hour => hour / ticks_per_day)) {
        <option value={number}>{words.day(number * ticks_per_day)}</option>
      }
    </select>
  </label>
  <label>
    "Hour"
    <select aria-label="{owner}: Hour" value={chosen} on.change={on.choose(value)}>
      for hour in @hours.filter(other => other / ticks_per_day == @day) {
        <option value={hour}>{words.time_of_day(hour)}</option>
      }
    </select>
  </label>
}

view RigFields(owner: Str, edit rig: Rig) {
  <label>
    "Saucer"
    <select aria-label="{owner}: Saucer" value={edit @rig.saucer}>
      for saucer in Saucer.all { <option value={saucer.name}>{saucer.label}</option> }
    </select>
  </label>
  <label>
    "Wicks"
    <select aria-label="{owner}: Wicks" value={edit @rig.wicks}>
      for wicks in 0..=most_wicks { <option value={wicks}>{words.wick_count(wicks)}</option> }
    </select>
  </label>
  <label>
    "Cover"
    <select aria-label="{owner}: Cover" value={edit @rig.cover}>
      for cover in Cover.all { <option value={cover.name}>{cover.label}</option> }
    </select>
  </label>
}

view PoursField(owner: Str, edit pours: Pours) {
  <label>
    "Pours"
    <select aria-label="{owner}: Pours" value={edit @pours}>
      for count in 0..=most_pours {
        <option value={count}>
          if count == 0 { "None" } else { "{count} × {pour_ml} ml" }
        </option>
      }
    </select>
  </label>
}
