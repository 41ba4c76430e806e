// What will become of the plant in view, the steps that it's waiting for, and the way to plan more.
import ./care
import ./forecast
import ./forecast_views { Chart, Sentence }
import ./home
import ./plan { Step }
import ./planner { Planner }
import ./pot { Deed }
import ./words

pub view Outlook() {
  var is_planning = false
  live ahead = forecast.of(home.pot, home.now)

  // It takes the focus if the last step is done while "Drop the plan" has it.
  <section class="outlook" tabindex="-1">
    <header>
      <h3>"If you leave it now"</h3>
      <button id="plan" on.click={@is_planning = true}>"Plan a goodbye"</button>
    </header>
    <p id="forecast">
      if home.pot.plant.is_dormant() {
        "It stays just as it is, however long you're away."
      } else {
        <Sentence ahead={@ahead}/>
      }
    </p>
    <Chart ahead={@ahead}/>
    if not home.pot.steps.is_empty() { <Waiting steps={home.pot.steps} deeds={@ahead.deeds}/> }
  </section>
  if @is_planning {
    <Planner species={home.chosen} on.close={@is_planning = false}/>
  }
}

view Waiting(steps: List<Step>, deeds: List<Deed>) {
  <div class="waiting">
    <ol aria-label="Waiting steps">
      for i, step in steps key i {
        <li>
          <span class="mark">{i + 1}</span>
          <div>
            <strong>
              if deeds.get(i) is some(deed) { {words.clock(deed.at)} } else { "Will never be done" }
            </strong>
            <small class="muted">{words.waiting_step(step, deeds.get(i))}</small>
          </div>
        </li>
      }
    </ol>
    <button
      on.click={
        care.drop_plan()
        Window.focus("plan")
      }
    >
      "Drop the plan"
    </button>
  </div>
}
