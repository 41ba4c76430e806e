// What the chosen plant is doing, and its three gauges.
import ./home
import ./phase
import ./plant { Level, full, green_moisture, ripe_bud, waking_cost }
import ./words { percent }

pub view Vitals() {
  live current = phase.of(home.pot, home.now)
  live watched = home.pot.plant
  live sugar_note = if @watched.is_dormant() {
    "Waking costs {percent(waking_cost(@watched.whorls.size))}"
  } else if @watched.sugar < full {
    "Has to refill first"
  } else {
    "Waking is repaid"
  }

  <div class="phase" class.urgent={@current == :straining} role="status">
    <h2>{phase.title(@current)}</h2>
    <p>{phase.advice(@current)}</p>
  </div>
  <dl class="gauges">
    <Gauge class="moisture" label="Moisture" level={@watched.moisture()} mark={green_moisture}>
      "Green from {percent(green_moisture)}"
    </Gauge>
    <Gauge class="sugar" label="Sugar" level={@watched.sugar}>{@sugar_note}</Gauge>
    <Gauge class="bud" label="New whorl" level={@watched.bud()} mark={ripe_bud}>
      "Ripe from {percent(ripe_bud)}"
    </Gauge>
  </dl>
}

view Gauge(label: Str, level: Level, mark: Level? = none, children: view(), ...div) {
  <div ...>
    <dt>{label}</dt>
    <dd class="figure">{percent(level)}</dd>
    <dd class="track" aria-hidden="true">
      <span style.width="{100 * level / full}%"></span>
      if mark is some(place) { <i style.left="{100 * place / full}%"></i> }
    </dd>
    <dd class="note muted">children()</dd>
  </div>
}
