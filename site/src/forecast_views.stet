// A forecast in a sentence, and as a chart of moisture under the coming weather. The outlook shows
// the plant's own, and the planner shows a draft's.
import ./axis
import ./forecast { Day, Forecast, Stretch }
import ./home
import ./plant { Level, full, green_moisture }
import ./weather { ticks_per_day }
import ./weather_icon { WeatherIcon }
import ./words

const chart_width = 400.0
const chart_height = 70.0
const fewest_days = 4

pub view Sentence(ahead: Forecast) {
  green = ahead.green_ticks()

  if green > 0 { "Green for {words.span(green)}, and dormant" } else { "Dormant" }
  " in {words.span(ahead.ticks())}, with "
  <strong>
    <span class={if ahead.whorl is none { "bad" } else { "good" }}>
      {words.new_whorl(ahead.whorl)}
    </span>
    " and "
    <span class={if ahead.scars > 0 { "bad" } else { "good" }}>
      {words.new_scars(ahead.scars)}
    </span>
    "."
  </strong>
}

pub view Chart(ahead: Forecast) {
  live span = max(fewest_days, ahead.ticks().ceil_div(ticks_per_day)) * ticks_per_day
  live course = points(ahead, Stretch { from: 0, to: ahead.ticks() }, @span)
  live days = forecast.days(home.now, @span)

  // The keyboard stops once for all the days, since each soon passes and would lose the focus.
  <div class="chart">
    <ol aria-label="The coming weather" tabindex="0" data-tip={@days.map(caption).join(" · ")}>
      for day in @days {
        <li
          style.width="{share(day.stretch.to - day.stretch.from, @span)}%"
          data-tip={caption(day)}
        >
          <WeatherIcon today={day.weather}/>
          <span class="sr-only">{day.weather.label}</span>
        </li>
      }
    </ol>
    <svg
      viewBox="0 0 {chart_width} {chart_height}"
      preserveAspectRatio="none"
      role="img"
      aria-label="Moisture from now on"
    >
      <line x2={chart_width} y1={y_of(green_moisture)} y2={y_of(green_moisture)}/>
      <polygon points="0,{y_of(0)} {@course}"/>
      <polyline class="course" points={@course}/>
      for stretch in ahead.strained key stretch.from {
        <polyline class="strained" points={points(ahead, stretch, @span)}/>
      }
    </svg>
    // Each step has a row of its own, so that two which come together can both be read.
    for i, deed in ahead.deeds key i {
      <div
        class="deed"
        aria-hidden="true"
        style.--at="{share(deed.at - home.now, @span)}%"
        style.--row="{i}"
      >
        <span class="mark">{i + 1}</span>
      </div>
    }
  </div>
  <div class="axis muted" aria-hidden="true">
    for label in axis.labels(home.now, @span) {
      <span style.left="{share(label.middle, @span)}%">{label.text}</span>
    }
  </div>
  <ul class="legend muted" aria-hidden="true">
    <li class="course">"Moisture"</li>
    <li class="green">"Green above this"</li>
    <li class="strained">"Too fast"</li>
  </ul>
}

fn caption(day: Day) -> Text { "Day {day.number + 1}: {day.weather.label}" }

fn share(ticks: Int, span: Int) -> F64 { 100.0 * F64(ticks) / F64(span) }

fn y_of(moisture: Level) -> F64 {
  3.0 + (chart_height - 6.0) * F64(full - moisture) / F64(full)
}

// The part of the line for a stretch, in a chart that's `span` ticks wide.
fn points(ahead: Forecast, stretch: Stretch, span: Int) -> Text {
  var pairs = List<Text>()
  for tick in stretch.from..=stretch.to {
    x = chart_width * F64(tick) / F64(span)
    pairs.push("{x.to_fixed(1)},{y_of(ahead.moistures[tick]).to_fixed(1)}")
  }

  pairs.join(" ")
}
