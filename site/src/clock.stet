// The sill's date and pace, the way to leave it, and the welcome back.
import icons { Icon }
import widgets/dialog
import ./home { Pace }
import ./news { Absence }
import ./outlook { WeatherIcon }
import ./weather { ticks_per_day }
import ./words

pub view ClockBar() {
  live today = weather.on_day(home.now / ticks_per_day)
  live is_clear_night = @today == :sunny and weather.sun_height(home.now) == 0

  <div class="clock">
    <p>
      if @is_clear_night { <Icon name={icons.moon}/> } else { <WeatherIcon today={@today}/> }
      <strong id="date">{words.clock(home.now)}</strong>
      <span id="weather" class="muted">
        if @is_clear_night { "Clear" } else { {@today.label} }
      </span>
    </p>
    <div class="segmented" role="group" aria-label="Pace">
      for pace in Pace.all {
        <button
          aria-pressed={pace == home.pace}
          data-tip={pace.hint}
          on.click={home.set_pace(pace)}
        >
          {pace.label}
        </button>
      }
    </div>
    <button on.click={home.take_trip()}><Icon name={icons.luggage}/>"Leave for 3 months"</button>
  </div>
  if home.absence is some(absence) { <Welcome absence={absence}/> }
}

view Welcome(absence: Absence) {
  <dialog.Dialog class="welcome" aria-label="Welcome back" on.close={home.dismiss_absence()}>
    <h2>"You were away for {absence.span}"</h2>
    <dl>
      for item in absence.items {
        <div><dt>{item.species.label}</dt><dd>{item.text}</dd></div>
      }
    </dl>
    <button class="primary" on.click={home.dismiss_absence()}>"Back to the sill"</button>
  </dialog.Dialog>
}
