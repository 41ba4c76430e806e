// The sill's date and pace, the way to leave it, and the welcome back.
import icons { Icon }
import widgets/dialog
import ./home { Pace }
import ./news { Absence }
import ./outlook { WeatherIcon }
import ./species { Species }
import ./trip { Fate }
import ./weather { ticks_per_day }
import ./words

pub view ClockBar() {
  var is_asking = false
  live today = weather.on_day(home.now / ticks_per_day)
  live is_clear_night = @today == :sunny and weather.sun_height(home.now) == 0

  fn leave(agreed: List<Fate>?) { @is_asking = not home.take_trip(agreed) }

  <div class="clock">
    <p>
      if @is_clear_night { <Icon name={icons.moon}/> } else { <WeatherIcon today={@today}/> }
      <strong id="date">{words.clock(home.now)}</strong>
      <span id="weather" class="muted">
        if @is_clear_night { "Clear" } else { {@today.label} }
      </span>
    </p>
    <div class="segmented" role="group" aria-label="Pace">
      for pace in Pace.all {
        <button
          aria-pressed={pace == home.pace}
          data-tip={pace.hint}
          on.click={home.set_pace(pace)}
        >
          {pace.label}
        </button>
      }
    </div>
    <button on.click={leave(none)}><Icon name={icons.luggage}/>"Leave for 3 months"</button>
  </div>
  if @is_asking {
    <Leaving fates={trip.fates(home.sill)} on.leave={leave(value)} on.stay={@is_asking = false}/>
  }
  if home.absence is some(absence) { <Welcome absence={absence}/> }
}

// `on.leave` is given the fates that were on show when it was pressed.
view Leaving(fates: List<Fate>, on.leave: List<Fate>, on.stay) {
  <dialog.AlertDialog
    class="leaving"
    aria-label="Leave for 3 months?"
    aria-describedby="fates"
    on.close={on.stay()}
  >
    <h2>"Leave for 3 months?"</h2>
    <dl id="fates" aria-live="polite">
      for i, fate in fates key i {
        <div><dt>{Species.all[i].label}</dt><dd>{news.of_fate(fate)}</dd></div>
      }
    </dl>
    <div class="confirm-buttons">
      <button autofocus on.click={on.stay()}>"Stay"</button>
      <button class="danger" on.click={on.leave(fates)}>"Leave"</button>
    </div>
  </dialog.AlertDialog>
}

view Welcome(absence: Absence) {
  <dialog.Dialog class="welcome" aria-label="Welcome back" on.close={home.dismiss_absence()}>
    <h2>"You were away for {absence.span}"</h2>
    <dl>
      for item in absence.items {
        <div><dt>{item.species.label}</dt><dd>{item.text}</dd></div>
      }
    </dl>
    <button class="primary" on.click={home.dismiss_absence()}>"Back to the sill"</button>
  </dialog.Dialog>
}
