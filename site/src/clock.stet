// The bar under the picture: the sill's date and weather, its pace, and the way to leave it.
import icons { Icon }
import ./home { Pace }
import ./leaving { Leaving }
import ./trip { Fate }
import ./weather { ticks_per_day }
import ./weather_icon { WeatherIcon }
import ./words

pub view ClockBar() {
  var is_asking = false
  live today = weather.on_day(home.now / ticks_per_day)
  live is_clear_night = @today == :sunny and weather.sun_height(home.now) == 0

  fn leave(agreed: List<Fate>?) { @is_asking = not leaving.take_trip(agreed) }

  <div class="clock">
    <p>
      if @is_clear_night { <Icon name={icons.moon}/> } else { <WeatherIcon today={@today}/> }
      <strong id="date">{words.clock(home.now)}</strong>
      <span id="weather" class="muted">
        if @is_clear_night { "Clear" } else { {@today.label} }
      </span>
    </p>
    <div class="segmented" role="group" aria-label="Pace">
      for pace in Pace.all {
        <button
          aria-pressed={pace == home.pace}
          data-tip={pace.hint}
          on.click={home.set_pace(pace)}
        >
          {pace.label}
        </button>
      }
    </div>
    <button on.click={leave(none)}><Icon name={icons.luggage}/>"Leave for 3 months"</button>
  </div>
  if @is_asking {
    <Leaving fates={trip.fates(home.sill)} on.leave={leave(value)} on.stay={@is_asking = false}/>
  }
}
