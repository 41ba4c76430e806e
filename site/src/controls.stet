// The controls for watering a plant and arranging its rig.
import icons { Icon }
import ./care
import ./home
import ./pot { pour_ml }
import ./rig { Cover, Saucer, Wicks, drops_per_ml, most_wicks }
import ./words

table saucer_hint(saucer: Saucer) -> Str {
  :tin  => "Holds the most, and runs dry all at once."
  :bowl => "Holds plenty, and softens the drying a little."
  :clay => "Holds the least, and dries the most gently."
}

table wicks_hint(wicks: Wicks) -> Str {
  0    => "No water reaches the plant."
  1    => "A trickle, which may not keep up on a dry day."
  2    => "A steady drink, which suits most days."
  else => "The quickest waking, and the sharpest ending."
}

table cover_hint(cover: Cover) -> Str {
  :off    => "The most sugar, and the fastest drying."
  :raised => "Some shelter, for a little less sugar."
  :ajar   => "About half the sugar, and the gentlest in strong sun."
  :shut   => "Keeps out the wind, but is stale, and hot in the sun."
}

pub view Controls() {
  live arranged = home.pot.rig

  <div class="watering">
    <button class="primary" aria-disabled={home.pot.is_full()} on.click={care.tend(:pour)}>
      <Icon name={icons.droplet}/>"Pour {pour_ml} ml"
    </button>
    <button disabled={home.pot.water == 0} on.click={care.tend(:tip_out)}>"Tip out"</button>
    <span id="water">"{home.pot.water.ceil_div(drops_per_ml)} of {@arranged.saucer.ml} ml"</span>
  </div>
  <Choices title="Saucer" hint={saucer_hint(@arranged.saucer)}>
    for saucer in Saucer.all {
      <button aria-pressed={saucer == @arranged.saucer} on.click={care.tend(:saucer(saucer))}>
        {saucer.label}
      </button>
    }
  </Choices>
  <Choices title="Wicks" hint={wicks_hint(@arranged.wicks)}>
    for wicks in 0..=most_wicks {
      <button aria-pressed={wicks == @arranged.wicks} on.click={care.tend(:wicks(wicks))}>
        {words.wick_count(wicks)}
      </button>
    }
  </Choices>
  <Choices title="Cover" hint={cover_hint(@arranged.cover)}>
    for cover in Cover.all {
      <button aria-pressed={cover == @arranged.cover} on.click={care.tend(:cover(cover))}>
        {cover.label}
      </button>
    }
  </Choices>
}

view Choices(title: Str, hint: Str, children: view()) {
  <div class="choices" role="group" aria-label={title}>
    <span>{title}</span>
    <div class="segmented">children()</div>
    <small class="muted">{hint}</small>
  </div>
}
