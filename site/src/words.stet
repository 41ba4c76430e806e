// Turns the sill's numbers into words.
import ./plan { Cue, Pours, Step }
import ./plant { Level, full }
import ./pot { Deed, pour_ml }
import ./rig { Rig, Wicks, drops_per_ml }
import ./weather { Ticks, ticks_per_day, ticks_per_hour }

// This rounds down, so that nothing reads as ripe or full before it is.
pub fn percent(level: Level) -> Text { "{level * 100 / full}%" }

pub fn clock(now: Ticks) -> Text { "{day(now)}, {time_of_day(now)}" }

pub fn day(now: Ticks) -> Text { "Day {(now / ticks_per_day + 1).with_commas()}" }

pub fn time_of_day(now: Ticks) -> Text {
  hour = now % ticks_per_day / ticks_per_hour
  minute = now % ticks_per_hour * 60 / ticks_per_hour
  "{hour.zero_pad(2)}:{minute.zero_pad(2)}"
}

// A length of time, to the nearest of whichever unit suits it.
pub fn span(ticks: Ticks) -> Text {
  hours = nearest(ticks, ticks_per_hour)
  days = nearest(ticks, ticks_per_day)
  if ticks < ticks_per_hour { return "under an hour" }
  if hours < 48 { return hours.with_noun("hour", "hours") }
  if days < 60 { return "{days} days" }
  if days < 730 { "{nearest(days, 30)} months" } else { "{nearest(days, 365)} years" }
}

fn nearest(amount: Int, unit: Int) -> Int { (amount + unit / 2) / unit }

pub fn outcome(whorl: Level?, scars: Int) -> Text { "{new_whorl(whorl)} and {new_scars(scars)}" }

pub fn new_whorl(whorl: Level?) -> Text {
  if whorl is some(size) { "a new whorl at {percent(size)}" } else { "no new whorl" }
}

pub fn new_scars(count: Int) -> Text {
  if count == 0 { "no new scars" } else { count.with_noun("new scar", "new scars") }
}

pub fn wick_count(wicks: Wicks) -> Str { ["None", "One", "Two", "Three"][wicks] }

// This rounds up, so that no spill reads as nothing.
pub fn spills(drops: Int) -> Text {
  if drops == 0 { "spills nothing" } else { "spills {drops.ceil_div(drops_per_ml)} ml" }
}

pub fn holds_back(made: Pours, chosen: Pours) -> Text {
  amount = if made == 0 { "none" } else { "only {made * pour_ml} ml" }
  "pours {amount} of its {chosen * pour_ml} ml, so that the plant is dormant within 30 days"
}

// What the waiting list says under a step's time. `deed` is none if it will never be done.
pub fn waiting_step(step: Step, deed: Deed?) -> Text {
  var line = arrangement(step.rig)
  if deed is some(due) and due.pours < step.pours {
    line.add(". It {holds_back(due.pours, step.pours)}.")
  } else if step.pours > 0 {
    line.add(", then pours {step.pours * pour_ml} ml")
  }

  if step.cue is :at(hour) and deed?.at == hour { line } else { "{cue(step.cue)}: {line}" }
}

fn cue(awaited: Cue) -> Text {
  match awaited {
    :ripe => "When the new whorl is ripe"
    :empty => "When the saucer is empty"
    :faded => "When it has stopped being green"
    :at(hour) => "At {clock(hour)}"
  }
}

fn arrangement(arranged: Rig) -> Text {
  wicks = ["no wicks", "one wick", "two wicks", "three wicks"][arranged.wicks]
  "{arranged.saucer.label}, {wicks}, cover {arranged.cover.label}".lower_ascii()
}
