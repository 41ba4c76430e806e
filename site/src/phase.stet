// Where a plant is in its cycle, and what the page says about that.
import ./plant { full, green_moisture, ripe_bud }
import ./pot { Pot }
import ./weather { Ticks }

pub type Phase =
  | dormant
  | unwicked
  | waking
  | repaying
  | budding
  | ripe
  | grown
  | curling
  | straining

pub table title(phase: Phase) -> Str {
  :dormant or :unwicked => "Dormant, and in no hurry"
  :waking               => "Unfurling"
  :repaying             => "Green, and repaying its sugar"
  :budding              => "Starting new fronds"
  :ripe                 => "The new whorl is ripe"
  :grown                => "The new whorl is full grown"
  :curling              => "Curling up gently"
  :straining            => "Drying too fast"
}

pub table summary(phase: Phase) -> Str {
  :dormant or :unwicked                    => "Dormant"
  :waking                                  => "Unfurling"
  :repaying or :budding or :ripe or :grown => "Green"
  :curling                                 => "Curling"
  :straining                               => "Straining"
}

pub table advice(phase: Phase) -> Str {
  :dormant   => "It can wait like this forever. Fill the saucer when you're ready to wake it."
  :unwicked  => "There's water in the saucer, but it won't wake until a wick carries it up."
  :waking    => "Water is creeping up its fronds. Give it enough to stay green for a few days."
  :repaying  => "Daylight refills the sugar that it spent on waking. Nothing grows until then."
  :budding   => "Keep it green until the new whorl passes the mark, or the whorl won't last."
  :ripe      => "Keep it green for longer fronds, or let it dry. Each scar sets the whorl back."
  :grown     => "Now for a slow goodbye. The whorl joins the spiral once the plant is dormant."
  :curling   => "Its joints are bending slowly enough to do the tips no harm."
  :straining => "Its tips are straining. Try the cover, the clay dish or a little more water."
}

pub fn of(pot: Pot, now: Ticks) -> Phase {
  plant = pot.plant
  if plant.is_dormant() {
    return if pot.water > 0 { :unwicked } else { :dormant }
  }

  if plant.moisture() >= green_moisture {
    if plant.sugar < full { return :repaying }
    if plant.bud() < ripe_bud { return :budding }
    return if plant.bud() < full { :ripe } else { :grown }
  }

  var next = copy pot
  next.pass(now, 1)
  if plant.strain_of(plant.moisture(), next.plant.moisture()) > 0 { return :straining }
  if next.plant.moisture() > plant.moisture() { :waking } else { :curling }
}
