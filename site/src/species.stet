// The three spikemosses on the sill. The names are real, and the numbers are made up for the game.
import json { Json }

// `thirst` scales how fast it loses water, in percent. `tolerance` is the most moisture that a
// young one can lose in a tick, while it curls, without any strain.
pub table Species | label: Str        | latin: Str                 | thirst: u8 | tolerance: u8 {
  jericho         | "Rose of Jericho" | "Selaginella lepidophylla" | 100        | 68
  iwahiba         | "Iwahiba"         | "Selaginella tamariscina"  | 85         | 52
  sanjeevani      | "Sanjeevani"      | "Selaginella bryopteris"   | 125        | 80
}

pub Species is Json

pub fn Species.character(self) -> Str {
  match self {
    :jericho =>
      "From the Chihuahuan Desert. It's the most forgiving of the three, and the one to learn on."
    :iwahiba =>
      "From the cliffs of Japan. It sips its water slowly, but its tips are the most tender."
    :sanjeevani =>
      "From the hills of India. It has tough tips, and it empties a saucer the soonest."
  }
}
