// Which of a chart's days there's room to name.
import ./forecast
import ./weather { Ticks, ticks_per_day }
import ./words

// The most of the chart's width that a letter takes, in percent. style.css sizes them to fit this.
const letter_width = 2

// `middle` is the middle of the day, in ticks from the chart's start.
pub data Label { key day: Int, text: Text, middle: Int }

// A long chart names every second day, or third, and so on. They're chosen by their numbers, so the
// same ones stay named as time passes.
pub fn labels(now: Ticks, span: Ticks) -> List<Label> {
  longest = words.day(now + span - 1)
  room = (span * letter_width * (longest.size + 1)).ceil_div(100)
  stride = room.ceil_div(ticks_per_day)
  var found = List<Label>()
  for day in forecast.days(now, span) {
    middle = (day.stretch.from + day.stretch.to) / 2
    if (day.number + 1) % stride == 0 and room / 2 <= middle <= span - room / 2 {
      found.push(Label { day: day.number, text: words.day(now + day.stretch.from), middle })
    }
  }

  found
}
