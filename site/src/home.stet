// The page's state: the sill, which is saved at every change, and the passing of time.
import json { Json }
import storage
import widgets/toasts
import ./news { Away }
import ./settings { Setting }
import ./sill { Sill, from_save }
import ./species { Species }
import ./weather { Ticks, ticks_per_hour }

// A shorter absence than this isn't worth a welcome back.
const shortest_absence = 2 * ticks_per_hour

// Real time always passes. While someone watches, a pace adds this many ticks on each of the
// timekeeper's beats.
pub table Pace | label: Str   | ticks: Ticks | hint: Str {
  real         | "Real time"  | 0            | "An hour takes an hour, as it does while you're away"
  lapse        | "Time-lapse" | 1            | "An hour a second, while this plant is awake"
  fast         | "Fast"       | 4            | "Four hours a second, while this plant is awake"
}

pub Pace is Json
pub Pace is Setting

// Earlier releases saved to these, which stand in until there's a newer save.
live older = storage.slot("sill", Sill(), from_text: from_save)
live older_choice = storage.slot("chosen", Species.jericho)

// A browser that's killed can lose its last minute of saves, in any area but `:unsent`.
live saved = storage.slot("sill", @older.value, from_text: from_save, area: :unsent)
live saved_choice = storage.slot("chosen", @older_choice.value, area: :unsent)
live saved_pace = storage.slot("pace", Pace.lapse, area: :unsent)

// An absence, until the news of it has been read.
var away: Away? = none

pub live sill = @saved.value
pub live chosen = @saved_choice.value
pub live pace = @saved_pace.value
pub live now = @sill.now
pub live pot = @sill.pot(@chosen)
pub live absence = @away.map(unread => news.of_absence(unread.left, unread.found))
pub live has_save = @saved.found is not none
pub live has_older_save = @older.found is not none
pub live is_unreadable = @saved.is_unreadable
pub live is_older_unreadable = @older.is_unreadable

pub fn choose(species: Species) { settings.save(@saved_choice, species) }

pub fn set_pace(next: Pace) { settings.save(@saved_pace, next) }

pub fn restore(copied: Sill) { @saved.set(copied) }

pub fn dismiss_absence() { @away = none }

// News is withdrawn if its sill is replaced, as the older one that a crash leaves soon is. The
// window that keeps time then catches up, and tells what really happened.
task keep_news_true {
  restart on @sill

  @away = @away?.follow(@sill)
}

pub fn report(before: Sill, after: Sill) {
  // Unread news is added to, unless the sill has been changed since, as by another window.
  if @away is some(unread) and unread.found == before {
    @away = Away(unread.left, after)
  } else if after.now - before.now >= shortest_absence {
    @away = Away(before, after)
  } else {
    for sentence in news.of_cycles(before, after) { toasts.show(sentence, duration: 8s) }
  }
}

// The sill before a change and after it, and what that change returned.
pub data Change<T> { before: Sill, after: Sill, answer: T }

// Every change but a restore is saved here. It's made to the newest save, which another window may
// have written since this one last heard.
pub fn change_sill<T: Owned>(change: pure fn(edit Sill) -> T) -> Change<T> {
  @saved.change(it => {
    before = copy it
    answer = change(edit it)
    about_to_save(before, it)
    Change { before, after: it, answer }
  })
}

// This gives the page's claim, in app.stet, a call that has both sills.
fn about_to_save(_before: Sill, _after: Sill) {}
