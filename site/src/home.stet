// What the browser keeps: the sill, which is saved at every change, the plant in view and the pace.
import json { Json }
import storage
import widgets/toasts
import ./settings { Setting }
import ./sill { Sill, from_save }
import ./species { Species }
import ./weather { Ticks }

// Real time always passes. While someone watches, a pace adds this many ticks on each of the
// timekeeper's beats.
pub table Pace | label: Str   | ticks: Ticks | hint: Str {
  real         | "Real time"  | 0            | "An hour takes an hour, as it does while you're away"
  lapse        | "Time-lapse" | 1            | "An hour a second, while this plant is awake"
  fast         | "Fast"       | 4            | "Four hours a second, while this plant is awake"
}

pub Pace is Json
pub Pace is Setting

// Earlier releases saved to these, which stand in until there's a newer save.
live older = storage.slot("sill", Sill(), from_text: from_save)
live older_choice = storage.slot("chosen", Species.jericho)

// A browser that's killed can lose its last minute of saves, in any area but `:unsent`.
live saved = storage.slot("sill", @older.value, from_text: from_save, area: :unsent)
live saved_choice = storage.slot("chosen", @older_choice.value, area: :unsent)
live saved_pace = storage.slot("pace", Pace.lapse, area: :unsent)

pub live sill = @saved.value
pub live chosen = @saved_choice.value
pub live pace = @saved_pace.value
pub live now = @sill.now
pub live pot = @sill.pot(@chosen)
pub live is_unreadable = @saved.is_unreadable
pub live is_older_unreadable = @older.is_unreadable

// This file's tasks start before those of any that imports it, so nothing has been saved over yet.
task tell_if_unreadable {
  if @is_unreadable or (@saved.found is none and @is_older_unreadable) {
    these = if @older.found is none { "new" } else { "from an earlier save" }
    notice = "Your saved plants couldn't be read, so these are {these}."
    remedy = "You can download the unreadable save below, or restore a copy."
    toasts.show("{notice} {remedy}", kind: :error, duration: 0s)
  }
}

pub fn choose(species: Species) { settings.save(@saved_choice, species) }

pub fn set_pace(next: Pace) { settings.save(@saved_pace, next) }

pub fn restore(copied: Sill) { @saved.set(copied) }

// The sill before a change and after it, and what that change returned.
pub data Change<T> { before: Sill, after: Sill, answer: T }

// Every change but a restore is saved here. It's made to the newest save, which another window may
// have written since this one last heard.
pub fn change_sill<T: Owned>(change: pure fn(edit Sill) -> T) -> Change<T> {
  @saved.change(it => {
    before = copy it
    answer = change(edit it)
    about_to_save(before, it)
    Change { before, after: it, answer }
  })
}

// This gives the page's claim, in app.stet, a call that has both sills.
fn about_to_save(_before: Sill, _after: Sill) {}
