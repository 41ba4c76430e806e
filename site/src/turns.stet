// Which window runs the time-lapse. If two did, it would go twice as fast, and each would sometimes
// save over care that was given in the other. So it's the turn of the one that was last used.
import page
import storage
import ./settings

var this_window = page.uuid()

// It's empty when nobody has the turn.
live holder = storage.slot("turn", Text(), shows_notice: false)

pub live is_ours = @holder.value == @this_window

// A window is hidden as it closes, so it gives up its turn then too.
task follow_the_person {
  loop {
    hold(Window.is_visible())
    await Window.wait_for(["visibilitychange", "focus", "pointerdown", "keydown"])
  }
}

task take_when_free {
  run while @holder.value.is_empty()

  hold(Window.is_visible())
}

// Takes the turn, or gives it up.
fn hold(is_wanted: Bool) {
  if is_wanted == @is_ours { return }
  settings.save(@holder, if is_wanted { @this_window } else { "" })
}
