// The passing of time on the page: real time, and the time-lapse on top of it.
import ./home
import ./turns
import ./weather { Ticks }
import ./welcome

const beat = 250ms

live is_lapsing = not welcome.is_open and home.sill.may_hurry(home.chosen)

task keep_time {
  loop {
    await until turns.is_ours
    catch_up()
    await sleep(beat)
    if not turns.is_ours { continue }

    // The device may have slept too, and the welcome for that comes before any more hurrying.
    catch_up()
    if @is_lapsing and home.pace.ticks > 0 and not is_any_dialog_open() {
      pass_real_time(plus: home.pace.ticks)
    }
  }
}

// This asks the document, so no dialog has to remember to stop the time-lapse.
fn is_any_dialog_open() -> Bool { not Window.find("dialog[open]", "").is_empty() }

// Brings the sill up to the present. It isn't saved again if it's there already.
pub fn catch_up() {
  if home.sill.is_behind(Clock.now().ms()) { pass_real_time() }
}

// Lets the real time that's due pass, plus any ticks of time-lapse, and says what came of them.
fn pass_real_time(plus: Ticks = 0) {
  real_ms = Clock.now().ms()
  change = home.change_sill(it => {
    it.catch_up(real_ms)
    it.pass(plus)
  })

  welcome.report(change.before, change.after)
}
