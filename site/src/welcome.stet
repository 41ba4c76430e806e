// Telling what time has done: a welcome back after an absence, or a toast if someone was watching.
import widgets/dialog
import widgets/toasts
import ./home
import ./news { Absence }
import ./sill { Sill }
import ./weather { ticks_per_hour }

// A shorter absence than this isn't worth a welcome back.
const shortest_absence = 2 * ticks_per_hour

// It's kept until the news of it has been read.
var absence: Absence? = none

pub live is_open = @absence is not none

pub fn report(before: Sill, after: Sill) {
  // Unread news is added to, unless the sill has been changed since, as by another window.
  if @absence is some(unread) and unread.found == before {
    @absence = Absence(unread.left, after)
  } else if after.now - before.now >= shortest_absence {
    @absence = Absence(before, after)
  } else {
    for sentence in news.of_cycles(before, after) { toasts.show(sentence, duration: 8s) }
  }
}

// News is withdrawn if its sill is replaced, as the older one that a crash leaves soon is. The
// window that keeps time then catches up, and tells what really happened.
task keep_news_true {
  restart on home.sill

  @absence = @absence?.follow(home.sill)
}

pub view Welcome() {
  unread = @absence else return

  <dialog.Dialog class="welcome" aria-label="Welcome back" on.close={@absence = none}>
    <h2>"You were away for {unread.span()}"</h2>
    <dl>
      for item in unread.items() {
        <div><dt>{item.species.label}</dt><dd>{item.text}</dd></div>
      }
    </dl>
    <button class="primary" on.click={@absence = none}>"Back to the sill"</button>
  </dialog.Dialog>
}
