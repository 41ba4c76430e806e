// The welcome back, which tells what happened during an absence.
import widgets/dialog
import ./home

pub view Welcome() {
  absence = home.absence else return

  <dialog.Dialog class="welcome" aria-label="Welcome back" on.close={home.dismiss_absence()}>
    <h2>"You were away for {absence.span}"</h2>
    <dl>
      for item in absence.items {
        <div><dt>{item.species.label}</dt><dd>{item.text}</dd></div>
      }
    </dl>
    <button class="primary" on.click={home.dismiss_absence()}>"Back to the sill"</button>
  </dialog.Dialog>
}
