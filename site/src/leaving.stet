// "Leave for 3 months", and the question that it asks if a plant would be the worse for it.
import widgets/dialog
import ./home
import ./news
import ./species { Species }
import ./timekeeper
import ./trip { Fate }
import ./welcome

// Returns false, without leaving, if the person has yet to agree to what that would do.
pub fn take_trip(agreed: List<Fate>?) -> Bool {
  timekeeper.catch_up()
  change = home.change_sill(it => trip.leave(edit it, agreed))
  welcome.report(change.before, change.after)
  change.after.now > change.before.now
}

// `on.leave` is given the fates that were on show when it was pressed.
pub view Leaving(fates: List<Fate>, on.leave: List<Fate>, on.stay) {
  <dialog.AlertDialog
    class="leaving"
    aria-label="Leave for 3 months?"
    aria-describedby="fates"
    on.close={on.stay()}
  >
    <h2>"Leave for 3 months?"</h2>
    <dl id="fates" aria-live="polite">
      for i, fate in fates key i {
        <div><dt>{Species.all[i].label}</dt><dd>{news.of_fate(fate)}</dd></div>
      }
    </dl>
    <div class="confirm-buttons">
      <button autofocus on.click={on.stay()}>"Stay"</button>
      <button class="danger" on.click={on.leave(fates)}>"Leave"</button>
    </div>
  </dialog.AlertDialog>
}
