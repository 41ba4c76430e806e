// The Plant That Waits: resurrection plants to wake, and to let dry gently.
import widgets/dialog
import widgets/tabs
import widgets/toasts
import widgets/tooltips
import ./backup { Backup, Lasting, ThisBrowser }
import ./clock { ClockBar }
import ./controls { Controls }
import ./dialogs
import ./draft
import ./guide { Guide }
import ./history { History }
import ./home
import ./outlook { Outlook }
import ./phase
import ./settings
import ./sill { Sill, keeps_past }
import ./species { Species }
import ./stage { Stage }
import ./timekeeper
import ./trip
import ./vitals { Vitals }
import ./weather { ticks_per_hour }
import ./welcome { Welcome }

with Lasting = ThisBrowser {}

// No handler or task can save a sill in which a plant has lost any of its past. The one exception
// is to restore a copy, and the person has to agree to that.
claim before home.about_to_save(earlier, later) { keeps_past(later, earlier) }

claim never uses Storage.set except [
  home.change_sill,
  home.restore,
  settings.save,
  backup.request_persistence,
]

claim before home.restore(_) { dialog.confirm returned true }

// Time catches up first, or an absence would use up the water that's poured on coming back.
claim before Sill.tend(_, _, _) { timekeeper.catch_up returned _ }
claim before Sill.drop_plan(_, _) { timekeeper.catch_up returned _ }
claim before draft.set(_, _, _) { timekeeper.catch_up returned _ }

// No draft is set without its preview being checked.
claim never uses Sill.begin except [draft.set]

// Nothing runs ahead of real time by more than an hour at a stroke, so harm can be seen coming. The
// one exception is a trip, which has its own rules.
claim never uses Sill.pass except [timekeeper.pass_real_time, trip.fates, trip.leave]
claim before timekeeper.pass_real_time(ticks) { ticks <= ticks_per_hour }

// Nor does that hour pass without a look for open dialogs, of any kind, that has found none.
claim before timekeeper.pass_real_time(ticks) {
  ticks == 0
    or any Window.find(selector, _) returned dialogs {
      selector == "dialog[open]" and dialogs.is_empty()
    }
}

view Page() {
  <main on.mount={dialogs.guard()}>
    <header class="masthead">
      <hgroup>
        <h1>"The Plant That Waits"</h1>
        <p>"A houseplant for people who disappear for months."</p>
      </hgroup>
      <PlantTabs/>
    </header>
    <tabs.Panel id="plants">
      <div class="bench">
        <div class="stage"><Stage key={home.chosen}/><ClockBar/><Welcome/></div>
        <div class="panel"><Vitals/><Controls/><Outlook/></div>
      </div>
      <History plant={home.pot.plant}/>
    </tabs.Panel>
    <Guide/>
    <Backup/>
    <toasts.ToastList/>
    <tooltips.Tooltips/>
  </main>
}

// Each tab says how its plant is doing, since time passes for all three.
view PlantTabs() {
  <tabs.Tabs
    id="plants"
    aria-label="Plants"
    items={Species.all}
    selected={home.chosen}
    on.select={home.choose(value)}
  >
    view label(species) {
      current = phase.of(home.sill.pot(species), home.now)
      <span>{species.label}</span>
      <small class="is-{current.name}">{phase.summary(current)}</small>
    }
  </tabs.Tabs>
}
