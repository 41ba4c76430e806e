// The Plant That Waits: resurrection plants to wake, and to let dry gently.
import widgets/tabs
import widgets/toasts
import widgets/tooltips
import ./backup { Backup }
import ./clock { ClockBar }
import ./controls { Controls }
import ./guide { Guide }
import ./history { History }
import ./home
import ./outlook { Outlook }
import ./phase
import ./species { Species }
import ./stage { Stage }
import ./vitals { Vitals }

view Page() {
  <main>
    <header class="masthead">
      <hgroup>
        <h1>"The Plant That Waits"</h1>
        <p>"A houseplant for people who disappear for months."</p>
      </hgroup>
      <PlantTabs/>
    </header>
    <tabs.Panel id="plants">
      <div class="bench">
        <div class="stage"><Stage key={home.chosen}/><ClockBar/></div>
        <div class="panel"><Vitals/><Controls/><Outlook/></div>
      </div>
      <History plant={home.pot.plant}/>
    </tabs.Panel>
    <Guide/>
    <Backup/>
    <toasts.ToastList/>
    <tooltips.Tooltips/>
  </main>
}

// Each tab says how its plant is doing, since time passes for all three.
view PlantTabs() {
  <tabs.Tabs
    id="plants"
    aria-label="Plants"
    items={Species.all}
    selected={home.chosen}
    on.select={home.choose(value)}
  >
    view label(species) {
      current = phase.of(home.sill.pot(species), home.now)
      <span>{species.label}</span>
      <small class="is-{current.name}">{phase.summary(current)}</small>
    }
  </tabs.Tabs>
}
