// The Plant That Waits: resurrection plants to wake, and to let dry gently.
import ./home
import ./pot { pour_ml }
import ./stage { Stage }

view Page() {
  <main>
    <header class="masthead">
      <hgroup>
        <h1>"The Plant That Waits"</h1>
        <p>"A houseplant for people who disappear for months."</p>
      </hgroup>
    </header>
    <div class="bench">
      <div class="stage"><Stage/></div>
      <div class="panel">
        <button class="primary" on.click={home.tend(:pour)}>"Pour {pour_ml} ml"</button>
      </div>
    </div>
  </main>
}
