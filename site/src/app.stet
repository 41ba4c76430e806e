// The Plant That Waits: resurrection plants to wake, and to let dry gently.
import widgets/toasts
import widgets/tooltips
import ./clock { ClockBar }
import ./controls { Controls }
import ./outlook { Outlook }
import ./stage { Stage }
import ./vitals { Vitals }

view Page() {
  <main>
    <header class="masthead">
      <hgroup>
        <h1>"The Plant That Waits"</h1>
        <p>"A houseplant for people who disappear for months."</p>
      </hgroup>
    </header>
    <div class="bench">
      <div class="stage"><Stage/><ClockBar/></div>
      <div class="panel">
        <Vitals/>
        <Controls/>
        <Outlook/>
      </div>
    </div>
    <toasts.ToastList/>
    <tooltips.Tooltips/>
  </main>
}
