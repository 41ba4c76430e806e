// The care label at the foot of the page.

pub view Guide() {
  <section class="guide" aria-label="How to look after it">
    <div>
      <h2>"Wake it"</h2>
      <p>
        "Press the saucer to pour. Once a wick is wet, the plant spends sugar to wake, and it starts "
        "no new fronds until daylight has refilled its store. A splash isn't worth waking for."
      </p>
    </div>
    <div>
      <h2>"Keep it green"</h2>
      <p>
        "Fresh air makes sugar, and glass saves water. The more sugar it makes, the longer its new "
        "fronds grow. A larger plant costs more to wake, and needs more care."
      </p>
    </div>
    <div>
      <h2>"Say a slow goodbye"</h2>
      <p>
        "Fronds that curl too fast get rusty tips, which they keep for good. Change the saucer, the "
        "wicks and the cover until the red leaves the forecast, or hold out for a gentler day."
      </p>
    </div>
    <div>
      <h2>"Plan ahead"</h2>
      <p>
        "An old plant may need a refill or another rig after you've gone. Press Plan a goodbye to "
        "try a start and up to three steps, which costs nothing until you set it."
      </p>
    </div>
    <div>
      <h2>"Let the plan work"</h2>
      <p>
        "Each step waits for the one before it, and then for its own moment. It changes the rig, and "
        "then makes any pours that you chose, except those that would keep the plant awake past 30 "
        "days. Steps wait through any care that you give, and are dropped at dormancy."
      </p>
    </div>
    <div>
      <h2>"Disappear"</h2>
      <p>
        "Close the page whenever you like. Your plants go on in real time, and are all dormant "
        "within 30 days. After that they lose nothing, and they can never die."
      </p>
    </div>
  </section>
}
