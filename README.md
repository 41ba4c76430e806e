# The Plant That Waits

A houseplant for people who disappear for months. Three resurrection plants sit on a windowsill as
brown balls. Water unbends their fronds joint by joint, and the skill is in how gently you let them
dry again.

It's a web page that draws on a 2D canvas, written in Stet. Stet's pages are experimental, and this
one has been tried only in Chromium.

    stet run --watch      # serves the page
    stet test --scripts   # runs the tests, which need Chromium, and Python for those in test/
    stet prove            # proves the claims

## Limits

- The plants live in the browser, which may clear them. There's no server and no nagging.
- The 30 days overrule the pours that you chose, even where that costs scars. The preview shows it.
- A draft keeps a step that's done while it's open, so setting it makes that step wait again.
- "Stopped being green" doesn't wait again after a refill.
- The time-lapse runs while someone reads the guide or picks a file, and only the window that keeps
  time pauses it for a dialog.
- Watching one plant hurries all three, and can scar one that's out of view.
- A clock that's set back and then put right counts as an absence.
- Every frond is painted, so a very old plant moves less smoothly.
- A careful forgery can be restored.
- On a touch screen that's 320 pixels wide, the page is a little too wide, and the water's figure is
  cut off.
- Escape closing only the top dialog needs a browser that has `closedby`.

## How to use it

1. **Fill the saucer.** Press Pour, or the saucer itself. A wet wick wakes the plant, which costs sugar.
2. **Keep it green** until daylight has repaid that sugar and grown a new whorl to at least 50%.
3. **Arrange a slow goodbye.** Choose a saucer and wicks, and drag the glass cover or use its buttons.
   Curling too fast scars the tips, and each scar sets the new whorl back. The forecast shows what
   will happen if you touch nothing more.
4. **Leave.** Close the page, or press "Leave for 3 months". The whorl joins the spiral once the plant
   is dormant. Under the sill are a journal and the spiral as it was after each cycle.

"Plan a goodbye" tries all that out before it costs anything. A draft has a start, which is a rig and
up to six pours, and up to three steps. Each step changes the whole rig, and then makes up to six pours
of its own, at a moment: when the new whorl is ripe, when the saucer is empty, when the plant has
stopped being green, or at a whole hour in the next 30 days. A new step copies the rig before it, and
has no pours. The preview gives the forecast, each step's time and what would be spilled, and keeps up
with time and with other windows. "Set it" does the start and replaces the waiting steps. If the
preview has changed just as you press it, the dialog stays open with the new one.

At the end of each quarter of an hour, the first waiting step is done if its moment holds, and the next
is looked at straight after its pours. Whatever the saucer has no room for counts in what that step
spills. Care by hand leaves the steps waiting. "Drop the plan" drops them, and so does going dormant,
even if one is due just then. A step that's dropped pours nothing. Each plant's steps are saved with it.

Refills could keep a plant awake for more than 30 days: three full pans under shut glass keep an
Iwahiba up for 31. The 30 days come first. A plan that would overrun them holds back its last pours,
as few as it takes, and the preview and the waiting list say so. Any other plan pours in full. The days
are counted from when you last set that plant's plan, or changed its rig or its water by hand. Care that
leaves both as they were, such as a click on the glass or a pour into a full saucer, changes nothing.

"Leave for 3 months" asks first if any awake plant would end with a new scar, or without a new whorl.
The question says what leaving would do to each of the three, and keeps up with time and with other
windows. If that has changed just as you press "Leave", it stays open and shows the new lines.

While you watch a plant that's awake, an hour passes each second, for all three. While you're away,
an hour takes an hour. Once all three are dormant, a night is hurried on to the morning. The pace
that you choose is remembered. If several windows are open, the one that you last used keeps time.
While that window has any dialog open, only real time passes.

A welcome closes by itself if the plants that it tells of are replaced, by a copy or by the latest save
coming back after a crash. The window that keeps time then gives a new one, if you were away from those
plants too. A window that has missed both care and time in another, as a frozen one may, closes its
welcome in the same way.

A double tap or double click that closes a dialog does nothing more. The rule is that a press is
ignored if it begins within half a second and 100 pixels of the one that closed a dialog. One Escape
closes only the dialog on top, even if it's held down.

The plants are saved in your browser, and "Save a copy" keeps them in a file. Once you've woken one,
the page asks the browser not to clear them, and some browsers pass that question on to you.
For as long as the browser holds a save that couldn't be read, it's offered beside "Save a copy" as
`windowsill-unreadable-1.txt`, and so on. The file has exactly the stored text. Downloading it removes
nothing, and saves with the same text are offered once.

## The rules

These must always hold. The lists below say how much of each is proved.

- "Leave for 3 months" never scars a plant unless you were shown that and agreed, and it does just
  what you were shown.
- No plant is hurried while you're answering a dialog.
- Closing a dialog never also cares for a plant, or closes the dialog under it.
- Nothing but a restore that you agreed to takes away a whorl, a scar or a cycle.
- Once the latest save is back, no welcome reports a whorl or a scar that the plant didn't get.
- A plan that you set and leave alone does just what its preview showed, whether you watch or stay
  away. A draft that you don't set changes nothing.
- Time changes a rig only by the steps that you set, each at most once, in order.
- Care that changes neither the rig nor the water changes nothing that will happen.
- A step pours at most once, and never more than you chose.
- A plan whose steps have no pours does just what it did before steps could pour.
- No step wakes a plant, and every plant left alone is dormant within 30 days.

### Proved

The proofs are about the code that works out what happens. That the page calls it for the right plant
at the right time, and shows and obeys its answers, is only tested, except as "The page" says below.

Time passes in *ticks*, each a quarter of an hour. A *bud* is a new whorl that's still growing. *Care*
is what you do by hand, and a *trip* is "Leave for 3 months".

**Time and care** (`Sill.tend`, `Sill.pass` and `Sill.catch_up`)

- **A dormant plant loses nothing.** No length of time changes it in any way, or wakes it.
- **Left alone for 30 real days, every plant is dormant,** whatever its rig, its steps' pours and the
  weather, and however often you look in.
- **A tick passes for each whole quarter of an hour that you're away,** and the minutes left over are
  kept. If the clock is set back, no time passes, and the sill counts on from there.
- **Watching is the same as staying away.** However the time is cut up, each plant ends the same.
- **Waking costs sugar:** from 30% to 50% of a full store, or all that's left if that's less. A wet
  wick always wakes a plant, and nothing else costs sugar.
- **New fronds start only after that's repaid.** A plant has a bud only if its store is full again,
  and it makes sugar only while it's green and has light, so never at night.
- **Each completed cycle adds at most one whorl.** It adds one if the bud is at least half grown when
  the plant goes dormant, and otherwise none.
- **Old scars stay on their original fronds.** Neither time nor care changes or removes a scar or a
  whorl. Each has the number of the cycle that made it.
- **Gentle drying never scars.** Each plant can bear to lose so much moisture in a tick. It's scarred
  only by a tick that takes more, and leaves it too dry to be green. Care itself adds no scar.
- **Fast drying does.** What such ticks take beyond that limit adds up as strain, and enough strain
  scars a tip. A scar sets the bud back by at most 8% of a full one. Nothing else shrinks it while the
  plant is awake.
- **A rig stays as you arranged it,** but for your steps. Care changes only the part that you chose,
  spills only what the saucer can't hold, and leaves the steps waiting.
- **Care that leaves the rig and the water as they were changes nothing at all.** Any other care
  restarts the 30 days, which can change what the steps will pour. So does setting a plan.

**Steps**

- **Steps are done in order, each at most once.** A step is done at the end of the first tick in which
  its moment holds and no earlier step is still waiting. It sees the water that the one before it left.
- **No step wakes a plant.** One that goes dormant drops its steps, even any that's due just then.
- **A step pours only as it's done, and never more than you chose.** It spills just what its own saucer
  can't hold. Time adds no other water.
- **A plan makes all its pours, if they'd leave the plant dormant within the days that it has left.**
  A new plan has all 30, but counting them down is only tested. Which pours any other plan holds back,
  and how few, is only tested too.

**Trips and plans** (`trip.leave`, `draft.set` and `Sill.drop_plan`)

- **A trip goes ahead without asking if it's harmless, and not otherwise.** Harmless means that no
  plant gets a scar, and each awake one gains a whorl.
- **A trip that you agree to gives just the whorls and scars in the question.** If those are out of
  date, it doesn't go ahead.
- **Setting a draft does just what its preview said.** The plant gets the draft's rig and water, and
  its steps if it's then awake. It pays only to wake, the start spills what was said, and the forecast
  is the preview's. The other plants are untouched. If the preview is out of date, nothing changes.
- **Dropping a plan** removes that plant's steps, and changes nothing else.

That the question or preview which is checked is the one on your screen is only tested.

**What the page is given to show**

- **The journal** has a row for each completed cycle, latest first, with that cycle's whorl and scars.
- **The spiral after a past cycle** has just the whorls and scars that the plant had then. There and on
  the sill, each whorl has eight fronds, and each frond has just its own scars.
- **The forecast's** moisture, time until dormancy, whorl and scars are just what leaving does. If
  it has no red stretch, there will be no new scar. Each step is done at the time that it gives, and one
  that has no time is never done. None is shown pouring more than you chose.
- **The question about leaving** has just the whorl and scars that a trip would give each plant.
- **An unread welcome** is kept for a changed sill only if the plants still have every whorl and scar
  that it found. That it's asked at each change, and that a true one stays, are only tested.
- **The time-lapse** is allowed while the plant in view is awake, and never while only another is.

**The page,** in every handler and task, including any that's added later

- **It never saves a sill in which a plant has lost any of its past,** except to restore a copy, and
  that only after a yes in a dialog.
- **It asks for time to catch up before any care,** and before it sets or drops a plan.
- **It starts a plan only by setting a draft, with its preview checked.** A restored copy brings its own.
- **Its time-lapse asks for at most an hour at a stroke,** and only after it has found no dialog open
  in its own window. That it looks again each time is only tested.

### Where the proofs stop

- How much time really passes on the page is only tested. No proof says that it reads the clock
  correctly, that it catches up when it opens or is asked to, or that the time-lapse adds no more than
  it asked for.
- No claim covers what a view shows or the canvas paints.
- The page's claims rest on Stet's experimental model of a page. They let four short functions use
  storage, which `app.stet` lists. Two save the sill, after a change or a restore, and that they save
  nothing else is only tested. The others save your settings and ask the browser to keep the plants.
  Neither is given the sill, but no proof sees which key a setting is saved under, or what the browser
  is asked.
- They're about one save at a time, and a browser has no lock on its storage. That only one window
  saves by itself is tested.
- No proof says that a save stays saved. After a crash, the page may show an older sill for a moment
  before the latest comes back.
- Time, care, starting a plan and dropping one are proved never to panic on any sill that can be read,
  for nearly two billion years after. The other claims say nothing about a call that panics. `stet prove`
  lists `ticked`, `lived`, `fates`, `forecast.of` and `preview` as assumed to return. They take the same
  ticks that the sill does.

### Checked when a save or a copy is read

A copy that fails is refused. A save that fails is set aside, and the page says so and offers it as a
file. Nothing is repaired. It then starts afresh, or from the save of an earlier release, which is
kept in another area and never changed.

- Each plant is in its own pot, and its whorls, scars, sugar and cycles agree with each other.
- It has no more strain than this cycle's scars could leave, no more earned sugar than its green time
  could make, and no more green time than the sill is old.
- No plant has more than three waiting steps, and a dormant one has none. A step's time is a whole
  hour, and it has from 0 to 6 pours. An older save opens with no steps, or with steps that don't pour.
- A plan has used from none to all of its 30 days, and a dormant plant has used none.
- The last visit was within 2^53 ms of 1970, which is some 285,000 years.
- The sill is at most a million years old, or two million for the browser's own save.

Play is proved to pass all but the last of those. They don't show that a copy was really played, so a
careful forgery still gets in.

### Only tested

- Daylight makes sugar, a harsh rig does dry too fast, and with good timing each species can grow
  for 14 cycles without a scar.
- The numbers for the weather, the rigs and the species.
- The page catches up when it's opened, shown again or woken from sleep, and when a copy is restored.
- Care and choices outlast a killed browser.
- After a crash, any welcome that's on show ends up as it would have been without one.
- A double tap or an Escape that closes a dialog does nothing more.
- The browser is asked to keep them. `test/asks_to_keep.py` counts the calls of its own `persist()`.
- Both pictures are painted again as soon as a browser that has restarted its graphics gives them
  back. `test/paints_again.py` crashes Chromium's.
- Every save that couldn't be read is offered, an earlier release's included.
- A sill reads back as it was saved, and so does one from the first release.
- The forecast's pours and spill for each step, and that it's a plan's last pours that are held back.
  A slow model, which does each step by hand, agrees with them.
- A plan with no pours does what it always did, and is saved just as it was.
- Editing or canceling a draft changes nothing, it stays with its plant, and the hours that it offers.
- The forecast's green time and where its red stretches fall, and the journal's green time and reasons.
- The replay's fronds have the sizes that they had. A scar is drawn on the frond that has it, and that
  frond keeps its bearing as the spiral grows.
- The controls, the gestures, the figures, the wording, the chart, the keyboard's way to each
  tooltip, and several windows at once.

Tests read a few of the pictures' pixels, and the rest was checked by eye.

## Where the brief was silent

- "Safely" means that a plant always reaches dormancy and can never die. Leaving it in a harsh rig
  can still scar it, as the forecast will have said.
- A cycle is successful if its bud is at least half grown at the end, scars or not. A smaller bud is
  lost. A fuller one makes longer fronds.
- A plant with too little sugar still wakes, so none is ever stranded. It has to refill its whole
  store before it buds.
- Each of the first ten new whorls makes a plant thirstier, more tender and dearer to wake.
- A quarter of an hour scars at most one tip. Any strain beyond that is carried to the next scar.
- A pour that the saucer has no room for counts in what the start spills.
- A pour that's held back for the 30 days isn't spilled, and stays in the step in case care by hand
  makes time for it. A step that will never be done is listed with the amount that you chose.
- The waiting list gives a step's own hour as well as its time if it will be late, or never done.
- A refill doesn't make a plant green at once, so two steps in a row that wait for it to stop being
  green are done together.
- A draft stays as you left it, even if a waiting step is done meanwhile or its hour passes. An hour
  that has passed stays on show, and has come. A click outside the dialog doesn't close it.
- "No new whorl" is bad news, so it's red.
- A chart names every day that it has room for, or else every second one, or third, and so on.
- The species are real, but the numbers are made up. This isn't advice on growing them.

## The code

The page is all in `site/src`.

| Part | Files |
|-|-|
| The rules | `weather`, `species`, `plant`, `rig`, `plan`, `pot`, `sill`, `sill_proofs`, `trip`, `draft` |
| What's said about them | `phase`, `forecast`, `axis`, `news`, `journal`, `words` |
| The picture's geometry | `rosette`, `scene`, `sky`, `gesture`, `blend` |
| Painting | `brush` and the `paint_` files |
| The state | `home`, `turns`, `dialogs`, `settings`, `unreadable` |
| The views | `app`, `stage`, `clock`, `vitals`, `controls`, `outlook`, `planner`, `history`, `guide`, `backup` |

The page uses Stet's look, icons, tabs, dialog, toasts, tooltips and data table. It leaves out
`extra/zoomable`, since the whole plant is always in view and a drag moves the cover, and
`widgets/shortcuts`, since every action is a button that the keyboard can reach. The question about
leaving is an `AlertDialog`, since the text of a `dialog.confirm` can't change while it's open. A
draft's steps don't use `extra/sortable`, since they're added, changed and removed, but never moved.
