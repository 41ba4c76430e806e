# The Plant That Waits

A houseplant for people who disappear for months. Three resurrection plants sit on a windowsill as
brown balls. Water unbends their fronds joint by joint, and the skill is in how gently you let them
dry again.

It's a web page that draws on a 2D canvas, written in Stet. Stet's pages are experimental, and this
one has been tried only in Chromium.

    stet run --watch      # serves the page
    stet test --scripts   # runs the tests, which need Chromium, and Python for the one in test/
    stet prove            # proves the claims

## Limits

- The plants live in the browser, which may clear them. There's no server and no nagging.
- The time-lapse runs while someone reads the guide or picks a file.
- A clock that's set back and then put right counts as an absence.
- Every frond is painted, so a very old plant moves less smoothly.
- A careful forgery can be restored.

## How to use it

1. **Fill the saucer.** Press Pour, or the saucer itself. A wet wick wakes the plant, which costs sugar.
2. **Keep it green** until daylight has repaid that sugar and grown a new whorl to at least 50%.
3. **Arrange a slow goodbye.** Choose a saucer and wicks, and drag the glass cover or use its buttons.
   Curling too fast scars the tips, and each scar sets the new whorl back. The forecast shows what
   will happen if you touch nothing more.
4. **Leave.** Close the page, or press "Leave for 3 months". The whorl joins the spiral once the plant
   is dormant. Under the sill are a journal and the spiral as it was after each cycle.

"Plan a goodbye" tries all that out before it costs anything. A draft has a start, which is a rig and
up to six pours, and up to three steps. Each step changes the whole rig, and then makes up to six pours
of its own, at a moment: when the new whorl is ripe, when the saucer is empty, when the plant has
stopped being green, or at a whole hour in the next 30 days. A new step copies the rig before it, and
has no pours. The preview gives the forecast, each step's time and what would be spilled, and keeps up
with time and with other windows. "Set it" does the start and replaces the waiting steps. If the
preview has changed just as you press it, the dialog stays open with the new one.

At the end of each quarter of an hour, the first waiting step is done if its moment holds, and the next
is looked at straight after its pours. Whatever the saucer has no room for counts in what that step
spills. Care by hand leaves the steps waiting. "Drop the plan" drops them, and so does going dormant,
even if one is due just then. A step that's dropped pours nothing. Each plant's steps are saved with it.

Refills could keep a plant awake for more than 30 days: three full pans under shut glass keep an
Iwahiba up for 31. The 30 days come first. A plan that would overrun them holds back its last pours,
as few as it takes, and the preview and the waiting list say so. Any other plan pours in full. The days
are counted from when you last set that plant's plan or cared for it by hand.

"Leave for 3 months" asks first if any awake plant would end with a new scar, or without a new whorl.
The question says what leaving would do to each of the three, and keeps up with time and with other
windows. If that has changed just as you press "Leave", it stays open and shows the new lines.

While you watch a plant that's awake, an hour passes each second, for all three. While you're away,
an hour takes an hour. Once all three are dormant, a night is hurried on to the morning. The pace
that you choose is remembered. If several windows are open, the one that you last used keeps time.
While that window has any dialog open, only real time passes.

The plants are saved in your browser, and "Save a copy" keeps them in a file. Once you've woken one,
the page asks the browser not to clear them, and some browsers pass that question on to you.
For as long as the browser holds a save that couldn't be read, it's offered beside "Save a copy" as
`windowsill-unreadable-1.txt`, and so on. The file has exactly the stored text. Downloading it removes
nothing, and saves with the same text are offered once.

## The rules

These must always hold. The lists below say how much of each is proved.

- "Leave for 3 months" never scars a plant unless you were shown that and agreed, and it does just
  what you were shown.
- No plant is hurried while you're answering a dialog.
- Nothing but a restore that you agreed to takes away a whorl, a scar or a cycle.
- A plan that you set and leave alone does just what its preview showed, whether you watch or stay
  away. A draft that you don't set changes nothing.
- Time changes a rig only by the steps that you set, each at most once, in order.
- A step pours at most once, and never more than you chose.
- A plan whose steps have no pours does just what it did before steps could pour.
- No step wakes a plant, and every plant left alone is dormant within 30 days.

### Proved

These hold of every plant, through `Sill.tend`, `Sill.pass` and `Sill.catch_up`, which are what the
page calls:

- **A dormant plant loses nothing.** No length of time changes it in any way, or wakes it.
- **Left alone for 30 real days, every plant is dormant,** whatever its rig, its steps' pours and the
  weather, and however often you look in.
- **A tick passes for each whole quarter of an hour** on the device's clock, and the minutes left
  over are kept. If the clock is set back, no time passes, and the sill counts on from there.
- **Waking costs sugar:** from 30% to 50% of a full store, or all that's left if that's less. A wet
  wick always wakes a plant, and nothing else costs sugar.
- **New fronds start only after that's repaid.** A plant has a bud only if its store is full again,
  and it makes sugar only while it's green and has light, so never at night.
- **Each completed cycle adds at most one whorl.** It adds one just if the bud is ripe when the plant
  goes dormant.
- **Old scars stay on their original fronds.** Neither time nor care changes or removes a scar or a
  whorl.
- **Gentle drying never scars.** However long an absence is, it adds no scar unless some quarter of
  an hour in it takes more moisture than the plant's tolerance, and leaves it too dry to be green.
  Care itself adds none.
- **Fast drying does.** All that such a tick takes beyond the tolerance becomes strain, and enough
  strain scars a tip. A scar costs the bud at most 8% of a full one, and nothing else shrinks it
  while the plant is awake.
- **A rig stays as you arranged it,** but for your steps. Care changes just what you chose, spills
  only the water that the saucer can't hold, and leaves the steps waiting.
- **Steps are done in order, each at most once.** Each tick ends by doing just those at the front whose
  moments hold, each with the water that the one before it left. A step spills just what its own saucer
  can't hold, and doesn't touch the plant, so it never wakes one. A plant that goes dormant does no step
  in that tick, and keeps none.
- **A step pours only as it's done, and never more than you chose.** Time adds no other water.
- **A plan that has time for all its pours makes them all.** That any other holds back as few as it
  can, and that the 30 days are counted from your last touch, is only tested.
- **Watching is the same as staying away.** However the time is cut up, each pot ends the same.
- **Every whorl and scar has the number of the cycle that made it,** and no two added whorls share one.

These hold of `trip.leave`, which judges the sill afresh at each press:

- **Unasked, a trip goes ahead just if it's harmless:** no plant gets a scar, and each awake one
  gains a whorl.
- **Once agreed to, it does just that,** whorl and scars, or nothing at all if those are no longer
  what would happen. That it's given just what you saw and agreed to is only tested.

These hold of `draft.set`, which works the preview out afresh at each press, and of `Sill.drop_plan`:

- **A draft is set just if its preview is still the same,** and otherwise nothing changes. That it's
  given the preview that you saw is only tested.
- **Setting it does just what was shown.** The plant has the draft's rig, water and steps, it pays
  only to wake, and the start spills what was said. Its forecast is then the preview's, and the other
  plants are untouched.
- **Dropping a plan** removes that plant's steps, and changes nothing else.

These hold of what the page is given to show:

- **The journal** has a row for each completed cycle, latest first, with that cycle's whorl and scars.
- **The replay** finds just the whorls and scars that the plant had when that cycle ended. There and
  on the sill, each whorl has eight fronds, and each frond has just its own scars.
- **The forecast's** moisture, time until dormancy, whorl and scars are just what leaving does. If
  it has no red stretch, there will be no new scar. Each step is done at just the time that it gives,
  and one that has no time is still waiting when the plant goes dormant. None is shown pouring more
  than you chose.
- **The question about leaving** has just the whorl and scars that a trip would give each plant.
- **The time-lapse** is allowed, while any plant is awake, just if the one in view is.

And these hold of every handler and task on the page, including any that's added later:

- **None saves a sill in which a plant has lost any of its past,** except to restore a copy, and that
  only after a yes in a dialog.
- **None gives care, or sets or drops a plan, without first calling `home.catch_up`.** What that does
  is only tested.
- **None starts a plan except through `draft.set`.**
- **None runs ahead of real time by more than an hour at a stroke,** except by a trip, and none does
  so without having looked for an open dialog and found none. That it looks again before every beat
  is only tested.

### Where the proofs stop

- The page's claims rest on Stet's experimental model of a page. They let four short functions use
  storage, which `app.stet` lists. Two are the sill's own, for a change and for a restore, and that
  they save just that is only tested. `settings.save` can't be given a slot that holds a sill, though
  no proof sees a slot's key. `request_persistence` is proved not to write through `Storage` or a
  slot, but no claim sees what it asks of the browser's own API.
- They're about one save at a time, and a browser has no lock on its storage. That only one window
  saves by itself is tested.
- No proof says that a save stays saved. After a crash, the page may show an older sill for a moment
  before the latest comes back.
- No proof says that the page reads the clock, or that it catches up when it opens.
- Time, care, `Sill.begin` and dropping a plan are proved never to panic on any sill that can be read,
  for nearly two billion years after. The other claims say nothing about a call that panics. `stet prove`
  lists `ticked`, `lived`, `fates`, `forecast.of` and `preview` as assumed to return. They take the same
  ticks that the sill does.
- No claim covers what a view shows or the canvas paints.

### Checked when a save or a copy is read

A copy that fails is refused. A save that fails is set aside, and the page says so and offers it as a
file. Nothing is repaired. It then starts afresh, or from the save of an earlier release, which is
kept in another area and never changed.

- Each plant is in its own pot, and its whorls, scars, sugar and cycles agree with each other.
- It has no more strain than this cycle's scars could leave, no more earned sugar than its green time
  could make, and no more green time than the sill is old.
- No plant has more than three waiting steps, and a dormant one has none. A step's time is a whole
  hour, and it has from 0 to 6 pours. An older save opens with no steps, or with steps that don't pour.
- A plan has used from none to all of its 30 days, and a dormant plant has used none.
- The last visit was within 2^53 ms of 1970, which is some 285,000 years.
- The sill is at most a million years old, or two million for the browser's own save.

Play is proved to pass all but the last of those. They don't show that a copy was really played, so a
careful forgery still gets in.

### Only tested

- Daylight makes sugar, a harsh rig does dry too fast, and with good timing each species can grow
  for 14 cycles without a scar.
- The numbers for the weather, the rigs and the species.
- The page catches up when it's opened, shown again or woken from sleep, and when a copy is restored.
- Care and choices outlast a killed browser.
- The browser is asked to keep them. `test/asks_to_keep.py` counts the calls of its own `persist()`.
- Every save that couldn't be read is offered, an earlier release's included.
- A sill reads back as it was saved, and so does one from the first release.
- The forecast's pours and spill for each step, and that it's a plan's last pours that are held back.
  A slow model, which does each step by hand, agrees with them.
- A plan with no pours does what it always did, and is saved just as it was.
- Editing or canceling a draft changes nothing, it stays with its plant, and the hours that it offers.
- The forecast's green time and where its red stretches fall, and the journal's green time and reasons.
- The replay's fronds have the sizes that they had. A scar is drawn on the frond that has it, and that
  frond keeps its bearing as the spiral grows.
- The controls, the gestures, the figures, the wording, the chart, the keyboard's way to each
  tooltip, and several windows at once.

Tests read a few of the pictures' pixels, and the rest was checked by eye.

## Where the brief was silent

- "Safely" means that a plant always reaches dormancy and can never die. Leaving it in a harsh rig
  can still scar it, as the forecast will have said.
- A cycle is successful if its bud is at least half grown at the end, scars or not. A smaller bud is
  lost. A fuller one makes longer fronds.
- A plant with too little sugar still wakes, so none is ever stranded. It has to refill its whole
  store before it buds.
- Each of the first ten new whorls makes a plant thirstier, more tender and dearer to wake.
- A quarter of an hour scars at most one tip. Any strain beyond that is carried to the next scar.
- A pour that the saucer has no room for counts in what the start spills.
- A pour that's held back for the 30 days isn't spilled, and stays in the step in case care by hand
  makes time for it. A step that will never be done is listed with the amount that you chose.
- The waiting list gives a step's own hour as well as its time if it will be late, or never done.
- A refill doesn't make a plant green at once, so two steps in a row that wait for it to stop being
  green are done together.
- A draft stays as you left it, even if a waiting step is done meanwhile or its hour passes. An hour
  that has passed stays on show, and has come. A click outside the dialog doesn't close it.
- "No new whorl" is bad news, so it's red.
- A chart names every day that it has room for, or else every second one, or third, and so on.
- The species are real, but the numbers are made up. This isn't advice on growing them.

## The code

The page is all in `site/src`.

| Part | Files |
|-|-|
| The rules | `weather`, `species`, `plant`, `rig`, `plan`, `pot`, `sill`, `sill_proofs`, `trip`, `draft` |
| What's said about them | `phase`, `forecast`, `axis`, `news`, `journal`, `words` |
| The picture's geometry | `rosette`, `scene`, `sky`, `gesture`, `blend` |
| Painting | `brush` and the `paint_` files |
| The state | `home`, `turns`, `settings`, `unreadable` |
| The views | `app`, `stage`, `clock`, `vitals`, `controls`, `outlook`, `planner`, `history`, `guide`, `backup` |

The page uses Stet's look, icons, tabs, dialog, toasts, tooltips and data table. It leaves out
`extra/zoomable`, since the whole plant is always in view and a drag moves the cover, and
`widgets/shortcuts`, since every action is a button that the keyboard can reach. The question about
leaving is an `AlertDialog`, since the text of a `dialog.confirm` can't change while it's open. A
draft's steps don't use `extra/sortable`, since they're added, changed and removed, but never moved.
