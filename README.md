# The Plant That Waits

This is a houseplant for people who disappear for months. Three resurrection plants sit on a
windowsill as brown balls. Water unbends their fronds joint by joint, and each good cycle of waking
and drying adds a whorl to a plant's spiral. The skill is in how gently you let them dry again.

It's a web page that draws on a 2D canvas. It's written in Stet, and has no server.

## A first cycle

Run this in the project's folder, and open the address that it prints, http://127.0.0.1:8080.

    stet run

A new sill starts at Day 1, 09:00, with Rose of Jericho in view. The figures below are for that
first quarter of an hour.

1. Press **Real time**, so that the plant won't run ahead while you read.
2. Press **Tin pan** and **Off**, and then **Pour 50 ml** six times. The plant wakes, and its sugar
   falls to 70%. The forecast, under "If you leave it now", ends with "no new whorl and 13 new
   scars."
3. Press **Ajar** to shelter it with the glass. The forecast now says "Green for 5 days, and dormant
   in 7 days, with a new whorl at 78% and no new scars."
4. Press **Leave for 3 months**. The welcome says "Curled up, with a new whorl at 78% and no new
   scars."
5. Press **Back to the sill**. The spiral below it is labeled "After cycle 1: 3 whorls, 0 scars".

## The rest of play

### Care

Each plant has a *rig*, which is a saucer, some wicks and a glass cover. *Care* is changing the rig
or its water by hand. As well as using the buttons, you can press the saucer to pour, and drag the
cover.

Keep a plant green until daylight has repaid the sugar that it spent on waking, and has grown a
*bud*, which the page calls the new whorl. A bud is *ripe* at 50%, and a fuller one makes longer
fronds. Then arrange a slow goodbye, and leave. The cycle ends when the plant is dormant again.

A plant can never die, and it wakes even if it has too little sugar. Each of its first ten new
whorls makes it thirstier, more tender and dearer to wake.

The forecast shows what will happen if you touch nothing more. Scars, and having no new whorl, are
in red. Its chart names as many of its days as there's room for. Under the sill are a journal and
the spiral as it was after each cycle.

### Time

Time passes for all three plants, in *ticks* of a quarter of an hour. While you're away, an hour
takes an hour, and after two or more you get a *welcome* that says what happened. While you watch a
plant that's awake, a time-lapse passes an hour each second, or four on "Fast", or none on "Real
time". Once all three are dormant, it hurries a night on to the morning. If several windows are
open, the one that you last used keeps time.

"Leave for 3 months" is a *trip*, which passes that time at once. It may first ask, and say what
would become of each plant.

### Plans

"Plan a goodbye" opens a *draft*, in which you can try things out before they cost anything. A draft
has a start, which is a rig and up to six pours, and then up to three steps. Each step waits for a
moment, changes the whole rig, and makes up to six pours of its own. That moment can be when the bud
is ripe, when the saucer is empty, when the plant has stopped being green, or a whole hour in the
next 30 days. A new step copies the rig before it, and has no pours.

The *preview* gives the forecast, each step's time and what would be spilled. The draft itself stays
as you left it. A click outside doesn't close it, and an hour that has passed stays on show and
counts as having come. "Set it" does the start, and replaces any steps that were waiting.

The waiting steps are listed under the forecast with their times. One that will be late, or will
never be done, also shows the hour that you chose.

The preview, and the question about a trip, keep up with time and with other windows. If either
changes just as you agree to it, it stays open and shows the new answer.

### The 30 days

A plant that's left alone has 30 days to go dormant. Refills could keep it awake for longer, as when
an Iwahiba under shut glass has its pan filled three more times. Such a plan holds back its last
pours, as few as it takes, and the preview and the waiting list say so.

A pour that's held back isn't spilled. It stays in its step, in case later care makes time for it. A
step that will never be done is listed with all the pours that you chose.

### Saves

The browser keeps your plants, their plans and your choices. Once you've woken a plant, the page
asks the browser not to clear them, and some browsers pass that question on to you. "Save a copy"
keeps the plants in a file, and "Restore a copy" brings them back.

If a save can't be read, the page says so, and starts afresh or from an earlier release's save. For
as long as the browser holds the unreadable text, it's offered beside "Save a copy", exactly as it
was stored, as `windowsill-unreadable-1.txt` and so on. Downloading it removes nothing, and saves
with the same text are offered once.

## Limits

- Stet's pages are experimental, and this one has been tried only in Chromium.
- The browser may still clear your plants, and nothing reminds you to come back.
- The 30 days overrule the pours that you chose, even where that costs scars.
- A draft keeps a step that's done while it's open, so setting it makes that step wait again.
- A refill doesn't make a plant green at once, so two steps in a row that wait for it to stop being
  green are done together.
- The time-lapse runs while you read the guide or pick a file, and behind a dialog in a window that
  isn't keeping time. It can scar a plant that's out of view.
- A clock that's set back and then put right counts as an absence.
- After a crash, the page may show an older sill for a moment before the latest comes back.
- A window that has missed both care and time in another, as a frozen one may, closes its welcome.
- Every frond is painted, so a very old plant moves less smoothly.
- On a touch screen that's 320 pixels wide, the page is a little too wide, and the water's figure is
  cut off.
- Escape closing only the top dialog needs a browser that has `closedby`.
- Nothing shows that a copy was really played, so a careful forgery can be restored.
- The species are real, but their numbers are made up. This isn't advice on growing them.

## The rules

These must always hold. Each is proved, except where it says that something is only tested.

The proofs are about the code that works out what happens. That the page calls it for the right
plant at the right time, and shows and obeys its answers, is only tested, except in the sentences that
begin "On the page". Those are proved of every handler and task, including any that's added later.

### Plants

1. **A dormant plant loses nothing.** No length of time changes it in any way, or wakes it.
2. **Only waking costs sugar.** It costs from 30% to 50% of a full store, or all that's left if
   that's less. A wet wick always wakes a dormant plant.
3. **New fronds start only after that's repaid.** A plant has a bud only if its store is full again.
   It makes sugar only while it's green and has light, so never at night. That daylight does make
   sugar is only tested.
4. **Each completed cycle adds one whorl if its bud is ripe,** scars or not. Otherwise it adds none.
5. **Only drying too fast scars a plant.** Each plant can bear to lose so much moisture in a tick.
   If a tick takes more, and leaves it too dry to be green, the excess adds up as strain. Enough
   strain scars a tip, one at most in each tick, and any more is carried over. A scar sets the bud
   back by at most 8% of a full one, and nothing else shrinks it while the plant is awake. It's only
   tested that a harsh rig does dry too fast, and that with good timing each species can grow for 14
   cycles without a scar.
6. **Nothing but a restore that you agreed to takes away a whorl, a scar or a cycle.** Old scars
   stay on their fronds, and each whorl and scar has the number of the cycle that made it. On the
   page, no other save loses any of a plant's past, and a restore comes only after a yes in a
   dialog.

The numbers for the weather, the rigs and the species are only tested.

### Time and care

7. **A tick passes for each whole quarter of an hour that you're away,** and the minutes left over
   are kept. If the clock is set back, no time passes, and the sill counts on from there. On the
   page, time is asked to catch up before any care, and before a plan is set or dropped. It's only
   tested that the page reads the clock correctly, and that it does catch up then, when it's opened,
   shown again or woken from sleep, and when a copy is restored.
8. **Watching is the same as staying away.** However the time is cut up, each plant ends the same.
9. **Left alone for 30 real days, every plant is dormant,** whatever its rig, its plan and the
   weather, and however often you look in.
10. **Care changes only the part that you chose.** It spills only what the saucer can't hold, and
    leaves the steps waiting. If it leaves the rig and the water as they were, as a click on the
    glass or a pour into a full saucer does, it changes nothing at all. Any other care restarts the
    30 days, which can change what the steps pour.
11. **No plant is hurried while you're answering a dialog.** The time-lapse is allowed while the
    plant in view is awake, and never while only another is. On the page, it asks for at most an
    hour at a stroke, and only after it has found no dialog open in its own window. It's only tested
    that it looks again each time, and adds no more than it asked for.
12. **A trip goes ahead without asking just if it's harmless,** which means that no plant gets a
    scar and each awake one gains a whorl. Otherwise it gives just the whorls and scars that you
    were shown and agreed to, and it doesn't go ahead if those are out of date. That the question
    which is checked is the one on your screen is only tested.

### Plans

13. **A plan that you set and leave alone does just what its preview showed.** Setting it gives the
    plant the draft's rig and water, a new 30 days, and its steps if it's then awake. The start
    spills what was said, and the other plants are untouched. If the preview is out of date, nothing
    changes. On the page, that's the only way to start a plan, unless a restored copy brings one.
    It's only tested that the preview which is checked is the one on your screen, that a draft stays
    with its plant, and that one which you don't set changes nothing.
14. **Time changes a rig, or adds water, only by the steps that you set, in order and each at most
    once.** A step is done at the end of the first tick in which its moment holds and no earlier
    step is still waiting, and it sees the water that the one before it left. It never pours more
    than you chose, and it spills just what its own saucer can't hold.
15. **A step that's dropped does nothing, so none wakes a plant.** A plant that goes dormant drops
    its steps, even any that's due just then. "Drop the plan" removes that plant's steps, and leaves
    the plants, their rigs and their water as they were.
16. **A plan makes all its pours if they'd leave the plant dormant within the days that it has
    left.** Counting those days down is only tested. So is which pours any other plan holds back,
    and how few, against a slow model that does each step by hand.

### What you're shown

17. **The forecast's moisture, time until dormancy, whorl and scars are just what leaving does.** If
    it has no red stretch, there will be no new scar. Each step is done at the time that it gives,
    one that has no time is never done, and none is shown pouring more than you chose. Its green
    time, where its red stretches fall, and each step's exact pours and spill are only tested.
18. **The journal and the spiral tell the true past.** The journal has a row for each completed
    cycle, latest first, with that cycle's whorl and scars. The spiral after a past cycle has just
    the whorls and scars that the plant had then. There and on the sill, each whorl has eight
    fronds, and each frond has just its own scars. The journal's green time and reasons, and the
    fronds' sizes and bearings, are only tested.
19. **Once the latest save is back, no welcome reports a whorl or a scar that the plant didn't
    get.** What's proved is that an unread welcome is kept for a changed sill only if the plants
    still have all that it found. It's only tested that a true one stays, and that one closes if a
    copy or the latest save replaces its plants. The window that keeps time then gives a new one, if
    you were away from those plants too.
20. **Closing a dialog never also cares for a plant, or closes the dialog under it.** A press is
    ignored if it begins within half a second and 100 pixels of the one that closed a dialog. One
    Escape closes only the dialog on top, even if it's held down. All of this is only tested.

No claim covers what a view shows or the canvas paints. Tests cover the controls, the gestures, the
wording, the chart, the hours that a draft offers, several windows at once and the keyboard's way to
each tooltip. They read a few of the pictures' pixels, and see that both are painted again after the
browser restarts its graphics. The rest was checked by eye.

### Saves

21. **A sill reads back as it was saved, and older saves still open.** One from an earlier release
    has no steps, or steps that don't pour, and if it's in another area of storage, it's never
    changed. Care and choices outlast a killed browser, and only one window saves by itself. All of
    this is only tested, as are offering unreadable saves and asking the browser to keep the plants.
22. **A save or a copy isn't read unless it passes these checks,** and nothing is repaired. Play is
    proved to pass all but the last.
    - Each plant is in its own pot, and its whorls, scars, sugar and cycles agree with each other.
    - It has no more strain than this cycle's scars could leave, no more earned sugar than its green
      time could make, and no more green time than the sill is old.
    - It has at most three waiting steps, each with from 0 to 6 pours, and any hour is a whole one.
      It has used from none to all of its 30 days. A dormant plant has no steps, and has used none.
    - The last visit was within 2^53 ms of 1970, which is some 285,000 years.
    - The sill is at most a million years old, or two million for the browser's own save.

### Where the proofs stop

The proofs on the page rest on Stet's experimental model of one. They're about one save at a time,
since a browser has no lock on its storage, and none says that a save stays saved. They let four
short functions use storage, which `app.stet` lists. Two save the sill, and that they save nothing
else is only tested. The others save your settings and ask the browser to keep the plants. Neither
is given the sill, but no proof sees which key a setting is saved under, or what the browser is
asked.

Time, care, starting a plan and dropping one are proved never to panic on any sill that can be read,
for nearly two billion years after. The other claims say nothing about a call that panics. `stet
prove` assumes that `ticked`, `lived`, `fates`, `forecast.of` and `preview` return. They take the
same ticks that the sill does.

## The code

    stet run --watch      # serves the page, and rebuilds it as you edit
    stet test --scripts   # runs the tests, which need Chromium, and Python for those in test/
    stet prove            # proves the claims

The page is all in `site/src`.

| Part | Files |
|-|-|
| The rules | `weather`, `species`, `plant`, `rig`, `plan`, `pot`, `sill`, `sill_proofs`, `trip`, `draft` |
| The parts of `pot` | `pot_water`, `pot_steps`, `pot_deadline` (the 30 days), `pot_time`, `pot_proofs` |
| What's said about them | `phase`, `forecast`, `axis`, `news`, `journal`, `words` |
| The picture's geometry | `rosette`, `scene`, `sky`, `gesture`, `blend` |
| Painting | `brush` and the `paint_` files |
| What's saved | `home`, `settings`, `unreadable`, `backup` |
| What changes it | `care`, `timekeeper`, `turns` (which window keeps time) |
| The views | `app`, `stage`, `watering_can`, `clock`, `vitals`, `controls`, `outlook`, `history`, `guide` |
| The views that others share | `forecast_views`, `weather_icon` |
| The dialogs | `planner`, `leaving`, `welcome`, `dialogs` (double taps and Escape) |

A rule is tested in the `.tests` file beside the code that has it. The two `_on_page.tests` files
try the pot's steps and its 30 days through the page, and `saves.tests` tries which saves can be
read. `helpers/` has what the tests share, and `golden/` has saves from earlier releases. The
scripts in `test/` try what only a real browser can show.

The page uses Stet's look, icons, tabs, dialog, toasts, tooltips and data table. It leaves out
`extra/zoomable`, since the whole plant is always in view and a drag moves the cover, and
`widgets/shortcuts`, since every action is a button that the keyboard can reach. The question about
leaving is an `AlertDialog`, since the text of a `dialog.confirm` can't change while it's open. A
draft's steps don't use `extra/sortable`, since they're added, changed and removed, but never moved.
