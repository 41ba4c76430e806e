# The Plant That Waits

A houseplant for people who disappear for months. Three resurrection plants sit on a windowsill as
brown balls. Water unbends their fronds joint by joint, and the skill is in how gently you let them
dry again.

It's a web page that draws on a 2D canvas, written in Stet. Stet's pages are experimental, and this
one has been tried only in Chromium.

    stet run --watch    # serves the page
    stet test           # runs the tests, which need Chromium
    stet prove          # proves the claims

## How to use it

1. **Fill the saucer.** Press Pour, or the saucer itself. A wet wick wakes the plant, which costs sugar.
2. **Keep it green** until daylight has repaid that sugar and grown a new whorl to at least 50%.
3. **Arrange a slow goodbye.** Choose a saucer and wicks, and drag the glass cover or use its buttons.
   Curling too fast scars the tips, and each scar sets the new whorl back. The forecast shows what
   will happen if you touch nothing more.
4. **Leave.** Close the page, or press "Leave for 3 months". The whorl joins the spiral once the plant
   is dormant. Under the sill are a journal and the spiral as it was after each cycle.

While you watch a plant that's awake, an hour passes each second, for all three. While you're away,
an hour takes an hour. The plants are saved in your browser, and "Save a copy" keeps them in a file.

## The rules

These are proved, for the code in `plant.stet`, `pot.stet` and `sill.stet`:

- **A dormant plant loses nothing.** No length of time changes it in any way, or wakes it.
- **Left alone for 30 days, every plant is dormant,** whatever its rig and the weather.
- **Waking costs sugar:** from 30% to 50% of a full store, or all that's left if that's less.
- **New fronds start only after that's repaid.** A plant has a bud only if its store is full again.
- **Each completed cycle adds at most one whorl.** It adds one just if the bud is ripe when the plant
  goes dormant.
- **Old scars stay on their original fronds.** Neither time nor care changes or removes a scar or a
  whorl.
- **Gentle drying never scars.** A quarter of an hour in which a plant loses no more than its
  tolerance adds no scar.

These are only tested:

- Daylight makes sugar, fast drying does scar, and with good timing each species can grow for 14
  cycles without a scar.
- The forecast is just what leaving does.
- Real time becomes the right amount of the sill's time, even if the clock is set back.
- A scar is drawn on the frond that has it, and that frond keeps its bearing as the spiral grows.
- The controls, the gestures, the figures, the chart, the journal, saving and restoring.

Tests read a few of the pictures' pixels, and the rest was checked by eye.

## Where the brief was silent

- "Safely" means that a plant always reaches dormancy and can never die. Leaving it in a harsh rig
  can still scar it, as the forecast will have said.
- A cycle is successful if its bud is at least half grown at the end, scars or not. A smaller bud is
  lost. A fuller one makes longer fronds.
- A plant with too little sugar still wakes, so none is ever stranded. It has to refill its whole
  store before it buds.
- Each of the first ten new whorls makes a plant thirstier, more tender and dearer to wake.
- The species are real, but the numbers are made up. This isn't advice on growing them.

## The code

It's all in `site/src`.

| Part | Files |
|-|-|
| The rules | `weather`, `species`, `plant`, `rig`, `pot`, `sill` |
| What's said about them | `phase`, `forecast`, `news`, `journal`, `words` |
| The picture's geometry | `rosette`, `scene`, `sky`, `gesture`, `blend` |
| Painting | `brush` and the `paint_` files |
| The state | `home` |
| The views | `app`, `stage`, `clock`, `vitals`, `controls`, `outlook`, `history`, `guide`, `backup` |

The page uses Stet's look, icons, tabs, dialog, toasts, tooltips and data table. It leaves out
`extra/zoomable`, since the whole plant is always in view and a drag moves the cover, and
`widgets/shortcuts`, since every action is a button that the keyboard can reach.

Every frond is painted, so a very old plant animates less smoothly. One with 22 whorls ran at about
17 frames a second on a machine with no GPU.
