# Reviews

## 2027-01-08, at 8bf4603

One bug, which only plans that hold back pours can meet. Each case starts on a new sill at Day 1, 09:00,
with Real time chosen. "The long plan" is for the Iwahiba. Its start is the tin pan, one wick, the cover
shut and six pours, and its three steps are each the same again, when the saucer is empty.

### Tried

All on the built page in Chromium, and not on a real phone.

- 182 random plans, set in the dialog and then lived through absences, reloads, copies and trips. Their
  times, spills, whorls, scars and sugar agreed with a separate model of the rules. In that model, the
  ticket's old Sanjeevani can gain a whorl without scars on all 23 mornings.
- Changing and removing earlier steps, the keyboard, double clicks and taps, a welcome on top of a
  draft, and replacing the sill and getting it back.
- 23 odd copies, such as cut short, nested, or with bad pours or huge dates. None did harm.
- Two windows, a killed browser, full storage (the page says that it couldn't save), and a window left
  open from before steps could pour (it doesn't save over them).

### Bug: a click on the glass, which moves nothing, can turn a safe plan into one that scars

- **Input:** Set the long plan, and come back 48 hours later. The forecast gives "a new whorl at 100%
  and no new scars", with step 3 pouring 200 ml. Click once on the glass, without dragging it. Close
  the page for three months.
- **Right answer:** a whorl at 100% and no scars, as there is without the click. The rig, the water and
  the steps are all as they were, and a plan that's left alone must do what its preview showed.
  stage.tests says that a click on the glass does nothing.
- **What it did:** step 3 poured 300 ml, and the Iwahiba curled up "with a new whorl at 68% and 4 new
  scars". The forecast changed at the click, but nothing said why. Pressing "Shut", which is already
  chosen, changes it in the same way.

### For the owner to decide

README.md names each of these gaps, and each can hurt a player.

1. **Should the 30 days overrule the pours that were chosen?** The ticket doesn't ask for that. Set on
   Day 11 at 09:00, the long plan holds back 50 ml, and its preview has a whorl at 60% and 5 scars. In
   my model, all its pours give 100% and no scars, in 31 days. Real care also restarts the 30 days, so
   it can change what a step pours weeks later.
2. **Should a step that's done leave an open draft?** Set the ticket's refill plan, open the dialog at
   23:00, and press "Set it" at 23:15 with nothing edited. Step 1 has poured its 200 ml, and is now
   waiting to pour them again. The preview shows its new time, but not that it was already done.
3. **Should "stopped being green" wait again after a refill,** as "empty" does? Start with the ticket's
   open rig and two pours. At that moment, have step 1 pour six, and step 2 change to the gentle rig.
   Both are done at Day 2, 08:00, and half of the refill is spilled. The preview says so.
4. **Should the time-lapse run while nobody's looking at the plant?** At the pace that a new sill has,
   I set the open rig and six pours, and scrolled to the guide. The plant had 13 scars 84 seconds later.
   It also runs behind an open dialog, while a second window is in use.
5. **Should a clock that's put right count as an absence?** Setting it back a year and then forward
   again took that same plant straight to "You were away for 12 months" and 13 scars.

### Also noticed

- On a touch screen that's 320 px wide, the water's figure runs off the page, and the dialog sits a few
  pixels off the screen. From 360 px it all fits.
- A plant with 152 whorls is drawn at under 4 frames a second here, with no GPU.

## 2027-01-08, again, at 390f44a

Four more bugs, all in the page and none in the plants' rules. The code hasn't changed since the review
above, so its bug and its questions are still open. Each case starts on a new sill at Day 1, 09:00, with
Real time chosen and Rose of Jericho in view.

### Tried

All on the built page in headless Chromium, with touch emulated and absences made by moving its clock.

- Some 1,500 random presses of care by hand, on all three plants, over 135 cycles and 62 trips or long
  absences. Each ended as forecast, leaving asked just when it should, no dormant plant changed while
  away, and no whorl or scar was lost.
- Double clicks on the buttons that close dialogs, at over 20 window sizes. Escape with two dialogs
  open, a draft left open past midnight, and a drag that ends off the picture.
- A killed browser, opened again minutes or months later: slowly, closed again at once, and in several
  tabs or windows. The latest save always came back.
- Back to a page that the browser had kept, a frozen tab, plain HTTP, blocked storage (the page says that
  it couldn't save), an unreadable save in full storage (it's kept and offered), and a GPU restart.
- The journal's sorting and the spiral's slider at 130 cycles, and after restoring shorter histories.

### Bug 1: a double tap on a dialog's button also pours, which can wake a plant and scar it

- **Input:** In a window of 820 × 1180, as on an upright tablet, press "Leave for 3 months". Double-tap
  or double-click "Back to the sill", about 0.1 s apart. Close the page for three months.
- **Right answer:** the welcome closes, and the plant stays dormant with 100% sugar, as it does after one
  tap. Nobody chose to pour, and a dormant plant loses nothing. Where one of the page's buttons lies
  under a dialog's, the second tap is ignored.
- **What it did:** the second tap reached the saucer in the picture, and poured 50 ml. The plant woke,
  its sugar fell to 70%, and it curled up "with no new whorl and 1 new scar", which it keeps for good.
- "Stay" does it too. With 100 ml in the bowl, a double tap there made it 150 ml, and the forecast went
  from no scars to 2. Both buttons also poured at 768 × 1024 and 810 × 1010, but not at the phone and
  laptop sizes that I tried.

### Bug 2: after a crash, the welcome can report 13 scars that the plant doesn't have

- **Input:** Choose the tin pan and the cover off, pour six times, and quit the browser. Open the page
  again, press "Ajar", and kill the browser a second later. Three months on, open the page in two windows
  within half a second of each other, as a browser might when it restores a session.
- **Right answer:** any welcome says "a new whorl at 78% and no new scars". That was the forecast, and
  it's what happened. README.md allows an older sill only "for a moment".
- **What it did:** one window said "Curled up, with no new whorl and 13 new scars", over a plant with 3
  whorls and 0 scars, and still said so 30 seconds later. That happened in all 14 tries. The saved plant
  was right. So was the welcome with one window, with two tabs, or with the windows a second apart.

### Bug 3: Escape on a second welcome throws away the draft under it

- **Input:** Draft the ticket's refill plan, and leave the dialog open. Come back after 3 hours, and press
  Escape once to close the welcome. Touch nothing else, come back after 3 more, and press Escape once.
- **Right answer:** the welcome closes and the draft is still there, as it was the first time. README.md
  says that a draft stays as you left it, and planner.tests that it outlasts the welcome.
- **What it did:** that one press closed both dialogs. "Plan a goodbye" then opened with no steps. The
  draft survives if another key is pressed between the two absences, or if "Back to the sill" is used.

### Bug 4: both pictures stay blank after the browser's GPU process restarts

- **Input:** Open the page with accelerated canvases, and restart the GPU process, as a driver's reset
  does. I used SwiftShader, and DevTools' `Browser.crashGpuProcess`.
- **Right answer:** the plant is painted again once the browser gives the canvases back, which it did.
- **What it did:** the sill and the spiral were both empty 30 seconds later. The sill came back at the
  next tick, which can be 15 minutes off. The spiral stayed empty through that and a pour, until another
  plant was chosen. Nothing saved was lost.

### For the owner to decide

6. **Should watching one plant hurry another into scars?** README.md says that the time-lapse runs for all
   three. Set the refill plan, give the Iwahiba the open rig and six pours, and watch Rose of Jericho on
   Fast. The Iwahiba had 13 scars 25 seconds later. A trip would have asked first, but here the only
   warning is the small word under its tab.
