# Reviews

## 2027-01-08, at 8bf4603

One bug, which only plans that hold back pours can meet. Each case starts on a new sill at Day 1, 09:00,
with Real time chosen. "The long plan" is for the Iwahiba. Its start is the tin pan, one wick, the cover
shut and six pours, and its three steps are each the same again, when the saucer is empty.

### Tried

All on the built page in Chromium, and not on a real phone.

- 182 random plans, set in the dialog and then lived through absences, reloads, copies and trips. Their
  times, spills, whorls, scars and sugar agreed with a separate model of the rules. In that model, the
  ticket's old Sanjeevani can gain a whorl without scars on all 23 mornings.
- Changing and removing earlier steps, the keyboard, double clicks and taps, a welcome on top of a
  draft, and replacing the sill and getting it back.
- 23 odd copies, such as cut short, nested, or with bad pours or huge dates. None did harm.
- Two windows, a killed browser, full storage (the page says that it couldn't save), and a window left
  open from before steps could pour (it doesn't save over them).

### Bug: a click on the glass, which moves nothing, can turn a safe plan into one that scars

- **Input:** Set the long plan, and come back 48 hours later. The forecast gives "a new whorl at 100%
  and no new scars", with step 3 pouring 200 ml. Click once on the glass, without dragging it. Close
  the page for three months.
- **Right answer:** a whorl at 100% and no scars, as there is without the click. The rig, the water and
  the steps are all as they were, and a plan that's left alone must do what its preview showed.
  stage.tests says that a click on the glass does nothing.
- **What it did:** step 3 poured 300 ml, and the Iwahiba curled up "with a new whorl at 68% and 4 new
  scars". The forecast changed at the click, but nothing said why. Pressing "Shut", which is already
  chosen, changes it in the same way.

### For the owner to decide

README.md names each of these gaps, and each can hurt a player.

1. **Should the 30 days overrule the pours that were chosen?** The ticket doesn't ask for that. Set on
   Day 11 at 09:00, the long plan holds back 50 ml, and its preview has a whorl at 60% and 5 scars. In
   my model, all its pours give 100% and no scars, in 31 days. Real care also restarts the 30 days, so
   it can change what a step pours weeks later.
2. **Should a step that's done leave an open draft?** Set the ticket's refill plan, open the dialog at
   23:00, and press "Set it" at 23:15 with nothing edited. Step 1 has poured its 200 ml, and is now
   waiting to pour them again. The preview shows its new time, but not that it was already done.
3. **Should "stopped being green" wait again after a refill,** as "empty" does? Start with the ticket's
   open rig and two pours. At that moment, have step 1 pour six, and step 2 change to the gentle rig.
   Both are done at Day 2, 08:00, and half of the refill is spilled. The preview says so.
4. **Should the time-lapse run while nobody's looking at the plant?** At the pace that a new sill has,
   I set the open rig and six pours, and scrolled to the guide. The plant had 13 scars 84 seconds later.
   It also runs behind an open dialog, while a second window is in use.
5. **Should a clock that's put right count as an absence?** Setting it back a year and then forward
   again took that same plant straight to "You were away for 12 months" and 13 scars.

### Also noticed

- On a touch screen that's 320 px wide, the water's figure runs off the page, and the dialog sits a few
  pixels off the screen. From 360 px it all fits.
- A plant with 152 whorls is drawn at under 4 frames a second here, with no GPU.
