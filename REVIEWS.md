# Reviews

## 2027-01-09, at bd2de43

Measurements are in metres, across and then up. Unless it says otherwise, a case has a new wall of 8
by 6, the sample's parts, a painter of 170 cm and Avoid drips on.

### What was tried

- **The proved rules, in the built page in Chromium.** The sheets of 80 random plans, with ticked and
  overlapping scenes, agreed with a model written apart from the code: what's reached and unreachable,
  faces without a place, frames, jacks and floor that's off limits, and with the switch off, In comfort
  and the wall at risk.
- **The planner,** on 250 walls of up to 12 by 9 that are covered in scenes, some of them ticked. It
  never panicked, proposed an idle setup, or left out what a tower could reach. It was also stopped,
  and had the plan changed under it. On a wall of 20 by 12 with 40 scenes and 40 fine faces, Propose
  took 18 s and filling the gaps took 65 to 110 s, on a busy machine.
- **Entries,** by mouse and by touch: odd numbers, and a half-typed field followed by the tick, another
  item, another screen, Undo or Propose.
- **Saved work:** files that were cut short, out of range or edited by hand, two tabs, full storage, an
  unreadable plan, and replacing a plan and getting it back.

No wrong figure, lost work or panic was seen.

### Bugs

1. **With Avoid drips on, "Add a setup to spare my back" can take over 15 minutes.** It only showed on
   the largest walls, after 20 or more presses. Stop still works, and the plan is kept.
   - **Input.** A wall of 20 by 12, and the sample's parts with 12 tall frames and 6 of each brace. It
     has 20 scenes of 3.9 by 2.9, with their lower left corners at (4c + 0.1, 3r + 0.1), for c from 0 to
     4 and r from 0 to 3. Each has six fine faces of 0.3 by 0.4, for k from 0 to 5, at
     (4c + 0.3 + 0.5k + 0.1 × (2r mod 5), 3r + 2.2 − 0.1 × ((c + k) mod 4)). Press Propose, which gives
     44 setups in 23 s, and then spare his back again and again.
   - **Right answer.** A setup, or word that none was found, in seconds. The first 21 presses take 8 to
     10 s each, and with the switch off, a press on the plan of 68 setups takes 0.4 s.
   - **What it did.** Presses 22, 23 and 24 took 172, 93 and 226 s. Press 25, on those 68 setups, was
     still "Working it out…" after 15 minutes, when I gave up. Other runs shared the machine.
   - **A simpler input.** The same wall and parts, with one scene over all of it and no faces. After
     Propose, presses 1 to 52 take up to 5 s. Press 55 took 57 s on an idle machine, and found nothing.

### For the owner to decide

Each of these follows README.md or the ticket, but could hurt the painter.

1. **Once the floor serves all that's left, Propose keeps setups that aren't needed.** In the sample,
   tick all but The monks and Crosses. Propose says "There's nothing left that needs a tower", but the
   7 setups stay, and 6 of them paint nothing. The sheet still has them built, and asks to borrow all 8
   frames. That's just when the lender could have them back. Should Propose offer to remove them?
2. **A ticked scene under work that's left keeps the plan from ever being complete.** This is
   README.md's open question. Put a scene at 1.2–3.2, 4.0–5.8, and a ticked one at 1.2–3.2, 2.5–3.5.
   After Propose, the lower one is listed with 2.00 m² at risk. He can't say that it's dry or covered,
   and turning the switch off gives up the guard on the rest of the wall too.
3. **A fine face can count as painted when he hasn't painted it.** Only its own panel says so.
   - Tick a wall's only scene, and then draw a fine face in it. The page says "Everything is painted."
   - With the switch off, draw a scene at 0.2–7.8, 2.0–5.8, then a fine face at 2.0–2.4, 4.6–5.8, and
     then a smaller scene round the face, at 1.2–3.2, 4.0–5.8. Put one long bay at 1.0, with a platform
     at 4.0. The face is listed as too tall. Tick the large scene, and the plan is complete, though the
     wall under the face is still to be painted for the small one.
4. **A fine face that's outside every scene isn't kept from drips.** Put a scene at 1.2–3.2, 4.0–5.8,
   and a fine face at 2.0–2.4, 3.0–3.5. Give it two setups of one long bay at 1.0, with a platform at 2.0
   and then one at 4.0. The face is painted first and the scene above it next, but the plan is complete,
   with 0.00 m² at risk.
5. **A bay that straddles a high step has no warning about its braces,** as it has for a fixture. With a
   step at 1.8–2.6 that's 1.5 high, and a long bay at 1.0 with a platform at 4.0, the sheet doesn't
   mention the step.

## 2027-01-09, a second look, at 272b154

The code is as it was for the review above, so this one looked where that didn't. It was all in the
built page, in Chromium.

### What was tried

- **What leaves the page:** the sheet as a PDF, in dark mode, with a long name and with 37 setups, and
  the copied message.
- **Keys and pointers:** shortcuts behind dialogs and menus, double clicks, a pinch, and drawing while
  zoomed, on walls from 2 by 12 to 20 by 2, and in windows from a phone's to 1920 by 1000.
- **Text:** names in Amharic, with markup or control characters, or of 20,000 letters. Decimal commas
  in four languages, and a file with a byte order mark, opened twice.
- **The browser:** Propose while offline, storage that's blocked, a frozen tab, and Back to a page
  whose plan another tab had changed.
- **55 runs of 120 random clicks, drags and keys,** some with Undo or Delete in the middle of a drag.
  Each undid to its start, redid to its end, and gave the same sheet after a reload.
- **The planner, on 634 walls** of up to 11 by 9, with odd centimetres, up to six steps, short kits and
  setups of the painter's own. Filling the gaps twice, or after Propose, added nothing. Sparing his
  back never lowered In comfort, nor added to the risk with Avoid drips on. No answer took 2 s.
- **README.md's gap about a high step** above a tower's work. The risk that's left is listed.

No wrong figure or panic was seen.

### Bugs

1. **Undo stops after 200 changes, so a plan that was replaced can be lost.**
   - **Input.** Rename the sample's wall "Mine", choose Plan → Start a new wall, and agree. The page
     says "Undo brings your plan back." Make 200 changes, and then press Undo until it's disabled. I
     pressed the tall frames' + and − in turn. Typing the name and measurements of 40 items is as many.
   - **Right answer.** "Mine" comes back. README.md says "Every change can be undone until the page is
     closed or reloaded", and the dialog gives only that limit too.
   - **What it did.** Undo ended at "A new wall", with no word that anything had been dropped. With 199
     changes, "Mine" came back.
   - One change in a second tab also ends all Undo in the first, which neither of them mentions.
2. **Dragging something that isn't selected yet can put it 10 cm from where it was dragged.** I only
   saw it where a scroll bar takes up room, and comes up as the item is selected.
   - **Input.** The sample's Wall screen, in a window of 1366 by 650, with nothing selected. Press the
     mouse on Saint George, go 30 pixels straight down, come back to the same pixel, and let go.
   - **Right answer.** Nothing changes, as happens if the scene was selected first.
   - **What it did.** The scene went from 0.2–3.3 to 0.3–3.4 across, and that was saved. George's face,
     dragged in the same way, went from 1.5 to 1.6. At 1400 by 900, a drag of 20 cm down moved the
     scene 30 cm.
3. **A step that's in the way of a leg isn't named.** This is only wording.
   - **Input.** In the sample's setup 1, type 3.4 for Left leg at.
   - **Right answer.** The refusal names "Lower step". README.md says "One that's refused because
     something is in the way names that thing", and the sample has two steps.
   - **What it did.** It said "A leg would stand on the edge of a step."

### For the owner to decide

1. **Turning Avoid drips off and on again throws away the painter's order,** with no word. In the
   sample, tick Harag border, turn the switch on, and Propose. The plan is complete, with 4 moves. Turn
   the switch off to compare, and on again. It now has 5 moves and 0.89 m² at risk. Undo brings the
   order back, until a reload. Should it be kept if no setup changed meanwhile?
2. **Nothing tells him to work from the top down within one setup,** though "0.00 m² at risk" depends
   on it. On a new wall, draw Lower at 1.2–3.2, 2.0–3.9, and then Upper at 1.2–3.2, 4.0–5.8. Put one
   long bay at 1.0, with platforms at 2.0 and 4.0. The plan is complete, and the sheet lists the lower
   platform first, and Lower before Upper. If he follows that order, he paints above finished work.
3. **The copied message doesn't say that the plan is short.** In the sample, set the tall frames to 4.
   Four of the 7 setups are set aside, and 56% is reached. The message gives the other three as setups
   1 to 3, and reads like a whole plan. The sheet lists what's unreachable, but not what's set aside.
4. **A finger can't drag a platform up or down,** since that's kept for scrolling the page. On a phone,
   the caption still says "Drag the tower or a platform."
