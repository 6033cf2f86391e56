# Reviews

## 2027-01-09, at 6ebd0d7

**No bug found.** Some cases that follow README.md can still hurt a player, and are listed below for the owner.

### What was tried

The built page was played in Chromium, with a mouse, touch and keys.

- Sixty random sittings, over every mood, with wide, narrow and still sheets, poses at the ends, and strips both fair and refused. A separate model checked the circles, the figures and marks, the bars, the pairs, the print and the final mark, and each sheet with "This sheet only" on. It differed only in three prints, where a level exactly halfway between two was rounded the other way.
- Two tabs, a tab that was frozen, out of date or reached by Back, and storage that was full, freed, cleared or cut short. A save that fails is warned of.
- Damaged links, odd sitting numbers, double clicks, a held Enter, saving the portrait, and windows from 320 to 1920 pixels wide.
- The gaps that README.md names, over the first 1,000 sittings of each mood.

### For the owner to decide

The worst is first. "A whole roll" means pressing "Jiggle all" and sending every sheet, with the pose at rest and the contrast at 2. Counts are for patient, fussy and impossible, out of 1,000 each.

1. **The strips that the tip names can ruin the print.** Play a whole roll of sitting 173, fussy, and its print gets 75. Now send the six strips that the tip names, as "Next" has them, and the print gets 5. She wants Lips at +6 in a pair that hasn't been found, so both Lips strips tie, and she circles the first face. That moves the print's Lips from +8 to −7, and the last tip says to pose like it and keep within the green boxes. She does say that it may be all the same to her, but the print and the tip take no notice. Sitting 328, patient, falls from 65 to 36. The mark fell in 6, 22 and 57 sittings. Should a strip whose first face is circled move the print?
2. **The last tip sends half of a printed pair to the wrong side.** Play a whole roll of sitting 8, patient. Send a corner strip of Gaze and Lips, a level strip of each as suggested, and then the strips that the tip names. The print rightly has Lips at +6, and gets 98. But Lips' green box is −10 to −6, and the tip says "Keep a nudge within the open levels, in the green boxes." With Lips moved to −6, the portrait gets 0. Should the tip or the box leave out a printed pair's features?
3. **Pressing twice can get past a warning, and can't be undone.** With five sheets sent, press Enter twice on "New sitting", 0.15 s apart. The second press is taken as "Begin", and the sitting is gone. And on a 390 × 664 phone scrolled down 175 pixels, "Press the shutter" comes up exactly over "Take the portrait", so a second tap 0.45 s later ends the sitting. A quicker tap, a mouse's double click and a held Enter were all safe.
4. **"These go together!" can be wrong.** After a whole roll of sitting 273, patient, Pairs gives a glance right with pale cheeks, with no warning. She wants the reverse. After one of sitting 206, patient, the print has Brow height with Lips, which is no pair of hers, and gets 9. A false pair was printed in 8, 25 and 18 sittings. README.md gives such rates, but Pairs doesn't.
5. **The tip can say to turn down half of a pair that isn't printed yet,** which helps to keep it hidden. In sitting 10, patient, "Jiggle all" and one sheet get "Blush: she clearly cares… turn its jiggle down". She wants Blush only with raised brows. A player who kept obeying that tip was told so in 25, 21 and 57 sittings.
6. **With "This sheet only" on, the tip can point at bars that aren't there.** In sitting 8, patient, send four sheets with "Jiggle all" and a fifth with Smile still. Put Smile's jiggle back to 10, and turn the switch on. Smile says "untested", while the tip says to pose it at its red bars. Also, moving a slider in another tab turns this one back to the latest sheet, and the figures with it.
7. **A killed browser loses recent moves,** as README.md says. Killing it two seconds after the portrait lost that and all four sheets, with nothing said on reopening.
