# Reviews

## 2027-01-09, at 6ebd0d7

**No bug found.** Some cases that follow README.md can still hurt a player, and are listed below for the owner.

### What was tried

The built page was played in Chromium, with a mouse, touch and keys.

- Sixty random sittings, over every mood, with wide, narrow and still sheets, poses at the ends, and strips both fair and refused. A separate model checked the circles, the figures and marks, the bars, the pairs, the print and the final mark, and each sheet with "This sheet only" on. It differed only in three prints, where a level exactly halfway between two was rounded the other way.
- Two tabs, a tab that was frozen, out of date or reached by Back, and storage that was full, freed, cleared or cut short. A save that fails is warned of.
- Damaged links, odd sitting numbers, double clicks, a held Enter, saving the portrait, and windows from 320 to 1920 pixels wide.
- The gaps that README.md names, over the first 1,000 sittings of each mood.

### For the owner to decide

The worst is first. "A whole roll" means pressing "Jiggle all" and sending every sheet, with the pose at rest and the contrast at 2. Counts are for patient, fussy and impossible, out of 1,000 each.

1. **The strips that the tip names can ruin the print.** Play a whole roll of sitting 173, fussy, and its print gets 75. Now send the six strips that the tip names, as "Next" has them, and the print gets 5. She wants Lips at +6 in a pair that hasn't been found, so both Lips strips tie, and she circles the first face. That moves the print's Lips from +8 to −7, and the last tip says to pose like it and keep within the green boxes. She does say that it may be all the same to her, but the print and the tip take no notice. Sitting 328, patient, falls from 65 to 36. The mark fell in 6, 22 and 57 sittings. Should a strip whose first face is circled move the print?
2. **The last tip sends half of a printed pair to the wrong side.** Play a whole roll of sitting 8, patient. Send a corner strip of Gaze and Lips, a level strip of each as suggested, and then the strips that the tip names. The print rightly has Lips at +6, and gets 98. But Lips' green box is −10 to −6, and the tip says "Keep a nudge within the open levels, in the green boxes." With Lips moved to −6, the portrait gets 0. Should the tip or the box leave out a printed pair's features?
3. **Pressing twice can get past a warning, and can't be undone.** With five sheets sent, press Enter twice on "New sitting", 0.15 s apart. The second press is taken as "Begin", and the sitting is gone. And on a 390 × 664 phone scrolled down 175 pixels, "Press the shutter" comes up exactly over "Take the portrait", so a second tap 0.45 s later ends the sitting. A quicker tap, a mouse's double click and a held Enter were all safe.
4. **"These go together!" can be wrong.** After a whole roll of sitting 273, patient, Pairs gives a glance right with pale cheeks, with no warning. She wants the reverse. After one of sitting 206, patient, the print has Brow height with Lips, which is no pair of hers, and gets 9. A false pair was printed in 8, 25 and 18 sittings. README.md gives such rates, but Pairs doesn't.
5. **The tip can say to turn down half of a pair that isn't printed yet,** which helps to keep it hidden. In sitting 10, patient, "Jiggle all" and one sheet get "Blush: she clearly cares… turn its jiggle down". She wants Blush only with raised brows. A player who kept obeying that tip was told so in 25, 21 and 57 sittings.
6. **With "This sheet only" on, the tip can point at bars that aren't there.** In sitting 8, patient, send four sheets with "Jiggle all" and a fifth with Smile still. Put Smile's jiggle back to 10, and turn the switch on. Smile says "untested", while the tip says to pose it at its red bars. Also, moving a slider in another tab turns this one back to the latest sheet, and the figures with it.
7. **A killed browser loses recent moves,** as README.md says. Killing it two seconds after the portrait lost that and all four sheets, with nothing said on reopening.

## 2027-01-09, a second review, at efc1b9e

**Four bugs found, all in the page and none in her rules.** The first can cost a player the mark. The seven cases above are still open.

### What was tried

This review looked at how the built page meets the browser. It all ran in Chromium, with touch and high contrast emulated, and not on a real phone.

- Scrolling by touch, clicking each bar of a slider, and double presses on buttons that scroll the page or close a dialog, in five sizes of window.
- A restart of the browser's graphics process, high contrast, site data that's blocked, and Back to a page that has to load again after its sliders were moved elsewhere.
- Twelve random sittings of 90 steps each, with reduced motion, and with a strip's choices made by keyboard. Each strip was sent as its fields said. At 72 points the text, controls, bars and pictures were compared with a fresh tab's, and differed only in a strip that hadn't been sent.
- Starting the same sitting again, a minute of twitching, and the last sheet of a roll on a processor four times slower. The longest pause was 0.35 s.

### Bugs

The worst is first.

1. **On a phone, scrolling the page changes the pose.**
   - *Input:* On a 390 × 664 touch screen, open sitting 8, patient. Press "Jiggle all", send all eight sheets, and press "Pose like the print". In the studio, put a finger on Smile's bars, a fifth of the way along and well away from the handle, and drag straight down to scroll. Take the portrait.
   - *Right:* The page scrolls, Smile stays at +7, and the portrait gets 85, as it does without the swipe. The player didn't pose anything, and on a phone they have to scroll past the sliders to get from the sheet to the darkroom.
   - *Seen:* The page scrolls, and Smile also jumps to −6. That's saved, with no notice and no Undo, and the portrait gets 35. The face does show the frown, but the old level is gone. Jiggles move too: one swipe took Lips from ±10 to still. Of 40 vertical swipes that began at random places in the list of features, 23 changed a slider.
2. **If the browser's graphics restart, the pictures go blank, and "Save the portrait" saves an empty file.** A driver's reset can do that, and a phone may when it's short of memory.
   - *Input:* In a Chromium that draws canvases through its graphics process, open sitting 8 with four sheets sent. End that process, here by the DevTools command `Browser.crashGpuProcess`, and wait. Do the same after a portrait, and then press "Save the portrait".
   - *Right:* The pictures come back once the browser has restored the canvases, and the file has the portrait.
   - *Seen:* The browser restores them, but the 24 faces, the three plates, the print and the photographer stay blank, with six circles around nothing. The saved file is 800 × 800 and wholly transparent, and nothing warns of it. A reload brings the portrait back, but not once another sitting has begun.
3. **In high contrast, all 18 of the studio's sliders are invisible.**
   - *Input:* Open any sitting with forced colors on, light or dark, as a Windows contrast theme has them.
   - *Right:* The sliders show, as Contrast's does. They're how the game is played.
   - *Seen:* There's no track, handle or amber range, but only words and numbers around an empty space. Pairs also doesn't show which square is picked.
4. **Starting the same sitting again keeps parts of the last one.** This is a small one.
   - *Input:* In sitting 8, patient, press "Jiggle all" and send a sheet. Under Strips, choose Head tilt, and don't send it. Start sitting 8, patient, again, press "Jiggle all" and send all eight sheets.
   - *Right:* A corner strip of Gaze and Lips is ready, as it is after a reload. The tip names it, and README.md says that the next strip starts as the one that a tip would name.
   - *Seen:* The abandoned sitting's Head tilt strip is ready instead. Likewise, leave the last look open, take the portrait in another tab, and start that sitting again in the first. It begins with "Hold it right there" already open.

### For the owner to decide

- **A double press on "Not yet" can move the slider behind it.** In sitting 8 with three sheets sent, it moved Eyes from 0 to −3 in a 720 × 450 window, and Brow slant to −4 on a 664 × 390 phone. There's no Undo. Should a press be ignored just after a dialog closes?
