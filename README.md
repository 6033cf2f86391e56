# The Photographer's Perfect Smile

A fussy photographer wants one particular expression, and can't describe it. You send her sheets of randomly twitching faces, and she circles her favorites. Subtract the rejected faces from the circled ones, and what she wants comes up out of the noise.

It's a web page that draws on 2D canvases, written in Stet. Stet's pages are experimental, and this one has been tried only in Chromium.

    stet run --watch    # serves it at http://127.0.0.1:8080
    stet test           # most page tests need Chromium
    stet test --scripts # the scripts in test/ need Python 3 as well
    stet prove

## How to play

1. In the studio, pose each of the nine features, and choose how far it jiggles.
2. Send her a sheet of 24 faces. She circles six.
3. Read the evidence. Each slider has its feature's average, the darkroom subtracts the faces as pictures, and Pairs finds the features that she likes only together. The print is the best guess so far. Turn on "This sheet only" to see what one sheet says by itself.
4. Hold still what you've learned, so that her quieter wishes get a say, and send more sheets. Keep a pair swinging while it may be reversed.
5. Ask her directly with a test strip, to settle a pair's corner or to narrow down a level.
6. Take one portrait. She marks it out of 100, and shows you what she wanted.

Her mood sets how many wishes she has and how much film you get. The browser keeps your sitting, and a link such as `?sitting=42&mood=fussy` gives a friend the same one.

## Reading one sheet by itself

Early, wide sheets can swamp the narrow ones that follow. While "This sheet only" is on, by the darkroom's average, the plates and their counts, and each slider's figure, mark and bars, go by just the sheet that's on show. They're worked out as for the whole roll, with the same thresholds, and the darkroom and the studio each name the sheet. A feature of a printed pair still says "in a pair!", with the sheet's own figure.

A slider says "untested" only if its feature varied on no judged sheet, with the switch on or off. Any other feature with no figure for the sheet on show says "not tried here", or just "in a pair!" if it's in a printed pair.

The switch changes only what's shown. The print, Pairs, the strips, the open levels, the tips and the count of faces judged go by every sheet, and her circles and the mark are the same either way.

It works after the portrait too. It's off at first, after a reload and in a new sitting. It isn't work, so it never makes a link warn, and other tabs don't follow it.

## When a pair may be reversed

She half likes a pair's reverse, so a pair can be clear before its corner is. A clear pair is *settled* when its favorite corner's rate leads the diagonally opposite corner's by at least 2 × √(3/16 × (1/m + 1/n)), where m and n are the faces shown in those two corners. Exactly that lead counts. A corner strip settles it too. Otherwise it *may be reversed*, and Pairs says so. The print counts such pairs among those that it has printed. In place of fine-tuning, the tip suggests a corner strip of the strongest of those, or with no strip left, keeping it swinging.

Even a pair that its counts have settled is sometimes reversed. For a player who jiggles everything for a whole roll, over every number and mood, that was 131 of 5,600 settled pairs, or about one in 43. It ran from one in 106 when she's patient to one in 22 when she's impossible. The other 21,658 printed pairs had the warning, and 4,853 of those were reversed, or about two in nine.

## Test strips

Every sitting has six, under Strips in the darkroom. They use no film, and can be sent until the portrait. A strip is four faces in the current pose, with no jiggle, and she circles the best one, or the earliest of those that tie. An untested feature or pair, or a repeated level, is refused, and that spends nothing.

A *level strip* shows one feature at four levels, lowest first. It rules out each level that's nearer to a rejected face's than to the circled one's, or just as near to an earlier rejected one's. The levels that no strip has ruled out are *open*, and the feature's slider shows them. They're where she wants it *if* she wants it by itself, so if none is open, she doesn't.

Her circles can't show a tie. So a feature's level strips *count* only once she has circled a face other than the first on one of them, and from then on they all do. The print then moves a level that's been ruled out to the nearest open one, at any contrast. Until then, or with none open, it goes by the averages, and a printed pair's corner still comes first. The limit is that a true first choice looks like a tie, so it narrows the green box and leaves the print alone. To have it count, send a strip whose first level is well below the one that she chose.

A *corner strip* shows two features at −6 and +6, in the order of the corners under Pairs. It never makes a pair clear, since two separate wishes have a best corner too. But whenever that pair is clear, it's settled, and the corner circled on its latest strip is its favorite.

Strips stay out of the averages, bars, plates, marks, corner counts and the count of faces judged, and later sheets are as they would have been.

Once the film is gone, the tip names the next strip, while one is left. That's the strongest printed pair that may be reversed. Failing that, it's the feature with a "?" or "!", outside the printed pairs, that has the most open levels, two at least. The stronger wins a tie. With no strip to name, "That's all the film" warns of each printed pair that may be reversed. It also says to keep a nudge within the green boxes, and names just the features whose strips count, that have an open level, and that are outside the printed pairs. With none, it leaves that out. The last look before the portrait says how many strips are unused, if any are.

Strips help most when she has few wishes. These are the print's marks over the first 300 sittings, for a player who jiggles everything for a whole roll, and then sends each strip that the tip names, at the suggested levels.

| Mood | Mean before the strips | Mean after | Sittings that get 100 |
|-|-|-|-|
| Patient | 76 | 96 | from none to 255 |
| Fussy | 73 | 89 | from none to 99 |
| Impossible | 61 | 69 | from none to 1 |

## Fingers, presses and the browser

A swipe that scrolls leaves every slider, and what's saved, as it was. So does a finger that only stops a coasting page. A tap sets a slider when the finger lifts, and a sideways drag as it goes. A drag that the browser cuts short is put back.

For 0.6 s after their dialog opens, "Begin" and "Press the shutter" do nothing, and a press that starts in that time doesn't count when it's let go. "Begin" waits again if the tab turns out to be out of date, since its warning is then a new one. For 0.6 s after any dialog closes, no click or tap moves a slider, whether on the slider, on a button that poses or jiggles, or on Undo. The keys still work then, and cancelling always works at once.

In high contrast, the sliders, their ranges and boxes, the picked square and the favorite corner of Pairs, the roll of film and the meters are drawn in the system's colors.

If the browser's graphics restart, each picture is painted again as soon as the browser has restored its canvas. "Save the portrait" paints its own copy, and says so if it couldn't.

## What's kept

The browser keeps the sitting, its strips and its sliders. A sitting that was saved before there were strips has all six. It also keeps the contrast, which starts at 2, is shared by every tab, and carries into the next sitting. The contrast isn't work, so changing it never makes a link or a new sitting warn.

If the contrast can't be saved, the page warns, and it holds in that tab.

## Limits

- A tip can say to turn down half of a pair that isn't printed yet, or spend strips on a feature whose strips tie.
- The tips that say "red bars" go by the whole roll, while the bars on show may be one sheet's.
- Starting the same sitting again keeps the last one's unsent strip. It also reopens a last look that was open when another tab took the portrait.
- A move in another tab turns this tab back to the latest sheet.
- A first sitting in which nothing but the contrast or "This sheet only" has been touched may be forgotten at a reload.
- A browser that's killed may lose its last minute of moves.

## The rules, and how each is checked

### Proved

The claims are in site/src/rules, apart from those in drawing/plate.stet, advice.stet and app.stet. Two gaps apply to every rule below.

- **The page itself is only tested.** That's all that it draws and says, and its giving the rules the right things: your sliders as they're set, the sheet on show, and every sheet and strip but those that she's still circling.
- **The statistics are only tested.** Counts and totals are proved, but not the averages, rates and strengths that are worked out from them, nor what the contrast does. A *strength* is how far a result stands out from chance.

#### Her taste

- **It's fixed.** It depends only on the sitting's number and her mood, and it decides every circle. No sheet, strip or portrait changes it, or changes her earlier circles.
- She always wants some smile, and no feature is in two of her wishes. That each mood has as many wishes as the page says is only tested.
- If she wants a feature by itself, a nearer level pleases her more. A pair pleases her fully when both features are 6 levels her way, half as much when both are 6 the other way, and not at all while either is at rest. Other features make no difference to her. Just what a miss costs, and adding up her wishes, are only tested.
- The page can't see her taste before the portrait, or have her judge a sheet or a strip for free. It's no secret from a player who plays the same number again.

#### Sheets and strips

- **She circles exactly the best quarter of a sheet.** Of two faces that tie, she takes the earlier.
- No feature on a sheet strays further from its pose than its jiggle. That it strays at all, and evenly, is only tested.
- A sheet is accepted exactly when there's film left and no portrait.
- **She circles the best face of a strip,** and the earliest of those that tie. Its faces are the pose, with just one feature at four levels, lowest first, or two features in their four corners.
- A strip is accepted exactly when one of the six is left, there's no portrait, a sheet has tested its feature or pair, and no level is repeated. It uses no film and changes no sheet, and one that's refused spends nothing.
- **If she wants a feature by itself, no strip rules out the level that she wants.** But a strip can rule out her level for half of a pair. The open levels are exactly those that the rule under "Test strips" leaves, and they're one unbroken run. Which levels are suggested is only tested.

#### The evidence

- **The average uses only faces that she has judged.** A feature's figure and its bars come from exactly the circled and the rejected faces of the sheets on which it varied. Neither of those two piles is ever empty.
- **A feature that never varied is untested,** and no other is. The print leaves it at rest and out of every pair, and "Pose like the print" leaves its slider alone.
- The plates count every circled and every rejected face of the sheets being read.
- **"This sheet only" reads just one sheet,** or none if she hasn't judged it. With the switch off, every sheet is read. The figures, the bars and the plates then follow the rules above for those sheets. No sheet, strip or portrait is mistaken for a new sitting, which would turn the switch off. That a new sitting does turn it off, and that the switch leaves her circles, the print, the tips and the mark alone, are only tested.
- A pair is tested exactly when both of its features went to both sides of rest on one sheet. Each corner counts exactly the faces in it on such sheets. Every tested pair is listed, with the strongest first.
- A feature gets a "?" at a strength of 2 and a "!" at 3. A pair is a hunch at 2.3 and *clear* at 3.3, but is neither until she has seen all four of its corners. No strip changes a pair's counts or strength.
- A pair's favorite corner is one that she circles at the highest rate. But if the pair is clear and has had a corner strip, it's the corner that she circled on the latest.
- Only a clear pair with no corner strip gets the warning "may be reversed". It always gets it unless its favorite corner is ahead of the opposite one. How far ahead that has to be is only tested, and a pair with no warning can still be reversed.

#### The print and the tip

These say how the evidence is used. They don't say that the print is what she wants, or that following the tip improves it.

- The print has only clear pairs, each in its favorite corner, and no two that share a feature. A clear pair is left out only for one that shares a feature and is at least as strong.
- Every other tested feature goes where its averages put it. **If she has only ever circled the first face on its level strips, it stays there.** Otherwise it goes on to the nearest open level, if there is one.
- The tip "To fine-tune…" never comes while a printed pair has the warning, and the tip to turn down one feature's jiggle never names half of a printed pair. Which tip does come, and which strip or green boxes it names, are only tested.

#### The portrait, Undo and saving

- Only the first portrait counts. Its mark is the share of her displeasure at a blank face that it removes, rounded down. It's 100 exactly when every wish is met, as they are by her ideal face. A face that she prefers never gets the lower mark.
- Undo puts back each pose or jiggle that the button moved, and no other slider.
- Only one function overwrites the saved sitting, so saving the contrast can't. That it refuses a tab that's out of date, that the browser keeps the sitting, and that only a new sitting erases it, are only tested.

### Checked as it runs

The proofs are about calls that return, and don't show that nothing panics. An index, a sum or a range that the compiler couldn't prove safe is checked on each call. Saved text is checked as it's read, and a new sitting starts if it's damaged.

### Only tested

- The strengths, against figures worked out by hand and a plain count. A feature that she ignores gets a mark about one time in twenty. Simulated players check that the print gets near her ideal, and that care beats idly jiggling everything.
- That a corner strip of a pair that she wants finds its corner, in any pose. The strip and the green boxes that the tip names are compared with a slow model, and the strip is never one that would be refused.
- Saving, the contrast, links, two tabs at once, and each kind of move in a tab that has missed another's. Saved texts with and without strips, a few tastes and a fingerprint of 150 whole sittings are written out in the tests, so that old sittings and links keep their meaning.
- One whole sitting is played with "This sheet only" on and again with it off, and has the same circles, prints, Pairs, strips, tips, mark and saved text. What each slider says is checked for every way of varying on three sheets. Other tests take the switch through reloads, links, new sittings and a second tab.
- All that the page shows. Page tests read back the circles, the marks and some pixels of the canvases. One plays a whole roll, and adds up each average, each bar, the print and one pair's corners from the contact sheets. Another checks that none of the evidence moves while she's circling a sheet or a strip.
- Swipes from every slider, straight and on a slant, with touch emulated. No real phone has been tried.
- Each way of pressing "Begin" and "Press the shutter", just before 0.6 s and at it, and a click or a tap on each slider and posing button after each dialog.
- High contrast, light and dark. A script has Chromium emulate it, and reads the sliders and Pairs back from the screen.
- A restart of the graphics. A script ends Chromium's graphics process on each screen, and compares every picture, and the saved file, with what it was.
- A script checks that each style for hovering has one for the keyboard's focus beside it. What those styles look like isn't tested.

The marks are statistics, and so can be wrong. Now and then chance earns a "!". For a player who jiggles everything and sends no strips, about one printed pair in five is in its reversed corner, and about one in seventy is no pair at all. With a new random pose on each sheet, as many as one in seven is no pair.

## Where the brief was silent

- A feature "varied" if two faces on one sheet differed in it. Moving its pose between sheets doesn't test it, since she never had the choice.
- A feature's average leaves out the sheets on which it was held still. With "This sheet only" off, the darkroom's three plates use every judged face, and a line that never varied on a sheet cancels there.
- With "This sheet only" on, the preview, and a sheet that she's still circling, have no judged faces, so the plates are blank and no feature has a figure.
- A new sitting turns the switch off whichever tab starts it, even with the same number. But a tab can't tell that another has restarted a sitting in which nothing had been sent or taken.
- The twitching preview is never judged or counted. A sheet's faces are drawn when it's sent.
- She always wants some smile. A pair pleases her fully once both features are 6 levels her way, and half as much if both are reversed.
- A sheet with nothing jiggling can be sent, after a warning. She circles the first six.
- When she circles the first six of a sheet that varied, she says that it may be all the same to her, or may be luck. The circles can't show which.
- A slider says nothing about open levels until a strip has ruled some out.
- The suggested levels are spread over the open ones, or over just those on the side that she leans to, if the feature has a mark and four are open there. Once four or fewer are open, the suggestion has them all.
- Looking at a strip again shows its choices, and "Ask the same again" sends those in the current pose. "Next" starts with the strip that a tip would name.
- A strip can be sent while she's circling a sheet, but that sheet hasn't tested anything yet.
- A link asks first if it would erase a slider's setting, a sheet or a portrait, and a link to the sitting that's already there changes nothing. One with no mood means patient, and one whose number or mood can't be read is refused.
- "Jiggle none", "Jiggle all" and the buttons that pose several features share one offer of Undo, for the last press that moved something.
- A tab that has missed another's moves doesn't make the move that's asked of it. It catches up, and says so.
- A sheet's rejected frames are dimmed, and a strip's aren't. Hovering lights one up, and tabbing to the sheet lights them all.
- Marks round down. So 0 means that the portrait is worse than a blank face, the same, or better by less than a hundredth of her displeasure.

## The code

Under site/src, rules/ has the game with no page in it, drawing/ has the face's geometry and paint, and views/ has the markup and its styles. game.stet holds the state, evidence.stet what follows from it, and one_sheet.stet the switch that narrows what the plates and the sliders show. A new slider should be a `Slider`, a button that can't be undone a `FinalButton`, and a button that moves sliders needs the class `moves-sliders`. second_press.stet has their pauses.

The page uses Stet's look, icons, dialogs, tabs and toasts. It leaves extra/data_table, since nothing here is rows to sort or filter: the pair map is a triangle of radio buttons, and the studio is a list of sliders. A strip's choices are short fixed lists, so they're plain selects and not comboboxes. It leaves tooltips too, since every figure is written out, where a finger can find it.
