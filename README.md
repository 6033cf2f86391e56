# The Photographer's Perfect Smile

This is a game about finding out what someone wants when they can't tell you. A fussy photographer wants one particular expression. You send her sheets of randomly twitching faces, and she circles her favorites. Subtract the rejected faces from the circled ones, and what she wants comes up out of the noise. Then you pose one portrait, and she marks it out of 100.

It's a web page that draws on 2D canvases, written in Stet. Stet's pages are experimental, and this one has been tried only in Chromium.

## Play one sitting

Start the page from the top of this folder.

    stet run --watch

One game is a *sitting*. Its number and her mood decide what she wants, so this one always goes the same way. Play it with the contrast at 2, where it starts.

1. Open <http://127.0.0.1:8080/?sitting=8&mood=patient>. The studio has two sliders for each of nine features. One poses it, and the other says how far it *jiggles*, or strays at random.
2. Press "Jiggle all", and then press "Send her a sheet" eight times, letting her finish each. A sheet has 24 faces, and she circles six.
3. Read the evidence. Each slider has its feature's average, the darkroom subtracts the faces as pictures, and Pairs finds the features that she likes only together. The *print* is the best guess so far, and the darkroom's *tip* says what to try next.
4. The film is gone, but you can still ask her directly with a *strip* of four faces. Open Strips in the darkroom, and press "Send her the strip". Then send five more, turning to "Next" for each. The six are Gaze and Lips, Smirk, Smile, Blush, Blush and Smirk.
5. The print now has Gaze −6, Smile +5, Lips +6 and Smirk −7. The tip ends "Keep a nudge within the open levels, in the green boxes, for Smile and Smirk."
6. Press "Pose like the print", "Take the portrait" and "Press the shutter". She gives it 98, and shows you what she wanted.

In a harder mood she has more wishes, and you get less film. Then it pays to hold still what you've learned, so that her quieter wishes get a say, and to keep a pair swinging while it may be reversed.

## What's proved, and what's only tested

    stet prove          # proves the claims
    stet test           # most page tests need Chromium
    stet test --scripts # the scripts in test/ need Python 3 as well

It's proved that she plays fair. She has one fixed taste, and she always circles exactly the best quarter of a sheet, with ties going to the earlier face. The averages use only faces that she has judged, and a feature that never varied is untested. The rules below say what else is proved. Three gaps apply to all of them.

- **The page itself is only tested.** That's all that it draws and says, and its giving the rules the right things: your sliders as they're set, the sheet on show, and every sheet and strip but those that she's still circling.
- **The statistics are only tested.** Counts and totals are proved, but not the averages, rates and strengths that are worked out from them, nor what the contrast does. Nothing proves that the print is what she wants, or that following the tip improves it.
- **The proofs don't show that nothing panics.** They're about calls that return. An index, a sum or a range that the compiler couldn't prove safe is checked on each call.

The tests cover the rest in four ways.

- The strengths, the corners and the tips are compared with figures worked out by hand, or with slow models. Simulated players check that the print gets near her ideal, and that care beats idly jiggling everything.
- Page tests read back the words, the circles, the marks and some pixels. They play the sitting above, add up a whole roll's evidence from its contact sheets, and try each kind of move in a tab that's out of date. Touch is emulated, and no real phone has been tried.
- Saved texts, a few tastes and a fingerprint of 150 whole sittings are written out in the tests, so that old sittings and links keep their meaning.
- Scripts read the screen in emulated high contrast, and compare every picture after a restart of Chromium's graphics. Another checks that each style for hovering has one for the keyboard's focus, but not what those look like.

## The rules

A rule is proved only where it's listed as proved. The others are only tested.

### Her taste

These are proved.

- Her taste depends only on the sitting's number and her mood, and it decides every circle. No sheet, strip or portrait changes it, or changes her earlier circles.
- She always wants some smile, and no feature is in two of her wishes.
- If she wants a feature by itself, a nearer level pleases her more. A pair pleases her fully when both features are 6 levels her way, half as much when both are 6 the other way, and not at all while either is at rest. Other features make no difference to her.
- The page can't see her taste before the portrait, or have her judge a sheet or a strip for free. It's no secret from a player who plays the same number again.

Just what a miss costs, adding up her wishes, and that each mood has as many wishes as the page says, are only tested.

### Sheets

These are proved.

- A sheet is accepted exactly when there's film left and no portrait.
- She circles exactly its best quarter. Of two faces that tie, she takes the earlier.
- No feature strays further from its pose than its jiggle.

These are only tested.

- A feature that jiggles strays evenly. A sheet's faces are drawn when it's sent, and the twitching preview is never judged or counted.
- A sheet or a strip is no evidence until she has finished circling it. So a strip can be sent while she's circling a sheet, but that sheet hasn't tested anything yet.
- A sheet with nothing jiggling can be sent, after a warning, and she circles the first six. When she circles the first six of one that varied, she says that it may be all the same to her, or may be luck.
- A sheet's rejected frames are dimmed, and a strip's aren't. Hovering lights one up, and tabbing to the sheet lights them all.

### The averages

A feature *varied* if two faces on one sheet differed in it. Moving its pose between sheets doesn't count, since she never had the choice. A *strength* is how far a result stands out from chance. These are proved.

- A feature that varied on no judged sheet is *untested*, and no other is.
- A feature's figure and its bars come from exactly the circled and the rejected faces of the sheets on which it varied. Neither of those two piles is ever empty.
- A feature gets a "?" at a strength of 2, and a "!" at 3.
- The darkroom's plates count every circled and every rejected face of the sheets being read.

That a line which never varied on a sheet cancels in the plates is only tested.

### This sheet only

Early, wide sheets can swamp the narrow ones that follow, so the darkroom has a switch called "This sheet only". These are proved.

- With it on, just one sheet is read, or none if she hasn't judged it. With it off, every sheet is. The rules for the averages hold for the sheets that are read.
- No sheet, strip or portrait is mistaken for a new sitting, which would turn it off.

These are only tested.

- While it's on, the plates and their counts, and each slider's figure, mark and bars, go by the sheet on show, and the darkroom and the studio each name that sheet. For the preview, or a sheet that she's still circling, the plates are blank and no feature has a figure.
- It changes only what's shown, and not her circles or the mark. Everything else goes by the whole roll, including the print, Pairs, the strips, the tips, the count of faces judged and the word "untested". A tested feature with no figure says "not tried here". One in a printed pair says "in a pair!", with the sheet's figure if it has one.
- It works after the portrait too. It's off at first, after a reload, and in a new sitting, whichever tab starts that and even with the same number. Other tabs don't follow it.

### Pairs

These are proved.

- A pair is tested exactly when both of its features went to both sides of rest on one sheet. Each corner counts exactly the faces in it on such sheets. Every tested pair is listed, with the strongest first.
- A pair is a hunch at a strength of 2.3 and *clear* at 3.3, but is neither until she has seen all four of its corners. No strip changes its counts or strength, since two separate wishes have a best corner too.
- Its favorite corner is one that she circles at the highest rate. But if it's clear and has had a corner strip, it's the corner that she circled on the latest.
- She half likes a pair's reverse, so a clear pair, and no other, gets the warning "may be reversed" until it's *settled*. A corner strip settles it. Without one, it's never settled unless its favorite corner is ahead of the diagonally opposite one.

How far ahead is only tested. The favorite's rate has to lead by at least 2 × √(3/16 × (1/m + 1/n)), where m and n are the faces shown in those two corners, and exactly that lead counts. Pairs warns of a pair that may be reversed, and the print counts those that it has printed.

### Strips

A strip is four faces in the current pose, with no jiggle. A *level strip* shows one feature at four levels, lowest first. A *corner strip* shows two features at −6 and +6, in the order of the corners under Pairs. These are proved.

- A strip has just those faces, and she circles the best, or the earliest of those that tie.
- It's accepted exactly when one of the sitting's six is left, there's no portrait, a sheet has tested its feature or pair, and no level is repeated. It uses no film and changes no sheet, and one that's refused spends nothing.
- A level strip rules out each level that's nearer to a rejected face's than to the circled one's, or just as near to an earlier rejected one's. The levels that are left are *open*, and they're one unbroken run.
- If she wants a feature by itself, the level that she wants stays open. So if none is open, she doesn't. But a strip can rule out her level for half of a pair.

These are only tested.

- Strips stay out of the averages, bars, plates, marks and the count of faces judged, and later sheets are as they would have been.
- A corner strip of a pair that she wants finds its corner, in any pose.
- A slider shows its open levels in a green box, once a strip has ruled some out.
- The suggested levels are spread over the open ones, or over just those on the side that she leans to, if the feature has a mark and four are open there. Once four or fewer are open, the suggestion has them all.
- The *next strip* is of the strongest printed pair that may be reversed. Failing that, it's of the feature with a "?" or "!", outside the printed pairs, that has the most open levels, two at least. The stronger wins a tie. "Next" starts with that strip, or else with one of Smile.
- Looking at a strip again shows its choices, and "Ask the same again" sends those in the current pose.

### The print

Her circles can't show a tie. So a feature's level strips are *trusted* only once she has circled a face other than the first on one of them, and from then on they all are. These are proved.

- The print has only clear pairs, each in its favorite corner, and no two that share a feature. A clear pair is left out only for one that shares a feature and is at least as strong.
- Every other tested feature goes where its averages put it. If its strips are trusted, it goes on to the nearest open level, if there is one, at any contrast.
- An untested feature is at rest and in no pair, and "Pose like the print" leaves its slider alone.

### The tip

It's proved that the tip to fine-tune is never chosen while a printed pair may be reversed, and that the tip to turn down one feature's jiggle is never chosen for half of a printed pair. Each tip's words, and which one does come, are only tested.

- In place of fine-tuning, the tip suggests a corner strip of the strongest printed pair that may be reversed. With no strip left, it says to keep that pair swinging.
- Once the film is gone, it names the next strip, while one is left. It never names one that would be refused.
- With no strip to name, it says "That's all the film", and warns of each printed pair that may be reversed. It also says to keep a nudge within the green boxes, for just the features whose strips are trusted, that have an open level, and that are outside the printed pairs. With none, it leaves that out.

### The portrait and Undo

These are proved.

- Only the first portrait counts. Its mark is the share of her displeasure at a blank face that it removes, rounded down. So it's 0 for a face that's worse than a blank one, the same, or better by less than a hundredth. It's 100 exactly when every wish is met, as they are by her ideal face. A face that she prefers never gets the lower mark.
- Undo puts back each pose or jiggle that the button moved, and no other slider.

These are only tested.

- The last look before the portrait says how many strips are unused, if any are.
- "Jiggle none", "Jiggle all" and the buttons that pose several features share one offer of Undo, for the last press that moved something.

### Saving, tabs and links

It's proved that only one function overwrites the saved sitting, so saving the contrast can't. These are only tested.

- The browser keeps the sitting, its strips and its sliders, and only a new sitting erases them. One that was saved before there were strips has all six. Saved text is checked as it's read, and a new sitting starts if it's damaged.
- It also keeps the contrast, which starts at 2, is shared by every tab, and carries into the next sitting. If that can't be saved, the page warns, and it holds in that tab.
- A tab that has missed another's moves doesn't make the move that's asked of it. It catches up, and says so.
- A link such as `?sitting=42&mood=fussy` gives a friend the same sitting. One with no mood means patient, one whose number or mood can't be read is refused, and one to the sitting that's already there changes nothing.
- A link asks first if it would erase a pose, a jiggle, a sheet or a portrait. The contrast and the darkroom's switch aren't work, so they never make a link or a new sitting warn.

### Fingers, presses and the browser

These are only tested.

- A swipe that scrolls moves and saves no slider, and nor does a finger that only stops a coasting page. A tap sets a slider when the finger lifts, and a sideways drag as it goes. A drag that the browser cuts short is put back.
- For 0.6 s after their dialog opens, "Begin" and "Press the shutter" do nothing, and a press that starts in that time doesn't count when it's let go. "Begin" waits again if the tab turns out to be out of date, since its warning is then a new one. Cancelling always works at once.
- For 0.6 s after any dialog closes, no click or tap moves a slider, whether on the slider, on a button that poses or jiggles, or on Undo. The keys do work then.
- In high contrast, the sliders, their ranges and boxes, the picked square and the favorite corner of Pairs, the roll of film and the meters are drawn in the system's colors.
- If the browser's graphics restart, each picture is painted again as soon as the browser has restored its canvas. "Save the portrait" paints its own copy, and says so if it couldn't.

## Limits

- A tip can say to turn down half of a pair that isn't printed yet, or spend strips on a feature whose strips tie.
- The tips that say "red bars" go by the whole roll, while the bars on show may be one sheet's.
- A true first choice on a level strip looks like a tie, so it narrows the green box and leaves the print alone. To have it trusted, send a strip whose first level is well below the one that she chose.
- Starting the same sitting again keeps the last one's unsent strip. It also reopens a last look that was open when another tab took the portrait.
- A move in another tab turns this tab back to the latest sheet.
- A tab can't tell that another has restarted a sitting in which nothing had been sent or taken, so its switch stays on.
- A first sitting in which nothing but the contrast or the switch has been touched may be forgotten at a reload.
- A browser that's killed may lose its last minute of moves.

The evidence is statistics, and so can be wrong. A feature that she ignores gets a mark about one time in twenty, and now and then chance earns a "!". For a player who jiggles everything for a whole roll and sends no strips, about one printed pair in five is reversed, and about one in seventy is no pair at all. With a new random pose on each sheet, as many as one in seven is no pair.

Even a settled pair can be reversed. For that first player, over every number and mood, that was 131 of 5,600 settled pairs, or about one in 43. It ran from one in 106 when she's patient to one in 22 when she's impossible. The other 21,658 printed pairs had the warning, and 4,853 of those were reversed, or about two in nine.

Strips help most when she has few wishes. These are the print's marks over the first 300 sittings, if that player then sends each strip that the tip names, at the suggested levels.

| Mood | Mean before the strips | Mean after | Sittings that get 100 |
|-|-|-|-|
| Patient | 76 | 96 | from none to 255 |
| Fussy | 73 | 89 | from none to 99 |
| Impossible | 61 | 69 | from none to 1 |

## The code

Under site/src, rules/ has the game with no page in it, drawing/ has the face's geometry and paint, and views/ has the markup and its styles. The claims are in rules/, drawing/plate.stet, advice.stet and app.stet.

game.stet holds the sitting, evidence.stet what follows from it, contrast.stet the contrast and one_sheet.stet the switch. afresh.stet says what a tab drops when its sitting changes. advice.stet chooses the tip and the next strip, and words.stet words the tip. A new slider should be a `Slider`, a button that can't be undone a `FinalButton`, and a button that moves sliders needs the class `moves-sliders`. second_press.stet has their pauses.

Tests are beside what they test, apart from saving.tests and two_tabs.tests, which are both about game.stet. Page tests share helpers.tests, and the others share rules/helpers.tests. Keep each spec function and slow model apart from the code that it checks, however alike they look.

The page uses Stet's look, icons, dialogs, tabs and toasts. It leaves extra/data_table, since nothing here is rows to sort or filter: the pair map is a triangle of radio buttons, and the studio is a list of sliders. A strip's choices are short fixed lists, so they're plain selects and not comboboxes. It leaves tooltips too, since every figure is written out, where a finger can find it.
