# The Photographer's Perfect Smile

A fussy photographer wants one particular expression, and can't describe it. You send her sheets of randomly twitching faces, and she circles her favorites. Subtract the rejected faces from the circled ones, and what she wants comes up out of the noise.

It's a web page that draws on 2D canvases, written in Stet. Stet's pages are experimental, and this one has been tried only in Chromium.

    stet run --watch    # serves it at http://127.0.0.1:8080
    stet test           # most page tests need Chromium
    stet prove

## How to play

1. In the studio, pose each of the nine features, and choose how far it jiggles.
2. Send her a sheet of 24 faces. She circles six.
3. Read the evidence. Each slider has its feature's average, the darkroom subtracts the faces as pictures, and Pairs finds the features that she likes only together. The print is the best guess so far.
4. Hold still what you've learned, so that her quieter wishes get a say, and send more sheets.
5. Take one portrait. She marks it out of 100, and shows you what she wanted.

Her mood sets how many wishes she has and how much film you get. The browser keeps your sitting, and a link such as `?sitting=42&mood=fussy` gives a friend the same one.

## The rules, and how each is checked

These are proved, in site/src/rules:

- **She circles exactly the best quarter of a sheet.** No rejected face pleases her more than a circled one, and of two that tie she takes the earlier.
- **Her taste is fixed.** One taste accounts for every sheet of a sitting. Neither sending a sheet nor taking the portrait changes it, or changes an earlier sheet.
- **The average uses only faces that she has judged.** A feature's counts and totals are exactly those of the circled and the rejected faces, on the judged sheets where it varied. Dividing them is only tested.
- **A feature that never varied is untested.** It has no reading, and the print lists it as untested, exactly when it didn't vary on any judged sheet. A pair has no finding unless both of its features varied on one sheet.
- No feature on a sheet strays further from its pose than its jiggle.
- A sitting never uses more than its film, and only the first portrait counts. A sitting doesn't reveal her taste before that.
- Her ideal face gets 100, a face that she prefers never gets the lower mark, and a feature that she doesn't care about makes no difference to her.

These are only tested:

- How much each face pleases her, and that half of a pair does nothing for her.
- Inventing a taste, the counts and strengths of pairs, the "!" and "?" marks, and the print's levels. Simulated players check that the print gets near her ideal, and that care beats idly jiggling everything.
- Saving and replaying a sitting, links, and two tabs at once.
- All that the page shows. Page tests read back the circles, the figures, the bars and some pixels of the canvases.

The marks are statistics, and so can be wrong. Now and then chance earns a "!", and the print may pick a pair's reversed corner.

## Where the brief was silent

- A feature "varied" if two faces on one sheet differed in it. Moving its pose between sheets doesn't test it, since she never had the choice.
- A feature's average leaves out the sheets on which it was held still. The darkroom's three plates use every judged face, and what never varied cancels there.
- The twitching preview is never judged or counted. A sheet's faces are drawn when it's sent.
- She always wants some smile. A pair pleases her fully once both features are 6 levels her way, and half as much if both are reversed.
- A sheet with nothing jiggling can be sent, after a warning. She circles the first six.
- A mark is the share of her displeasure at a blank face that the portrait removes, rounded down. So 0 means that it removed less than a hundredth, or made things worse.

## The code

Under site/src, rules/ has the game with no page in it, drawing/ has the face's geometry and paint, and views/ has the markup and its styles. game.stet holds the state, and evidence.stet what follows from it.

The page uses Stet's look, icons, dialogs, tabs and toasts. It leaves extra/data_table, since nothing here is rows to sort or filter: the pair map is a triangle of radio buttons, and the studio is a list of sliders. It leaves tooltips too, since every figure is written out, where a finger can find it.
