# Reviews

## 2027-01-09, at 5ebb361

I drove the built page in desktop Chromium, with emulated touch and no real phone. Sizes are the
window's, in pixels.

These showed no bug:
- 638 random designs, under every symmetry, each rotated one to four times and compared with a model
  written for the review: the loops, the suggestions, the sheet's measurements in both units, and the
  guide's words, followed segment by segment.
- 25 × 25 designs of up to 625 loops, where nothing took 2 seconds, and PDFs of up to 100 pages.
- Odd lengths in four languages, odd row counts, and changing the unit with an entry half typed.
- Damaged and repeated links, the browser's Back, a second tab that changes the design under the
  guide or the sheet, and replacing work and getting it back with the storage full or blocked.

### Bugs, worst first

All three are in windows up to 820 wide. Undo takes back what each of them changes, until a reload.

1. **Pressing *Rotate* scrolls the page, so the next press can hit a button that changes the design.**
   - Input: on a phone of 412 × 915, start from the row counts `21 23 25`, scroll to the bottom, and tap
     *Rotate* twice without moving the finger.
   - Right: a half turn, with 69 dots and *Mirror*. README.md says that *Rotate* "doesn't scroll the
     page", and that "the button stays under the finger for the next press".
   - Seen: the first tap scrolls the page by 167, and the second lands on *Two mirrors*. The design is
     saved as 3 × 25, with 73 dots and *Two mirrors*.
   - On a tablet of 768 × 1024, with `25 25 25 25 25` and *Join them for me*, the second tap lands on
     *Clear barriers*, and one loop becomes five. At 390 × 800, with `5 5 5` and the page scrolled just
     far enough to show *Rotate*, the button goes off the bottom of the screen.
2. **Scrolling the page while a brush is down paints a trail.**
   - Input: in a window of 800 × 700, start from nine 9s and choose *Erase*. Hold the mouse down on C2,
     turn the wheel 200 down, move the mouse by one pixel, and let go.
   - Right: all 81 dots are left. README.md says "If the floor moves while a brush is down, as by the
     wheel or a finger beside it, that stroke is taken back."
   - Seen: 67 dots are left, and that's saved. *Wall* leaves a trail of walls. Page Down does it too,
     and so does the wheel on an enlarged floor that's at its edge.
3. **The keys' cursor can go out of sight, and Space then changes what can't be seen.**
   - Input: in a window of 800 × 600, start from nine 9s and choose *None*. Give the floor the focus,
     scroll the page down by 250, press the up arrow ten times, and press Space.
   - Right: the cursor is on the screen. README.md says "The keys' cursor stays in sight".
   - Seen: it ends on E1, about 50 above the top of the window, and Space rubs that dot out.

### For the owner to decide

README.md allows each of these, but they could cost someone work.

- **Trying spacings with *Fill* crowds out hand-made kolams.** Each filled design is kept as your own
  work. After nine spacings in a courtyard of 12 × 5 m, my own kolam was the last of the eight, and the
  next to be dropped. Should an unchanged *Fill* be left off the list, as an unchanged pattern is?
- **A turned *Mirror* can't be chosen again.** Rotate *Lamp*, and press *None* and then *Mirror*. Its 41
  dots in one loop become 65 in three. Should *Mirror* take the direction that the design already has?
- **What a smaller grid cuts off isn't kept.** From five 9s, *Fewer columns* cuts off 10 dots, and
  *More columns* doesn't bring them back. After a reload, neither Undo nor the earlier kolams has them.
- ***Surprise me* can leave many more loops.** A bare 25 × 25 with *Four mirrors* has 25, and four
  presses gave 35, 33, 35 and 33. Is that within "It won't take more loops just to be different"?
- **Any change forgets the place in the guide,** even one that leaves every step the same. Choosing the
  symmetry *None* took the lotus from step 11 back to step 1.

## 2027-01-09, a second look, at dcdcf15

The code is the same as above, so those bugs are still there. I looked where that review didn't, again
in desktop Chromium, with emulated touch and high contrast.

These showed no bug:
- 1,200 random strokes, presses and links, against a model of Undo and Redo, past its 200 steps.
- 300 random designs with holes, under every symmetry. *Join them for me* and the suggestions took each
  to one loop, or to a named obstacle, within three rounds.
- The shortcuts under a dialog, in a field and after Undo is disabled, the guide's slider, a stroke that
  ends outside the floor, and coming Back to a page whose design another tab has changed.
- Printing with a toast or a tooltip showing, in dark mode, and on Letter paper.

### Bugs, worst first

The first three change the saved design without a word. Undo takes each back, until a reload.

1. **A double click in a dialog paints the kolam behind it.**
   - Input: in a window of 1280 × 800, press *New*, and double-click *Crossroads*.
   - Right: *Crossroads* as it's pictured, with one loop and 32 barriers. Both clicks were for its button.
   - Seen: it opens with 5 loops and 36 barriers.
   - An earlier kolam is spoiled in the same way, and so is *Mat* by a double tap at 390 × 800. Even
     *Keep mine* does it: start from nine 9s, open a link to another design, and double-click
     *Keep mine*. My kolam gains four walls.
2. **One tap can move the floor under the finger, and rub out a dot as well.** This is like the second
   bug above, but nobody scrolls while the brush is down.
   - Input: on a tablet of 820 × 1180, start from fifteen 13s, choose *None*, and put a wall between G14
     and G15. Choose *Erase*, and scroll to the bottom of the page. Tap that wall, with the finger
     slipping by 2 pixels.
   - Right: just the wall goes, which leaves 195 dots in one loop, as it does with the page at its top.
     README.md says "A tap paints the nearest spot, even if the hand shakes."
   - Seen: the floor jumps down by 30 as the finger lands, and G14 goes too. That leaves 194 dots in 4
     loops. A mouse does the same at 800 × 1000.
3. **Other buttons than *Rotate* move when they're pressed, on a laptop too, so the next press changes
   something else.** Mending the first bug above for *Rotate*, or for narrow windows, would leave these.
   - Input: on a first visit at 1366 × 650, click *Surprise me*, wait, and click again without moving.
   - Right: another weave, still with *Quarter turn*.
   - Seen: the button moves up by 132, and the second click sets the symmetry to *None*.
   - In that window, with *Mat* and the panel scrolled to its end, a second click on *Fewer columns*
     sets *Half turn*. At 390 × 800, with *Lamp* and the page at its bottom, a second tap on *More rows*
     lands on *Rotate*, and gives 13 × 11 in place of 11 × 15.
4. **A phone that's held sideways has almost no floor.**
   - Input: open the page with touch at 844 × 300, about what such a phone leaves under its browser's bars.
   - Right: a floor that can be read and painted. At 667 × 375 it's 262 across, and the page scrolls.
   - Seen: the whole lotus is 40 across, with its dots 4 apart, and the page doesn't scroll. Enlarging
     shows it through a slit 40 high. It's 80 across at 844 × 340, and 130 at 844 × 390.
5. **In a light high-contrast theme, the guide's step can't be seen.**
   - Input: with light forced colors, open *Guide* on a first visit, and press *Next*.
   - Right: the picture shows the dots, and step 2's line and arrow.
   - Seen: the line and the arrow are white on white. The dots are cream on white, in *Design* too, and
     so is the line that's been drawn of a kolam with one loop.

### For the owner to decide

- **A length isn't used until you press Enter or leave its field.** With 2 typed as the width, the
  figures stay those for 4 m, with no sign of that, and a reload brings the 4 back. Should it be taken
  as it's typed?
- **Pinching with a brush paints,** as README.md says. On a phone, one pinch on nine 9s left six walls.
  Should a second finger on the floor take the stroke back?
- **A tall kolam prints badly on landscape paper.** With twenty-five 9s on A4, the steps' words are on
  the page after their pictures, and page 7 is blank. Should the sheet ask for upright paper?
