# Reviews

## 2027-01-09, at 5ebb361

I drove the built page in desktop Chromium, with emulated touch and no real phone. Sizes are the
window's, in pixels.

These showed no bug:
- 638 random designs, under every symmetry, each rotated one to four times and compared with a model
  written for the review: the loops, the suggestions, the sheet's measurements in both units, and the
  guide's words, followed segment by segment.
- 25 × 25 designs of up to 625 loops, where nothing took 2 seconds, and PDFs of up to 100 pages.
- Odd lengths in four languages, odd row counts, and changing the unit with an entry half typed.
- Damaged and repeated links, the browser's Back, a second tab that changes the design under the
  guide or the sheet, and replacing work and getting it back with the storage full or blocked.

### Bugs, worst first

All three are in windows up to 820 wide. Undo takes back what each of them changes, until a reload.

1. **Pressing *Rotate* scrolls the page, so the next press can hit a button that changes the design.**
   - Input: on a phone of 412 × 915, start from the row counts `21 23 25`, scroll to the bottom, and tap
     *Rotate* twice without moving the finger.
   - Right: a half turn, with 69 dots and *Mirror*. README.md says that *Rotate* "doesn't scroll the
     page", and that "the button stays under the finger for the next press".
   - Seen: the first tap scrolls the page by 167, and the second lands on *Two mirrors*. The design is
     saved as 3 × 25, with 73 dots and *Two mirrors*.
   - On a tablet of 768 × 1024, with `25 25 25 25 25` and *Join them for me*, the second tap lands on
     *Clear barriers*, and one loop becomes five. At 390 × 800, with `5 5 5` and the page scrolled just
     far enough to show *Rotate*, the button goes off the bottom of the screen.
2. **Scrolling the page while a brush is down paints a trail.**
   - Input: in a window of 800 × 700, start from nine 9s and choose *Erase*. Hold the mouse down on C2,
     turn the wheel 200 down, move the mouse by one pixel, and let go.
   - Right: all 81 dots are left. README.md says "If the floor moves while a brush is down, as by the
     wheel or a finger beside it, that stroke is taken back."
   - Seen: 67 dots are left, and that's saved. *Wall* leaves a trail of walls. Page Down does it too,
     and so does the wheel on an enlarged floor that's at its edge.
3. **The keys' cursor can go out of sight, and Space then changes what can't be seen.**
   - Input: in a window of 800 × 600, start from nine 9s and choose *None*. Give the floor the focus,
     scroll the page down by 250, press the up arrow ten times, and press Space.
   - Right: the cursor is on the screen. README.md says "The keys' cursor stays in sight".
   - Seen: it ends on E1, about 50 above the top of the window, and Space rubs that dot out.

### For the owner to decide

README.md allows each of these, but they could cost someone work.

- **Trying spacings with *Fill* crowds out hand-made kolams.** Each filled design is kept as your own
  work. After nine spacings in a courtyard of 12 × 5 m, my own kolam was the last of the eight, and the
  next to be dropped. Should an unchanged *Fill* be left off the list, as an unchanged pattern is?
- **A turned *Mirror* can't be chosen again.** Rotate *Lamp*, and press *None* and then *Mirror*. Its 41
  dots in one loop become 65 in three. Should *Mirror* take the direction that the design already has?
- **What a smaller grid cuts off isn't kept.** From five 9s, *Fewer columns* cuts off 10 dots, and
  *More columns* doesn't bring them back. After a reload, neither Undo nor the earlier kolams has them.
- ***Surprise me* can leave many more loops.** A bare 25 × 25 with *Four mirrors* has 25, and four
  presses gave 35, 33, 35 and 33. Is that within "It won't take more loops just to be different"?
- **Any change forgets the place in the guide,** even one that leaves every step the same. Choosing the
  symmetry *None* took the lotus from step 11 back to step 1.
