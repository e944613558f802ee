# Kolam Loop Designer

A kolam is a South Indian floor drawing. In one style, a line winds round a grid of dots, and the
prize is to make it all one loop. This page is for designing one and then drawing it on the ground.
It runs in the browser, with no server, and keeps your work there.

1. **Design.** Paint dots, and brush barriers between them, under any of six symmetry settings. A
   *wall* turns the line back round each dot, and a *bridge* leads it past both. Each loop has its
   own color. Take a suggestion to join some, or press *Join them for me*. *New* has eight patterns
   to start from, a field for row counts, and your earlier kolams. *Rotate* turns the whole kolam, to
   suit a courtyard that runs the other way. *Copy link* shares a design.
2. **Courtyard.** Enter its size, in meters or feet, and your spacing if you have one, to get the dots
   in each row and where each row starts. *Fill the courtyard* makes a kolam of its shape.
3. **Guide.** Step through the drawing, or play it.
4. **Print.** Take the counts, the measurements and every step with you on paper.

It's written in Stet, whose pages are experimental. It has only been tried in Chromium.

    stet run --watch    # serves it at http://127.0.0.1:8080
    stet prove          # proves its claims
    stet test           # runs its tests, some of them in Chromium
    stet release        # writes the site to site/dist

The site has Wasm in it, so a host that sends a content policy has to use the release's policy.txt.

## The owner's rules

- The last eight designs that *New*, *Fill* or a link replaced are kept, across reloads and for all tabs.
  *New* lists them, newest first, and one that's kept again moves to the front. An unchanged pattern,
  the first visit's lotus and a design with no dots aren't kept. Choosing one leaves it in the list,
  unless it's the last of eight and the work that it replaces pushes it out.
- A refused entry stays in its field, with its message, until it's corrected, the unit changes or its
  tab is reloaded. Meanwhile that tab's sheet warns of each such field, and gives the length that was
  used instead. It can still be printed.
- *Surprise me* changes the barriers, or else says that it found no other weave and adds nothing to
  Undo. It won't take more loops just to be different.
- *Meters* and *Feet* convert all three lengths, at 0.3048 m to the foot, to the nearest hundredth,
  and the spacing to the nearest half centimeter or quarter inch, with halves rounded up. Going there
  and back gives exactly the old numbers, even after a reload or in another tab. Once any of the four
  has been changed, they're all converted afresh. If a length would come to more than 500, the unit
  and the lengths stay, and the page says why.
- If no barrier helps, and no dot joins two groups, up to three other empty places are suggested at
  which a new dot, with its twins, leaves fewer loops, fewest first. The reason why no barrier helps
  is still shown. Where such a dot would make one loop, no other symmetry is offered. Rubbing out a
  dot is never suggested.
- A grid has from 3 to 25 columns, and from 3 to 25 rows. Each changes by one on each side, and all
  that still fits is kept. *Quarter turn* and *Four mirrors* need a square grid. On an oblong one they
  can't be chosen and aren't advised, and while either is chosen, columns and rows change together.
- *New* takes up to 25 row counts, each from 1 to 25, all odd or all even, separated by spaces, commas
  or "·". Each row is centered, with no barriers. The grid just holds them, with an empty line added
  on both sides where it would be under 3. The symmetry is *Two mirrors* if the counts read the same
  backwards, and otherwise *Mirror*. Anything else is refused with a reason, and changes nothing.
- The spacing is 5 to 254 cm in halves, or 2 to 100 in in quarters, and is saved and refused like the
  other lengths. Blank means the widest that fits. If it's too wide for the design, the field keeps
  it, the widest that fits is used, and both the screen and the sheet say so.
- *Fill the courtyard* makes a full rectangle of dots, on a grid of just that size, with the largest
  odd numbers of columns and rows that fit at the spacing. Each stops at 25, and the page says when
  that leaves room unused. It's one loop with two mirrors, and the same size always has the same
  weave. With no spacing, a refused entry or room for fewer than 3 either way, it says why and changes
  nothing.
- Row counts and *Fill* keep the work that they replace, as a pattern does, and are one step of Undo.
- *Rotate* turns the whole kolam a quarter clockwise with its grid, so the top row becomes the
  right-hand column. It adds and loses no dot or barrier, and leaves as many loops, of the same
  lengths. Four presses give back exactly the same design. The labels don't turn, and the courtyard's
  lengths, the spacing and the unit stay as they were entered.
- A press of *Rotate* is one step of Undo, adds nothing to the earlier kolams, and shows the whole
  floor. If the rotated design is just the same as before, the press does nothing.
- Under *Mirror*, *Rotate* turns the mirror with the kolam, so after one press the top matches the
  bottom. The setting is still called *Mirror*, and choosing it from another one always matches left
  with right. A turned mirror is a change to the design, even if every dot and barrier looks the same.
- *Rotate* shows the whole floor in its view, and doesn't scroll the page. On a phone you scroll up
  to see it, but the button stays under the finger for the next press.
- The floor can be enlarged, and moved about without painting. Across and down, it's centered if it's
  smaller than the view. Otherwise it covers the view, and dragging stops at its edge. As far as that
  allows, + and − keep the point that's in the middle of the view, and a pinch keeps the one that's
  under the fingers. The arrow keys and a change of window keep to the same edges. So the floor can't
  be lost, and every dot and gap can be brought into view.
- In *Design*, no lamp or button hides any of the floor. The keys' cursor stays in sight, and a brush
  paints the spot that's under the finger. Enlarging and moving never change the design.
- The floor enlarges up to eight times. A small grid stops sooner, when the view is just the space
  between two dots, since it could otherwise show only the floor's margin. A 3 × 3 stops at four times.
- The arrow keys keep their cursor as near the middle of the view as the floor's edges allow. If the
  floor is moved some other way, the view's edge pushes the cursor along.
- If the floor moves while a brush is down, within its view or by any scrolling of the page, that
  stroke is taken back and adds nothing to Undo. So scrolling never changes the kolam.
- After a press of *Surprise me*, *Clear barriers*, a symmetry, a grid size button or *Rotate*, that
  button is where it was in the window, within 2 pixels, in every window and however it's scrolled. So
  a second press in the same place presses that button and no other.
- Only spots that are in sight are painted, with their twins. A drag paints only while it's inside
  both the view and the window. Painting never moves the floor in the window.
- After each arrow key, the cursor is in the window. If it's been scrolled out of sight, the next press
  of a key that paints only brings it back.
- In *Design* and *Guide*, a square grid is at least 200 pixels across in any window of 320 × 300 or
  more, and at least 260 at 844 × 390. The page may scroll down for that, but not sideways.
- However a click or a tap closes a dialog, the second half of a double one does nothing to the page
  behind. A fresh press a second later works as usual.
- Links, saved and kept designs, courtyards and the place in the guide from before oblong grids, or
  from before *Rotate*, all open as they were.
- These are accepted as they are: the line can be on the border at a spacing under 2 cm, *Join them
  for me* sometimes needs another press, and a link clears Redo. If the browser's storage is full, the
  page says that it couldn't save and goes on, so what's replaced then may not outlast a reload.
- So are these limits:
  - Each filled courtyard is kept as your work, so trying many spacings can push a hand-made kolam
    off the list of eight.
  - A turned *Mirror* can't be chosen again from another setting, and *Mirror* may then add dots.
  - What a smaller grid cuts off only comes back by Undo, so not after a reload.
  - On a large grid under a symmetry, *Surprise me* can leave many more loops than there were.
  - Any change to the design takes the guide back to step 1, even if its steps are the same.
  - A length isn't used or saved until you press Enter or leave its field.
  - Pinching with a brush paints. Choose *Move* first.
  - The sheet is laid out for upright paper, and a tall kolam prints badly on landscape.
- High-contrast themes aren't supported. In a light one, the dots and the guide's step can't be seen.

## The rules that it keeps

The line passes each dot on four slanting *segments*. A *gap* lies between two neighboring dots, and a
*spot* is a place for a dot or a barrier. Its *twins* are the spots that the symmetry makes match it.
The files are in site/src/.

| Proved, for every design | Where |
|-|-|
| The line never jumps. It goes straight through an open gap, and bounces off a barrier or the edge. | line.stet |
| Every loop closes. Each segment of each dot is in exactly one loop, once, and the loops have no other segments. Tracing always ends, and never panics. | loops.stet |
| The dots and barriers always have the chosen symmetry. *Quarter turn* and *Four mirrors* are never on an oblong grid. A dot is always on one of the grid's places, and a barrier between two dots. | design.stet |
| Painting changes a spot and its twins, and nothing else, except that a dot that's rubbed out takes the barriers beside it. Which spots a tap or a drag paints is only tested. | design.stet |
| A new symmetry keeps every dot, and only adds copies of what was there. It keeps each barrier too, unless a twin that's earlier in reading order has the other kind. | design.stet |
| A new grid size keeps all that still fits, and adds nothing. It's refused just when a side would be outside 3 to 25, or the grid would be oblong under a symmetry that needs a square. | design.stet |
| Rotating swaps the grid's columns and rows, and carries every dot and barrier a quarter clockwise, as the same kind of mark, adding and losing none. Four turns give back exactly the same design, with its grid and its symmetry. | design.stet |
| A rotated design has as many loops as before, and as many of each length in segments. | loops.stet |
| Row counts give just those rows, centered, with no barriers, on the grid and with the symmetry that the rules above say. Reading the counts from what's typed is only tested. | row_counts.stet |
| A suggestion leaves fewer loops, exactly as many as it says, and keeps the symmetry. That holds because each one is tried out before it's offered. It never rubs out a dot. | suggestions.stet |
| Something is suggested whenever adding, changing or removing one barrier, or adding one dot, with its twins, would leave fewer loops. | suggestions.stet |
| *Join them for me*, *Surprise me* and *Clear barriers* keep the dots, the grid and the symmetry. | weave.stet, design.stet |
| If *Join them for me* changes anything, it leaves fewer loops. That's checked on every call. | weave.stet |
| The weave that *Surprise me* finds is never the one that's there. That's checked on every call. | weave.stet |
| The guide covers each segment once. It follows the loops in turn, each from its start to its end, with no break within a step or between two steps of a loop. Each step has its loop's number, and is marked as the first or the last just when it is. | guide.stet |
| The smallest rectangle that holds every dot is centered in the courtyard. It *fits* if it's half a spacing or more from the border all round. Your spacing is used whenever it fits, and otherwise the widest that does. The spacing and the centering go to half a centimeter or a quarter inch. There's said to be no room only if no spacing fits. | courtyard.stet |
| If there's room for the dots, your spacing is reported as too wide just when it isn't the one that's used. | courtyard.stet |
| A number is taken as a spacing just when it's 5 to 254 cm in halves, or 2 to 100 in in quarters, and then exactly. | courtyard.stet |
| *Fill* gives a full rectangle with two mirrors, which is laid out at exactly your spacing, with every dot and its curl inside the border. Its sides are the largest odd numbers that fit, up to 25, and room is reported as left over just when two more dots would fit. It's refused just when there's no spacing, or no room for 3 × 3. | fill.stet |
| A filled courtyard is one loop. That's checked on every call, which weaves again until it is, and a test shows that this ends for each of the 144 sizes. | fill.stet |
| Every dot is inside the border. At a spacing of at least 2 cm or 1 in, each dot also has room for the line's curl round it. | courtyard.stet |
| A change of unit gives each length to the nearest hundredth, and the spacing to the nearest half centimeter or quarter inch, with halves rounded up, unless it's going back to the numbers that were converted. Going there and back gives exactly the same numbers. It's refused just when a length would come to more than 500. | conversion.stet |
| The list of kept designs has at most eight, and none twice. One that's kept goes to the front, and each that it passes moves back one place, so only the last of eight can be dropped. Which designs are put on the list is only tested. | shelf.stet |

The proofs stop here:

- They're about what those files work out, and not about what the page shows or saves. Apart from
  tracing, they don't say that a call ends or doesn't panic.
- They place the dots in the courtyard, but don't cover the figures that you measure from. Each row's
  *Down* and *Across*, the dots' span and reading the lengths that you type are only tested.
- They take some fixed numbers from the code, so a wrong one could get past them: how many half
  centimeters make a meter, how many quarter inches make a foot, and the most designs that are kept.
  Those are only tested.
- At a spacing under 2 cm or 1 in, rounding can put the line on the border, by less than 3 mm. The
  page warns that any spacing under 5 cm is too close to draw.

These are only tested. Generated designs are square or oblong, from 3 to 25 a side, with every symmetry.

- The reason that's given when no barrier helps, and the symmetries that are offered with it.
  Where no obstacle is named, a test builds one loop from the same dots. Where one is, none of the
  barriers that are tried gets round it, and on the smallest grids, under a symmetry, all are tried.
- Counting the separate groups of dots, and the order of the suggestions. That a dot which joins no
  groups is only suggested when nothing else helps, and that those are then the best three.
- That *Join them for me* and *Surprise me* find anything. They're random searches, and under a
  symmetry they may stop short of the fewest loops.
- That *New*, *Fill* and links keep the work that they replace. For patterns and links, two tabs take
  turns at random, against a model.
- That *Fill* has walls and no bridges, gives the same weave for the same size, and waits for a refused
  entry to be corrected.
- That a refused entry stays and the sheet warns of it, and that changing a length makes the next
  change of unit convert afresh.
- The guide's words. A test follows the words alone, and has to draw each segment once.
- That the curve keeps to the room that's left for it, the dot counts, the way that measurements are
  written, and the length of the line. The weight of flour is a guess.
- That a design reads back from its code. Every change is saved that way, and so are links. The
  searches run as Wasm, and get their design that way too.
- That the *Rotate* button makes one such turn, as one step of Undo, or does nothing if nothing would
  change. That it shows the whole floor, keeps no earlier kolam and leaves the courtyard alone, and that
  the measurements, the guide, the sheet and links follow it.
- That a tap on a suggestion's number makes just that change.
- That printed labels and step numbers are 6 points or more on A4, and that no number hides another.
- All the rules about where the floor and the cursor are in the view, and that moving paints nothing.
  They rest on the browser's layout. So wandering.tests enlarges and moves random grids in random
  windows, and measures what Chromium draws after each step.
- That presses land where they're aimed, which also rests on the browser. In random windows that are
  scrolled at random, tests check that no press moves its button, no stroke moves the floor, nothing
  out of sight is painted, and the floor is large enough. Others close each dialog in each way with a
  double press, and move the floor under a brush in seven ways. None has run on a real phone.
- The brushes, Move, Undo, links, what a bad length is told, and all that the page draws and prints.
  Page tests read the figures, lists and pictures back, up to a sheet of 2,401 steps.

## Choices that the brief left open

- The second half of a double press is one within three quarters of a second of the first, and 6
  pixels, or 40 for a finger. It's dropped after *Set some dots* too, since that also puts the floor
  under the pointer.
- So that nothing below them moves, the loop count and the advice always take the same height. Short
  advice leaves a gap, and the longest scrolls by itself. When a button below them is pressed in the
  window's lower half, messages come up at its top, so as not to cover that button.
- A brush goes by a spot's middle, so a tap on a dot that's more than half hidden paints nothing. The
  keys go by the cursor's whole ring. Nothing is painted under a message. The window's edges are
  taken to be where they are without the browser's own pinch zoom.
- For an even grid, start from *Temple tower*, *Empty 8 × 8* or even row counts.
- Between row counts, and at either end, several separators count as one.
- With room for 26 dots, *Fill* doesn't say that room is left over, since an odd number would stop at
  25 anyway. A design from *Fill* or row counts is your work, and is kept when it's replaced.
- A brush paints under the first finger, so pinching and dragging the floor need *Move*. The + and −
  buttons work at any time. A new grid size shows the whole floor again.
- A grid of more than 15 dots a side is printed with its dots 7 mm apart. A filled 25 × 9 takes 20
  pages of A4, and a filled 25 × 25 takes 107.
- Choosing a symmetry repeats the marks that are there. Where two barriers disagree, the first in
  reading order wins.
- Some designs can't be one loop: those with separate groups of dots, those with four mirrors and
  several dots on a diagonal, those held to look the same upside down with neither a dot nor a gap
  between two dots in the middle, and those whose dots along a mirror are in separate runs. The page
  says so once it has no barrier left to suggest, and names the symmetries under which the same dots
  can be one loop.
- A tap paints the nearest spot, even if the hand shakes. A drag of a wall or a bridge paints only the
  gaps that it passes through, so it can start on a dot.
- The browser's own Print gives the sheet from any screen. It takes a length that's being typed, and
  answers a link's question with *Keep mine*.
- If the saved design can't be read, the page says so and starts afresh. The text is kept in the
  browser's storage, as `kolam-design.unread`.

## Stet's parts

The page uses the look, icons, tabs, dialog, toasts, tooltips, shortcuts, extra/undo,
extra/data_table and extra/zoomable. It leaves menus, since each choice has few enough options to
show them all.
