# Kolam Loop Designer

A kolam is a South Indian floor drawing. In one style, a line winds round a grid of dots, and the
prize is to make it all one loop. This page helps a festival volunteer to design one, fit it to a
courtyard and draw it on the ground. It runs in the browser, with no server, and keeps your work there.

In *Design* you paint dots, and brush barriers into the *gaps* between them. A *wall* turns the line
back round each dot, and a *bridge* leads it past both. The page colors each loop, and suggests changes
that join them. *Courtyard* works out where the dots go, *Guide* steps through the drawing, and *Print*
puts it all on paper.

The line passes each dot on four slanting *segments*. A *spot* is a place for a dot or a barrier, and
its *twins* are the spots that the chosen symmetry makes match it.

## Running it

The page is written in Stet. Run these from the project's top folder.

    stet run --watch    # serves the page at http://127.0.0.1:8080
    stet prove          # proves its claims
    stet test           # runs its tests, many of them in Chromium
    stet release        # writes the site to site/dist

The site has Wasm in it, so a host that sends a content policy has to use the release's policy.txt.

## An example

1. Press *New*, type `1 3 5 3 1` in *Row counts*, and press *Start from these rows*. The page shows 13
   dots and 52 segments, in 3 loops.
2. Press the first suggestion, "Add a wall between B2 and C2". The two mirrors make that four walls, and
   the page says "One unbroken loop".
3. Press *Fit it to your courtyard*. Leave that at 4.00 × 3.50 m with a border of 0.30 m, type `50` in
   *Spacing (cm)*, and press Enter. The dots span 200 cm × 200 cm, and the line is 16.3 m long and takes
   about 200 g of rice flour. *Down* and *Across* reach each row's first dot, from the far edge and the
   left edge.

   | Row | Dots | Columns | Down | Across |
   |-|-|-|-|-|
   | 1 | 1 | C | 75 cm | 200 cm |
   | 2 | 3 | B–D | 125 cm | 150 cm |
   | 3 | 5 | A–E | 175 cm | 100 cm |
   | 4 | 3 | B–D | 225 cm | 150 cm |
   | 5 | 1 | C | 275 cm | 200 cm |

4. Open *Print*, and press *Print this sheet*. It has those figures, and "1 loop in 13 steps". The first
   step is "Start above C1. Curl clockwise round C1 until you’re below it."

## The rules

### Grids and symmetry

- A grid has from 3 to 25 columns and from 3 to 25 rows. Each changes by one on each side, and all that
  still fits is kept. An even grid starts from *Temple tower*, *Empty 8 × 8* or even row counts.
- Choosing one of the six symmetries repeats the marks that are there. Where two barriers disagree, the
  first in reading order wins.
- *Quarter turn* and *Four mirrors* need a square grid. On an oblong one they can't be chosen and aren't
  advised, and while either is chosen, columns and rows change together.
- *Rotate* turns the kolam and its grid a quarter clockwise, as one step of Undo, and four presses give
  back the same design. The labels don't turn, the courtyard stays as it was entered, and nothing joins
  the earlier kolams. If the design would be just the same, the press does nothing.
- *Rotate* turns a *Mirror* too, so that the top matches the bottom. That counts as a change even if
  every mark looks the same, and the setting keeps its name.

### Joining loops

- Pressing a suggestion, or tapping its number on the floor, makes just that change.
- If no barrier helps and no dot joins two groups, the page suggests up to three other places where a
  new dot and its twins leave fewer loops, fewest first. It never suggests rubbing out a dot.
- Once no barrier helps, the page says why, and names the symmetries under which the same dots can be
  one loop, unless a suggested dot would make one. Dots can't be one loop if they're in separate groups,
  or in separate runs along a mirror. Nor can they if several lie on a diagonal of four mirrors, or if
  they must look the same upside down and have neither a dot nor a gap in the middle.
- *Surprise me* changes the barriers, or else says that it found no other weave and adds nothing to
  Undo. It won't take more loops just to be different.

### Starting anew, and keeping work

- *New* offers eight patterns, two empty floors, row counts and your earlier kolams. *Copy link* shares
  a design.
- Row counts are up to 25 numbers from 1 to 25, all odd or all even, with any run of spaces, commas or
  "·" between or around them. Anything else is refused with a reason, and changes nothing.
- Those rows are centered, with no barriers, on a grid that just holds them. A side that would be under
  3 gets an empty line at each end. The symmetry is *Two mirrors* if the counts read the same backwards,
  and otherwise *Mirror*.
- Replacing a design by *New*, *Fill* or a link is one step of Undo. The last eight that were replaced
  are kept, across reloads and for all tabs, except for an unchanged pattern, the first visit's lotus
  and a design with no dots.
- *New* lists those newest first, and one that's kept again moves to the front. Choosing one leaves it
  in the list, unless it's the last of eight and the work that it replaces pushes it out.
- Old links and saved work still open as they were. That covers designs, earlier kolams, courtyards and
  the place in the guide.
- If the saved design can't be read, the page says so and starts afresh. The text stays in the browser's
  storage, as `kolam-design.unread`.

### The courtyard

- The width, the depth and the border each run from 0 to 500 meters or feet. The spacing is 5 to 254 cm
  in halves, or 2 to 100 in in quarters, and blank means the widest that fits.
- A spacing that's too wide stays in its field. The widest that fits is used, and both the screen and
  the sheet say so. The page also warns that dots under 5 cm apart are too close to draw.
- A refused entry stays in its field, with its message, until it's corrected, the unit changes or its
  tab is reloaded. That tab's sheet can still be printed, and warns of each such field with the length
  that was used instead.
- *Meters* and *Feet* convert at 0.3048 m to the foot. Lengths go to the nearest hundredth and the
  spacing to the nearest half centimeter or quarter inch, with halves rounded up. If a length would come
  to more than 500, nothing changes and the page says why.
- Converting there and back gives exactly the old numbers, even after a reload or in another tab. Once
  any of the four has been changed, they're all converted afresh.
- *Fill the courtyard* makes a full rectangle of dots, on a grid of just that size, with the largest odd
  numbers of columns and rows that fit at the spacing. It's one loop with two mirrors, and the same size
  always has the same weave. Each side stops at 25, and the page says so if 27 would have fitted.
- With no spacing, a refused entry or room for fewer than 3 either way, *Fill* says why and changes
  nothing.

### The floor and its view

- In *Design* and *Guide*, a square grid is at least 200 pixels across in any window of 320 × 300 or
  more, and at least 260 at 844 × 390. The page may scroll down for that, but not sideways. In *Design*,
  no lamp or button hides any of the floor.
- The floor enlarges up to eight times. A small grid stops when the view is just the space between two
  dots, so a 3 × 3 stops at four times. The + and − buttons work at any time, and *Move* lets you drag
  and pinch. Enlarging, moving and scrolling never change the design.
- Across and down, the floor is centered if it's smaller than the view, and otherwise covers the view,
  however it's moved or the window changes. So it can't be lost, and every spot can be brought into
  view. As far as that allows, + and − keep the point in the view's middle, and a pinch keeps the one
  under the fingers.
- A new grid size or a *Rotate* shows the whole floor in its view again, without scrolling the page.

### Painting

- A tap paints the nearest spot, even if the hand shakes. A drag of a wall or a bridge paints only the
  gaps that it passes through, so it can start on a dot. Only the first finger paints.
- Only spots in sight are painted, with their twins, and a drag paints only while it's in sight itself.
  That means inside both the view and the window, and under no message. A brush goes by a spot's middle,
  so a tap on a dot that's more than half hidden paints nothing.
- Painting never moves the floor in the window. If anything else moves it while a brush is down, that
  stroke is taken back and adds nothing to Undo.
- The keys' cursor stays in sight. Each arrow key brings it into the window, and as near the view's
  middle as the floor's edges allow. If the floor is moved another way, the view's edge pushes the cursor
  along. If the page has scrolled any of its ring out of the window, the next press of Space or Enter
  only brings it back.

### Presses and messages

- After a press of *Surprise me*, *Clear barriers*, a symmetry, a grid size button or *Rotate*, that
  button is where it was, within 2 pixels, in any window and however it's scrolled. For that, the loop
  count and the advice have a fixed height. Short advice leaves a gap, and the longest scrolls by itself.
- When one of those buttons is pressed in the window's lower half, messages come up at its top, so as
  not to cover the button.
- When a click or a tap closes a dialog or presses *Set some dots*, the second half of a double one does
  nothing to the page behind. That's a press within three quarters of a second, and within 6 pixels, or
  40 for a finger. Any other press works as usual.

### Printing

- The browser's own Print gives the sheet from any screen. It takes a length that's being typed, and
  answers a link's question with *Keep mine*.
- A grid of more than 15 dots a side is printed with its dots 7 mm apart. A filled 25 × 9 takes 20 pages
  of A4, and a filled 25 × 25 takes 107.

## Limits

- Stet's pages are experimental. This one has only been tried in Chromium, and never on a real phone.
- High-contrast themes aren't supported. In a light one, the dots and the guide's step can't be seen.
- What's "in the window" takes no account of the browser's own pinch zoom.
- Pinching with a brush paints, so choose *Move* first.
- *Join them for me* sometimes needs another press. On a large grid under a symmetry, *Surprise me* can
  leave many more loops than there were.
- Choosing *Mirror* from another setting always matches left with right. So a turned one can't be chosen
  again, and *Mirror* may then add dots.
- What a smaller grid cuts off only comes back by Undo, so not after a reload. A link clears Redo.
- A design from *Fill* or row counts is kept as your work, so trying many spacings can push a hand-made
  kolam off the list of eight.
- If the browser's storage is full, the page says that it couldn't save and goes on. What's replaced then
  may not outlast a reload.
- A length isn't used or saved until you press Enter or leave its field.
- At a spacing under 2 cm or 1 in, rounding can put the line on the border, by less than 3 mm.
- The weight of flour is a guess.
- Any change to the design takes the guide back to step 1, even if its steps are the same.
- The sheet is laid out for upright paper, and a tall kolam prints badly on landscape.

## What's proved

These hold for every design. The files are in site/src/.

| What's proved | Where |
|-|-|
| The line never jumps. It goes straight through an open gap, and bounces off a barrier or the edge. | line.stet |
| Every loop closes. Each segment of each dot is in exactly one loop, once, and the loops have no other segments. Tracing always ends, and never panics. | loops.stet |
| The dots and barriers always have the chosen symmetry, and one that needs a square is never on an oblong grid. A dot is always on one of the grid's places, and a barrier between two dots. | design.stet |
| Painting changes a spot and its twins and nothing else, except that a dot that's rubbed out takes the barriers beside it. | design.stet |
| A new symmetry keeps every dot, and each barrier that no earlier twin disagrees with. It only adds copies of what was there. | design.stet |
| A new grid size keeps all that still fits and adds nothing. It's refused just when the rules for grids say. | design.stet |
| Rotating carries every dot and barrier a quarter clockwise, and adds none. It leaves as many loops of each length, and four turns give back the same design. | design.stet, loops.stet |
| Row counts give just the rows, the grid and the symmetry that their rule says. | row_counts.stet |
| A suggestion leaves fewer loops, exactly as many as it says, since each is tried out before it's offered. It keeps the symmetry and rubs out no dot. | suggestions.stet |
| Something is suggested whenever adding, changing or removing one barrier, or adding one dot, with its twins, would leave fewer loops. | suggestions.stet |
| *Join them for me*, *Surprise me* and *Clear barriers* keep the dots, the grid and the symmetry. | weave.stet, design.stet |
| Whatever *Join them for me* finds has fewer loops, and whatever *Surprise me* finds is another weave. Both are checked on every call. | weave.stet |
| The guide covers each segment once. It follows each loop in turn from its start to its end, with no break, and each step is rightly marked with its loop and as first or last. | guide.stet |
| The smallest rectangle that holds the dots is centered in the courtyard, to half a centimeter or a quarter inch. A spacing *fits* if it leaves that half a spacing or more from the border. Yours is used whenever it fits. Otherwise the widest that fits is used, and only then is yours reported as too wide. There's said to be no room only if none fits. | layout.stet |
| Every dot is inside the border. At a spacing of at least 2 cm or 1 in, each also has room for the line's curl round it. | layout.stet |
| A number is taken as a spacing just when its rule allows, and then exactly. | units.stet |
| A change of unit rounds and refuses just as its rule says, unless it's going back to the numbers that were converted. Going there and back gives exactly the same numbers. | conversion.stet |
| *Fill* gives the rectangle that its rule says, with two mirrors, at exactly your spacing and with room for every curl inside the border. It reports room left over just when two more dots would fit, and is refused just when there's no spacing or no room for 3 × 3. | fill.stet |
| A filled courtyard is one loop. That's checked on every call, which weaves again until it is, and a test shows that this ends for all 144 sizes. | fill.stet |
| There are at most eight earlier kolams, and none twice. One that's kept goes to the front, and only the last of eight can be dropped. | shelf.stet |

The proofs are about what those files work out, and not about what the page shows or saves. Apart from
tracing, they don't say that a call ends or doesn't panic.

## What's only tested

Every other rule is only tested. Generated designs are square or oblong, from 3 to 25 a side, with every
symmetry.

- The proofs take some numbers from the code, so only tests check how many half centimeters make a meter,
  how many quarter inches make a foot, and how many kolams are kept.
- Tests check the figures that you measure from: the dot counts, each row's *Down* and *Across*, the span
  and the line's length. They also check that the curve keeps to its room, and how typed lengths and row
  counts are read or refused.
- Tests check the order of the suggestions, when a dot is suggested, the count of separate groups, and
  the reason that's given when no barrier helps. Where no obstacle is named, a test builds one loop from
  the same dots. Where one is, a search fails to get round it, and on the smallest grids, under a
  symmetry, every barrier is tried.
- *Join them for me* and *Surprise me* are random searches, so only tests show that they find anything.
  Tests also pin the patterns' weaves, and show that *Fill* uses only walls and repeats its weave.
- A test follows the guide's words alone, and has to draw each segment once.
- Tests check that a design reads back from its code, on which saving, links and the searches all rely.
  Two tabs take turns at random, against a model, to check which designs are kept.
- The rules for the view, painting, the cursor, presses and messages rest on the browser. Tests try them
  in random windows, with emulated touch, and measure what Chromium draws.
- Page tests press the buttons and read back the figures, lists and pictures, up to a sheet of 2,401
  steps. They check that on A4 the labels and step numbers are 6 points or more, and that no number hides
  another.

## For the next programmer

Each file in site/src/ begins by saying what it's for, and app.stet is the place to start. The page's
state is mostly in studio.stet for the design, courtyard_state.stet for the courtyard and player.stet
for the guide. site/styles/window_sizes.css explains the three layouts.

Tests are filed by subject, and readme.tests follows the example above. They share four files of
helpers: sketch.tests makes designs, visitor.tests works and reads the page, devices.tests opens
windows, and floor_view.tests measures the floor. The whole run takes about 6 minutes, so while you
work, run one file, as in `stet test site/src/cursor.tests`.

The page uses Stet's look, icons, tabs, dialog, toasts, tooltips, shortcuts, extra/undo, extra/data_table
and extra/zoomable. It leaves menus, since each choice has few enough options to show them all.
