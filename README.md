# Kolam Loop Designer

A kolam is a South Indian floor drawing. In one style, a line winds round a grid of dots, and the
prize is to make it all one loop. This page is for designing one and then drawing it on the ground.
It runs in the browser, with no server, and keeps your work there.

1. **Design.** Paint dots, and brush barriers between them, under any of six symmetry settings. A
   *wall* turns the line back round each dot, and a *bridge* leads it past both. Each loop has its
   own color. Take a suggestion to join some, or press *Join them for me*. *New* has eight patterns
   to start from, and *Copy link* shares a design.
2. **Courtyard.** Enter its size, in meters or feet, to get the spacing, the dots in each row and
   where each row starts.
3. **Guide.** Step through the drawing, or play it.
4. **Print.** Take the counts, the measurements and every step with you on paper.

It's written in Stet, whose pages are experimental. It has only been tried in Chromium.

    stet run --watch    # serves it at http://127.0.0.1:8080
    stet prove          # proves its claims
    stet test           # runs its tests, some of them in Chromium
    stet release        # writes the site to site/dist

## The rules that it keeps

The line passes each dot on four slanting *segments*. The files are in site/src/.

| Proved, for every design | Where |
|-|-|
| The line never jumps. It goes straight through an open gap, and bounces off a barrier or the edge. | line.stet |
| Every loop closes. Each segment of each dot is in exactly one loop, once, and the loops have no other segments. Tracing always ends, and never panics. | loops.stet |
| The dots and barriers always have the chosen symmetry. | design.stet |
| A suggestion leaves fewer loops, exactly as many as it says, and keeps the symmetry. That holds because each one is tried out before it's offered. | suggestions.stet |
| If *Join them for me* changes anything, it leaves fewer loops and keeps the symmetry. Its answer is checked on every call. | weave.stet |
| The guide covers each segment once. It follows the loops in turn, each from its start to its end, and no step has a break in it. | guide.stet |
| The spacing is the widest, to half a centimeter or a quarter of an inch, at which a given number of rows and columns fits inside the border. | courtyard.stet |

These are only tested:

- That something is suggested whenever one barrier could help. *Join them for me* is a random search,
  and under a symmetry it may stop short of the fewest loops.
- That joining and *Surprise me* leave the dots alone.
- The guide's words, and where it says that a loop starts and closes. A test follows the words
  alone, and has to draw each segment once.
- Counting a design's rows and columns, centering them, the dot counts and the length of the line.
  The weight of flour is a guess.
- The brushes, Undo, saving, links, and all that the page draws and prints. Page tests read the
  figures, lists and pictures back.

## Choices that the brief left open

- A grid has from 3 to 15 dots a side. It grows and shrinks by a whole ring, so that the design stays
  in the middle. For an even grid, start from *Temple tower* or *Empty 8 × 8*.
- Choosing a symmetry repeats the marks that are there. Where two barriers disagree, the first in
  reading order wins.
- Some designs can't be one loop: those with separate groups of dots, those with four mirrors and
  several dots on a diagonal, those held to look the same upside down with no dot in the middle,
  and those whose dots along a mirror are in separate runs. The page says so once it has nothing
  left to suggest, and names the symmetries under which the same dots can be one loop.
- Switching between meters and feet keeps the numbers that were entered, and doesn't convert them.
- One design is saved at a time. To keep another, copy its link.

## Stet's parts

The page uses the look, icons, tabs, dialog, toasts, tooltips, shortcuts, extra/undo and
extra/data_table. It leaves extra/zoomable, since a drag on the floor paints where that would pan,
and the whole grid is always in view. It leaves menus, since each choice has few enough options to
show them all.
