// The dialog that says what a kolam is, how the line behaves, and which keys work.
import icons { Icon }
import widgets/dialog
import ./design { Design, Mark, square }
import ./drawing { Barriers, Dots, Lines }
import ./grid { Spot }
import ./loops { trace_loops }

pub view Help(children: view(), on.close) {
  <dialog.Dialog class="help" aria-label="How it works" on.close={on.close()}>
    <header>
      <h2>"How it works"</h2>
      <button class="icon ghost" aria-label="Close" on.click={on.close()}>
        <Icon name={icons.x}/>
      </button>
    </header>
    <p>
      "A kolam is drawn on the ground in rice flour, at doorsteps and temples across South India. "
      "In this style, sikku kolam, a line winds round a grid of dots. You choose what it does in each gap, and try to make it all one loop."
    </p>
    <div class="examples">
      <Example mark={:empty}>"Left open, the lines cross."</Example>
      <Example mark={:wall}>"A wall turns them back."</Example>
      <Example mark={:bridge}>"A bridge leads them past."</Example>
    </div>
    <p>
      "Barriers only steer the line, and aren’t drawn on the ground. "
      "To paint without a pointer, Tab to the floor, move with the arrows and press Space. "
      "To pick out one loop, point at its chip, or Tab to the chips and use the arrows."
    </p>
    <Rules/>
    children()
  </dialog.Dialog>
}

view Rules() {
  <dl class="rules">
    <dt>"The grid"</dt>
    <dd>
      "Columns and rows each run from 3 to 25, and change by one on each side. All that still fits is kept. "
      "Quarter turn and Four mirrors need a square grid, so with those, columns and rows change together."
    </dd>
    <dt>"Rotate"</dt>
    <dd>
      "Beside the grid’s size, this turns the whole kolam a quarter clockwise, so 25 × 9 becomes 9 × 25. "
      "A mirror turns with it, and the labels don’t. Four presses bring it back."
    </dd>
    <dt>"A closer look"</dt>
    <dd>
      "Press + by the floor to enlarge it. Choose Move to drag or pinch it without painting, and a brush to paint again."
    </dd>
    <dt>"Row counts"</dt>
    <dd>
      "In New, type up to 25 counts from 1 to 25, all odd or all even, with spaces, commas or “·” between. "
      "Each row is centered. There are two mirrors if the counts read the same backwards, and otherwise one."
    </dd>
    <dt>"Your spacing"</dt>
    <dd>
      "In Courtyard, enter 5 to 254 cm in halves, or 2 to 100 in in quarters. "
      "If it’s blank, the widest that fits is used. That’s also used if yours is too wide, and you’re told."
    </dd>
    <dt>"Fill the courtyard"</dt>
    <dd>
      "This makes one loop with two mirrors, on as many dots as fit at your spacing: an odd number each way, from 3 to 25. "
      "Like row counts, it can be undone, and the work that it replaces is kept in New."
    </dd>
  </dl>
}

view Example(mark: Mark, children: view()) {
  live design =
    Design(square(4), :mirror).painted(Spot { x: 1, y: 1 }, :dot).painted(Spot { x: 0, y: 1 }, mark)

  <figure>
    <svg viewBox="-220 -20 440 240" aria-hidden="true">
      <Lines design={@design} loops={trace_loops(@design)}/>
      <Barriers design={@design}/>
      <Dots design={@design}/>
    </svg>
    <figcaption>children()</figcaption>
  </figure>
}
