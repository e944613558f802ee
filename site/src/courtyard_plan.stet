// A plan of the courtyard with the kolam in it, drawn to units_per_spot.
import ./courtyard { Courtyard }
import ./curve { units_per_spot }
import ./design { Design }
import ./drawing { Dots, Lines }
import ./layout { Layout }
import ./loops { trace_loops }
import ./units { Length }

// The courtyard's longer side is this many of the plan's units.
const long_side = 1000.0

pub view CourtyardPlan(design: Design, courtyard: Courtyard, layout: Layout) {
  live lengths = courtyard.lengths()
  live width = plan_length(courtyard, @lengths.width)
  live depth = plan_length(courtyard, @lengths.depth)
  live border = plan_length(courtyard, @lengths.border)

  <svg
    class="plan"
    viewBox="-90 -90 {@width + 120.0} {@depth + 120.0}"
    role="img"
    aria-label="Plan of the courtyard"
  >
    <rect class="ground" width={@width} height={@depth}/>
    <rect
      class="inside"
      x={@border}
      y={@border}
      width={@width - 2.0 * @border}
      height={@depth - 2.0 * @border}
    />
    <g transform={placement(courtyard, layout)}>
      <Lines design={design} loops={trace_loops(design)}/>
      <Dots design={design}/>
    </g>
    <g class="dimensions">
      <path d="M0 -40v20m0 -10H{@width}m0 -10v20M-40 0h20m-10 0V{@depth}m-10 0h20"/>
      <text x={@width / 2.0} y="-48">"{@lengths.width} {courtyard.unit.symbol}"</text>
      <text transform="translate(-48 {@depth / 2.0}) rotate(-90)">
        "{@lengths.depth} {courtyard.unit.symbol}"
      </text>
    </g>
  </svg>
}

fn plan_length(courtyard: Courtyard, length: Length) -> F64 {
  lengths = courtyard.lengths()
  long_side * F64(length.units) / F64(max(lengths.width, lengths.depth).units)
}

// Moves the design's first column and row to where the layout puts them.
fn placement(courtyard: Courtyard, layout: Layout) -> Text {
  tick = plan_length(courtyard, 1) / F64(courtyard.unit.ticks)
  factor = tick * F64(layout.spacing) / F64(2 * units_per_spot)
  (left, top) = (tick * F64(layout.from_left), tick * F64(layout.from_top))
  (x, y) = (layout.extent.left * units_per_spot, layout.extent.top * units_per_spot)
  "translate({left} {top}) scale({factor}) translate({-x} {-y})"
}
