// The layers that every picture of a kolam is made of. They go inside an <svg>.
import ./curve { barrier_data, loop_hue, path_data, units_per_spot, specks }
import ./design { Design, Mark }
import ./grid { Spot }
import ./loops { Loop }
import ./wording { column_name, row_number }

// Between the outermost dots and a picture's edge, in a Spot's units. The labels go there.
pub const margin = 2

// A picture reaches from its middle to this corner.
pub fn far_corner(design: Design) -> Spot {
  Spot { x: design.grid.columns - 1 + margin, y: design.grid.rows - 1 + margin }
}

// A picture has its grid's shape. A style sheet fits it to a box by `--shape`, which is its width
// over its height.
pub view Picture(design: Design, children: view(), ...svg) {
  live corner = far_corner(design)

  <svg viewBox={view_box(@corner)} style.--shape={F64(@corner.x) / F64(@corner.y)} ...>
    children()
  </svg>
}

fn view_box(corner: Spot) -> Text {
  (right, bottom) = (corner.x * units_per_spot, corner.y * units_per_spot)
  "{-right} {-bottom} {2 * right} {2 * bottom}"
}

// A kolam that's all one loop is drawn in plain rice flour.
pub view Lines(design: Design, loops: List<Loop>, picked: Int? = none) {
  <g class="lines" class.whole={loops.size == 1}>
    for index, found in loops key index {
      <path
        class="line"
        class.faded={picked is some(other) and other != index}
        style.--hue={loop_hue(index)}
        d="{path_data(design, found.steps)}Z"
      />
    }
  </g>
}

pub view Dots(design: Design) {
  <path class="dots" d={specks(design.dots())}/>
}

pub view Barriers(design: Design) {
  for gap in design.barriers() key (gap.x, gap.y) {
    mark = design.mark(gap)
    <path class="barrier" data-mark={mark.name} d={barrier_data(design, gap, mark == :wall)}/>
  }
}

// Shows where a mark would go, with all of its twins.
pub view Ghosts(design: Design, spot: Spot, mark: Mark) {
  for i, twin in design.symmetry.twins(spot) key i {
    if mark is :wall | :bridge {
      <path d={barrier_data(design, twin, mark == :wall)}/>
    } else {
      <circle cx={twin.x * units_per_spot} cy={twin.y * units_per_spot} r="36"/>
    }
  }
}

pub view Labels(design: Design) {
  live grid = design.grid
  live top = -@grid.rows * units_per_spot - units_per_spot / 2
  live left = -@grid.columns * units_per_spot - units_per_spot / 2

  <g class="labels" aria-hidden="true" style.--grid-size={@grid.longer_side()}>
    for x in 1 - @grid.columns..@grid.columns by 2 {
      <text x={x * units_per_spot} y={@top}>{column_name(design, x)}</text>
    }
    for y in 1 - @grid.rows..@grid.rows by 2 {
      <text x={@left} y={y * units_per_spot}>"{row_number(design, y)}"</text>
    }
  </g>
}
