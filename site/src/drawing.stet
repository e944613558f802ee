// The layers that every picture of a kolam is made of. They go inside an <svg>.
import ./curve { barrier_data, loop_hue, path_data, scale, specks }
import ./design { Design, Mark }
import ./grid { Spot }
import ./loops { Loop }
import ./wording { column_name, row_number }

// How far a labeled picture reaches from its middle, in a Spot's units.
pub fn labeled_reach(design: Design) -> Int { design.size + 1 }

pub fn view_box(reach: Int) -> Text {
  "{-reach * scale} {-reach * scale} {2 * reach * scale} {2 * reach * scale}"
}

// A kolam that's all one loop is drawn in plain rice flour.
pub view Lines(design: Design, loops: List<Loop>, picked: Int? = none) {
  <g class="lines" class.whole={loops.size == 1}>
    for index, found in loops key index {
      <path
        class="line"
        class.faded={picked is some(other) and other != index}
        style.--hue={loop_hue(index)}
        d="{path_data(design, found.steps)}Z"
      />
    }
  </g>
}

pub view Dots(design: Design) {
  <path class="dots" d={specks(design.dots())}/>
}

pub view Barriers(design: Design) {
  for gap in design.barriers() key (gap.x, gap.y) {
    mark = design.mark(gap)
    <path class="barrier" data-mark={mark.name} d={barrier_data(design, gap, mark == :wall)}/>
  }
}

// Shows where a mark would go, with all of its twins.
pub view Ghosts(design: Design, spot: Spot, mark: Mark) {
  for i, twin in design.symmetry.twins(spot) key i {
    if mark is :wall | :bridge {
      <path d={barrier_data(design, twin, mark == :wall)}/>
    } else {
      <circle cx={twin.x * scale} cy={twin.y * scale} r="36"/>
    }
  }
}

pub view Labels(design: Design) {
  live edge = -design.size * scale - scale / 2

  <g class="labels" aria-hidden="true" style.--grid-size={design.size}>
    for at in 1 - design.size..design.size by 2 {
      <text x={at * scale} y={@edge}>{column_name(design, at)}</text>
      <text x={@edge} y={at * scale}>"{row_number(design, at)}"</text>
    }
  </g>
}
