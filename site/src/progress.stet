// A picture of a kolam partway through being drawn. It goes inside an <svg>.
import ./curve { arrow_data, loop_hue, middle_point, path_data }
import ./design { Design }
import ./drawing { Dots, Labels }
import ./guide { Move }

// The moves before `from` are done, and those from there up to `to` are picked out.
pub view Progress(design: Design, moves: List<Move>, from: Int, to: Int) {
  <Labels design={design}/>
  <g class="done" class.whole={moves.all(move => move.loop_index == 0)}>
    for index, path in loop_paths(design, moves[..from]) key index {
      <path class="line" style.--hue={loop_hue(index)} d={path}/>
    }
  </g>
  <Dots design={design}/>
  for index in from..to key index {
    steps = moves[index].steps
    <g class="move">
      <path class="sweep" pathLength="1" d={path_data(design, steps)}/>
      <path class="arrow" d={arrow_data(design, steps[steps.size - 1])}/>
    </g>
  }

  // A number goes on its move's first segment, since two moves may start at the same crossing.
  for index in from..to key index {
    at = middle_point(moves[index].steps[0])
    <g
      class="move-number"
      transform="translate({at.x} {at.y}) scale({min(0.8 + 0.045 * F64(design.grid.longer_side()), 1.25)})"
    >
      <circle r="36"/>
      <text>"{index + 1}"</text>
    </g>
  }
}

// One path for each loop that these moves have begun.
fn loop_paths(design: Design, moves: [Move]) -> List<Text> {
  var paths = List<Text>()
  for move in moves {
    if move.is_first { paths.push("") }
    paths[move.loop_index].add(path_data(design, move.steps))
  }

  paths
}
