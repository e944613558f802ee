// A picture of a kolam partway through being drawn. It goes inside an <svg>.
import ./curve { arrow_data, loop_hue, path_data }
import ./design { Design }
import ./drawing { Dots, Labels }
import ./guide { Move }
import ./tags { font_size, place_tags }

// The moves before `from` are done, and those from there up to `to` are picked out.
pub view Progress(design: Design, moves: List<Move>, from: Int, to: Int) {
  <Labels design={design}/>
  <g class="done" class.whole={moves.all(move => move.loop_index == 0)}>
    for index, path in loop_paths(design, moves[..from]) key index {
      <path class="line" style.--hue={loop_hue(index)} d={path}/>
    }
  </g>
  for index in from..to key index {
    steps = moves[index].steps
    <g class="move">
      <path class="sweep" pathLength="1" d={path_data(design, steps)}/>
      <path class="arrow" d={arrow_data(design, steps[steps.size - 1])}/>
    </g>
  }
  for tag in place_tags(design.grid, moves, from, to) {
    <g class="move-number" transform="translate({tag.middle.x} {tag.middle.y})">
      if tag.middle != tag.anchor { <path d="M0 0V{tag.anchor.y - tag.middle.y}"/> }
      <rect
        x={-tag.width / 2}
        y={-tag.height / 2}
        width={tag.width}
        height={tag.height}
        rx={tag.height / 2}
      />
      <text font-size={font_size(design.grid)}>"{tag.number}"</text>
    </g>
  }
  <Dots design={design}/>
}

// One path for each loop that these moves have begun.
fn loop_paths(design: Design, moves: [Move]) -> List<Text> {
  var paths = List<Text>()
  for move in moves {
    if move.is_first { paths.push("") }
    paths[move.loop_index].add(path_data(design, move.steps))
  }

  paths
}
