// Places the tags that number the moves in a picture, so that none hides another.
import ./curve { Point, middle_point, units_per_spot }
import ./design { Grid }
import ./guide { Move }

// `anchor` is on the move, and is the tag's middle too unless there was no room there.
pub data Tag { key number: Int, anchor: Point, middle: Point, width: Int, height: Int }

// A larger grid is drawn smaller, so its numbers are larger in the picture's units.
pub fn font_size(grid: Grid) -> Int { min(30 + 4 * grid.longer_side(), 72) }

fn are_apart(a: Tag, b: Tag) -> Bool {
  2 * (a.middle.x - b.middle.x).abs() >= a.width + b.width
    or 2 * (a.middle.y - b.middle.y).abs() >= a.height + b.height
}

// The tags of the moves from `from` up to `to`.
pub fn place_tags(grid: Grid, moves: [Move], from: Int, to: Int) -> List<Tag> {
  var tags = List<Tag>()
  for index in from..to {
    tags.push(free_tag(font_size(grid), index + 1, moves[index], tags))
  }

  tags
}

// A tag goes on the first segment of its move that has room, and not on its start, since two moves
// may start at the same crossing. If none has, it's moved up or down, toward the picture's middle.
fn free_tag(size: Int, number: Int, move: Move, placed: [Tag]) -> Tag {
  height = size * 12 / 10
  width = max(height, size * (62 * "{number}".size + 30) / 100)
  choices = move.steps.map(step => {
    Tag { number, anchor: middle_point(step), middle: middle_point(step), width, height }
  })

  var tag = choices.first_where(it => placed.all(other => are_apart(it, other))) else choices[0]
  while not placed.all(other => are_apart(tag, other)) {
    tag.middle.y += if tag.anchor.y < 0 { units_per_spot } else { -units_per_spot }
  }

  tag
}
