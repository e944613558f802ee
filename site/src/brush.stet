// Turns a pointer's path over the floor into marks.
import ./design { Design, Mark }
import ./grid { Position, Spot }
import ./sight { InSight }

pub table Brush | label: Str | mark: Mark | hint: Str {
  dots          | "Dots"     | :dot       | "Tap or drag to set dots. Start on a dot to rub dots out."
  wall          | "Wall"     | :wall      | "Tap or drag between two dots. A wall turns the line back round each."
  bridge        | "Bridge"   | :bridge    | "Tap or drag between two dots. The line runs along a bridge, on both sides."
  eraser        | "Erase"    | :empty     | "Tap or drag over dots, walls and bridges to rub them out."
}

// A press may be well off its target. A drag has to pass closer, or a stroke along one row of gaps
// would catch the rows beside it.
const press_reach = 1.1
const drag_reach = 0.6

// No hand is quite still, so a press is only a drag once it has moved this far.
const min_drag = 0.4

// The nearest spot that this brush can work on.
pub fn Brush.aim(self, design: Design, at: Position, reach: F64 = press_reach) -> Spot? {
  (x, y) = (try at.x.round().to_int(-99, 99), try at.y.round().to_int(-99, 99))
  List
    .filled_by(9, i => Spot { x: x + i % 3 - 1, y: y + i / 3 - 1 })
    .filter(spot => at.distance_to(spot) <= reach and @works_on(design, spot))
    .min_by(spot => at.distance_to(spot).ordered_bits())
}

fn Brush.works_on(self, design: Design, spot: Spot) -> Bool {
  if self == :eraser { design.mark(spot) != :empty } else { design.can_hold(spot, @mark) }
}

// One press and drag. The first spot that it reaches decides what it does: if that already has the
// brush's mark, the whole stroke rubs such marks out. It only paints while the brush is in sight,
// and only spots that are in sight too.
pub type Stroke {
  brush: Brush,
  in_sight: InSight,
  before: Design,
  last: Position,
  is_drag: Bool = false,
  is_rubbing_out: Bool? = none,
  pub readonly draft: Design,
}

pub fn Stroke.new(
  design: Design,
  brush: Brush,
  at: Position,
  in_sight: InSight = InSight {},
) -> Stroke {
  var stroke = Stroke { brush, in_sight, before: design, last: at, draft: design }
  if brush.aim(design, at) is some(spot) { stroke.touch(spot) }
  stroke
}

// A quick hand covers several spots between two events, so the way between them is brushed too.
pub fn Stroke.extend(edit self, to: Position) {
  (dx, dy) = (to.x - @last.x, to.y - @last.y)
  if not @is_drag {
    if dx.hypot(dy) < min_drag { return }
    @begin_drag()
  }

  count = (4.0 * dx.hypot(dy)).ceil().to_int_clamped(1, 1000)
  for i in 1..=count {
    share = F64(i) / F64(count)
    at = Position { x: @last.x + dx * share, y: @last.y + dy * share }
    if not @in_sight.has(at) { continue }
    if @brush.aim(@draft, at, reach: drag_reach) is some(spot) { @touch(spot) }
  }

  @last = to
}

// A press on a dot, or in the middle of four, is as near to one gap as to the next. A tap has to
// guess which was meant, but a drag shows it, so the guess is taken back.
fn Stroke.begin_drag(edit self) {
  @is_drag = true
  if @brush is :wall | :bridge and @brush.aim(@before, @last, reach: drag_reach) is none {
    @draft = @before
    @is_rubbing_out = none
  }
}

fn Stroke.touch(edit self, spot: Spot) {
  if not @in_sight.has(spot.position()) { return }
  has_mark = @draft.mark(spot) == @brush.mark
  is_rubbing_out = @is_rubbing_out else has_mark
  @is_rubbing_out = is_rubbing_out
  if not is_rubbing_out {
    @draft.paint(spot, @brush.mark)
  } else if has_mark {
    @draft.paint(spot, :empty)
  }
}
