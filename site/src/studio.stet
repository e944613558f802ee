// The design that's being worked on, the stroke that's under way, the changes that can be undone,
// and the designs that were replaced.
import json
import storage
import extra/undo
import widgets/toasts
import ./brush { Brush, Stroke }
import ./design { Design }
import ./design_code { decode, encode }
import ./grid { Position }
import ./loops { trace_loops }
import ./patterns { first_design, is_ready_made }
import ./shelf { Shelf }
import ./sight { InSight }

live saved_code =
  storage.slot("kolam-design", "", from_text: read_code, on.outside_change: forget_history())

// The slot keeps a copy of any text that this refuses, before it saves over it.
fn read_code(text: Str) -> Text? {
  code = try json.try_decode<Text>(text)
  if decode(code) is none { none } else { code }
}

task report_unreadable {
  run while @saved_code.is_unreadable

  toasts.show("The saved kolam couldn’t be read, so this is a fresh one.", kind: :error)
}

// The design as it was when the last change ended.
pub live settled = decode(@saved_code.value) else first_design()
pub live has_own_work = @settled != first_design()

live saved_shelf = storage.slot("kolam-kept", Shelf())

pub live kept = @saved_shelf.value.codes.filter_map(code => decode(code))

pub var brush = Brush.wall

// While this is on, the brush is put down, and a drag moves the floor.
pub var is_moving = false

// How many times the design has been rotated. The floor is shown whole after each.
pub var rotations = 0

var history = undo.History<Design>.new(max_steps: 200)
var stroke: Stroke? = none

pub live design = @stroke?.draft else @settled
pub live loops = trace_loops(@design)
pub live is_brushing = @stroke is not none
pub live can_undo = @history.can_undo()
pub live can_redo = @history.can_redo()

// Every change goes through here, as one step that can be undone.
pub fn change_to(next: Design) {
  @stroke = none
  if next == @settled { return }
  @history.record(copy @settled)
  @saved_code.set(encode(next))
}

pub fn rotate() {
  rotated = @settled.rotated()
  if rotated == @settled { return }
  change_to(rotated)
  @rotations += 1
}

// Puts another design on the floor, and keeps the work that was there.
pub fn replace_with(next: Design) {
  // Another tab may have saved work that this one hasn't heard of yet.
  @saved_code.read_again()
  if next != @settled and not @settled.dots().is_empty() and not is_ready_made(@settled) {
    code = encode(@settled)
    @saved_shelf.change(it => it.keep(code))
  }

  change_to(next)
}

// In the middle of a stroke, this takes back just that stroke.
pub fn undo_change() {
  if @is_brushing { return cancel_stroke() }
  var restored = copy @settled
  if @history.undo(edit restored) { @saved_code.set(encode(restored)) }
}

pub fn redo_change() {
  @stroke = none
  var restored = copy @settled
  if @history.redo(edit restored) { @saved_code.set(encode(restored)) }
}

// Another tab has changed the design, and Undo mustn't erase its work.
fn forget_history() {
  @stroke = none
  @history.clear()
}

pub fn pick_up(chosen: Brush) { (@brush, @is_moving) = (chosen, false) }

pub fn put_down_brush() { @is_moving = true }

pub fn begin_stroke(at: Position, in_sight: InSight) {
  @stroke = Stroke(@settled, @brush, at, in_sight: in_sight)
}

pub fn extend_stroke(to: Position) {
  if edit @stroke is some(under_way) { under_way.extend(to) }
}

pub fn end_stroke() { change_to(copy @design) }

pub fn cancel_stroke() { @stroke = none }
