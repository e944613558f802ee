// How far someone has got through the guide, and playing it by itself.
import json { Json }
import storage
import ./design_code { encode }
import ./guide { plan_moves }
import ./studio

// The place is saved, since a phone may reload the page while it lies on the ground. It only holds
// for the design that it was saved with.
data Bookmark { design_code: Text = "", moves_done: Int = 0 }
Bookmark is Json

live bookmark = storage.slot("kolam-bookmark", Bookmark {}, shows_notice: false)
live code = encode(studio.settled)

pub var is_playing = false
pub var is_fast = false

pub live moves = plan_moves(studio.settled)

pub live moves_done = if @bookmark.value.design_code == @code {
  @bookmark.value.moves_done.clamp(0, @moves.size)
} else {
  0
}

pub live is_finished = @moves_done == @moves.size

// How long the present move takes to draw, which keeps the hand's speed even.
pub live move_ms = (@moves.get(@moves_done)?.steps.size else 0) * if @is_fast { 40 } else { 200 }

pub fn go_to(moves_done: Int) {
  @is_playing = false
  save_place(moves_done)
}

fn save_place(moves_done: Int) {
  @bookmark.set(Bookmark { design_code: @code, moves_done: moves_done.clamp(0, @moves.size) })
}

pub fn play_or_pause() {
  if @is_finished { save_place(0) }
  @is_playing = not @is_playing
}

pub fn pause() { @is_playing = false }

pub fn switch_speed() { @is_fast = not @is_fast }

task play {
  run while @is_playing

  while not @is_finished {
    await sleep(Duration.from_ms(@move_ms))
    save_place(@moves_done + 1)
  }

  @is_playing = false
}
