// The keyboard's shortcuts, for the screens that have any.
import widgets/shortcuts { Command }
import ./brush { Brush }
import ./player
import ./studio

pub type Shortcut = pick_up(Brush) | move | undo | redo | next_step | previous_step | play_or_pause

pub const design_keys: List<Command<Shortcut>> = [
  Command { id: :pick_up(:dots), label: "Dots", keys: "d" },
  Command { id: :pick_up(:wall), label: "Wall", keys: "w" },
  Command { id: :pick_up(:bridge), label: "Bridge", keys: "b" },
  Command { id: :pick_up(:eraser), label: "Erase", keys: "e" },
  Command { id: :move, label: "Move", keys: "m" },
  Command { id: :undo, label: "Undo", keys: "mod+z" },
  Command { id: :redo, label: "Redo", keys: "mod+shift+z" },
]

pub const guide_keys: List<Command<Shortcut>> = [
  Command { id: :next_step, label: "Next step", keys: "n" },
  Command { id: :previous_step, label: "Back a step", keys: "b" },
  Command { id: :play_or_pause, label: "Play or pause", keys: "p" },
]

pub fn run(shortcut: Shortcut) {
  match shortcut {
    :pick_up(brush) => studio.pick_up(brush)
    :move => studio.put_down_brush()
    :undo => studio.undo_change()
    :redo => studio.redo_change()
    :next_step => player.go_to(player.moves_done + 1)
    :previous_step => player.go_to(player.moves_done - 1)
    :play_or_pause => player.play_or_pause()
  }
}
