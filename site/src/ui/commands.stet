// What the keyboard and the header's buttons can do.
import widgets/shortcuts { Command }
import ../tool { Nib }
import ./hand
import ./studio

pub type Action = undo | redo | drop_stroke | pick(Nib)

const commands: List<Command<Action>> = [
  Command { id: :undo, label: "Undo", keys: "mod+z" },
  Command { id: :redo, label: "Redo", keys: "mod+shift+z" },
  Command { id: :redo, label: "Redo", keys: "mod+y" },
  Command { id: :drop_stroke, label: "Drop the stroke", keys: "escape" },
  Command { id: :pick(:line), label: "Line", keys: "l" },
  Command { id: :pick(:brush), label: "Brush", keys: "b" },
  Command { id: :pick(:eraser), label: "Eraser", keys: "e" },
]

var listener = shortcuts.Listener()

pub fn press(key: KeyEvent) {
  if @listener.press(key, commands) is some(chosen) { run(chosen) }
}

// In the middle of a stroke, Undo takes back that stroke and not the one before.
pub fn run(chosen: Action) {
  match chosen {
    :undo if hand.draft is none => studio.step_back()
    :undo | :drop_stroke => hand.drop_stroke()
    :redo => studio.step_forward()
    :pick(nib) => hand.pick_nib(nib)
  }
}
