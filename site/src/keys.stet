// The keyboard's shortcuts.
import widgets/shortcuts { Command }
import ./board/hand
import ./board/spots
import ./desk

pub type Shortcut = undo | redo | let_go

pub live commands: List<Command<Shortcut>> = [
  Command { id: :undo, label: "Undo", keys: "mod+z" },
  Command { id: :redo, label: "Redo", keys: "mod+shift+z" },
  Command { id: :let_go, label: "Let go of a ship", keys: "escape" },
]

pub fn run(shortcut: Shortcut) {
  spots.return_focus_to_ship()
  match shortcut {
    :undo => desk.step(:back)
    :redo => desk.step(:forward)
    :let_go => hand.let_go()
  }
}
