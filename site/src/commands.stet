// The keyboard shortcuts.
import widgets/shortcuts { Command }
import ./rules/tools { Tool }
import ./state/opening
import ./state/workshop

pub type Action = pick(Tool) | undo | redo | cancel | open | close | pause | fast | skip

const while_building: List<Command<Action>> = [
  Command { id: :pick(:look), label: "Look", keys: "l" },
  Command { id: :pick(:pave(:path)), label: "Path", keys: "p" },
  Command { id: :pick(:hedge), label: "Hedge", keys: "h" },
  Command { id: :pick(:pave(:tunnel)), label: "Tunnel", keys: "t" },
  Command { id: :pick(:pave(:bridge)), label: "Bridge", keys: "b" },
  Command { id: :pick(:post(:placard)), label: "Placard", keys: "n" },
  Command { id: :pick(:erase), label: "Erase", keys: "e" },
  Command { id: :undo, label: "Undo", keys: "mod+z" },
  Command { id: :redo, label: "Redo", keys: "mod+shift+z" },
  Command { id: :cancel, label: "Cancel a drag", keys: "escape" },
  Command { id: :open, label: "Open the park", keys: "o" },
]

const at_night: List<Command<Action>> = [
  Command { id: :pick(:post(:lamp)), label: "Lamp", keys: "a" },
]

const while_open: List<Command<Action>> = [
  Command { id: :pause, label: "Pause or resume", keys: "p" },
  Command { id: :fast, label: "Fast forward", keys: "f" },
  Command { id: :skip, label: "Skip to closing time", keys: "s" },
  Command { id: :close, label: "Back to building", keys: "b" },
]

pub live available = if opening.is_open {
  while_open
} else if workshop.is_night {
  at_night + while_building
} else {
  while_building
}

var listener = shortcuts.Listener()

pub fn press(event: KeyEvent) {
  chosen = @listener.press(event, @available) else return
  match chosen {
    :pick(tool) => workshop.pick(tool)
    :undo => workshop.undo_step()
    :redo => workshop.redo_step()
    :cancel => workshop.cancel_stroke()
    :open => opening.open()
    :close => opening.close()
    :pause => opening.toggle_pause()
    :fast => opening.toggle_fast()
    :skip => opening.skip_to_end()
  }
}
