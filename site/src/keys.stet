// The keyboard's shortcuts.
import widgets/shortcuts { Command }
import ./desk { Pace }
import ./draft
import ./rules/network { Position, Step }

pub type Shortcut = pause | set_pace(Pace) | add_step(Position) | deselect | help

pub const commands: List<Command<Shortcut>> = [
  Command { id: :pause, label: "Pause or carry on", keys: "p" },
  Command { id: :set_pace(:steady), label: "Run at 1×", keys: "1" },
  Command { id: :set_pace(:brisk), label: "Run at 4×", keys: "2" },
  Command { id: :set_pace(:racing), label: "Run at 16×", keys: "3" },
  Command { id: :add_step(:open), label: "Draft the selected switch's Open", keys: "o" },
  Command { id: :add_step(:closed), label: "Draft the selected switch's Close", keys: "c" },
  Command { id: :deselect, label: "End a preview, or deselect", keys: "escape" },
  Command { id: :help, label: "Show this help", keys: "?" },
]

pub fn run(shortcut: Shortcut) {
  match shortcut {
    :pause => desk.toggle_pause()
    :set_pace(pace) => desk.set_pace(pace)
    :add_step(to) => if draft.is_open and desk.selection is some(:switch(switch)) {
      draft.add(Step { switch, to })
    }
    :deselect => if draft.previewed_step is none { desk.deselect() } else { draft.end_preview() }
    :help => desk.show_help(true)
  }
}
