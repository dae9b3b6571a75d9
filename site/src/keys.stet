// The keyboard's shortcuts.
import widgets/shortcuts { Command }
import ./office

pub type Shortcut = choice(Int) | pencil | ink_in | take_back | hint

pub const commands: List<Command<Shortcut>> = [
  Command { id: :choice(0), label: "First choice", keys: "1" },
  Command { id: :choice(1), label: "Second choice", keys: "2" },
  Command { id: :choice(2), label: "Third choice", keys: "3" },
  Command { id: :pencil, label: "Pencil on or off", keys: "p" },
  Command { id: :ink_in, label: "Ink it in", keys: "i" },
  Command { id: :take_back, label: "Take back", keys: "z" },
  Command { id: :hint, label: "Get a hint", keys: "h" },
]

var listener = shortcuts.Listener()

pub fn press(event: KeyEvent) {
  shortcut = @listener.press(event, commands) else return

  // A held key would play or take back moves that the player hasn't seen.
  if event.repeat { return }
  match shortcut {
    :choice(index) => if office.choices.get(index) is some(move) { office.act(:choose(move.line)) }
    :pencil => office.act(:toggle_pencil)
    :ink_in => office.act(:ink_in)
    :take_back => office.act(:take_back)
    :hint => office.act(:ask_for(:hint))
  }
}
