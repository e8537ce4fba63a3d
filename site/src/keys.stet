// The keyboard's shortcuts.
import widgets/shortcuts { Command, Keys, Listener }
import ./session
import ./shouting { Extent, Word }

pub type Move = pick(Int) | shout(Word, Extent) | undo | redo | restart | hint

pub const fixed_commands: List<Command<Move>> = [
  Command { id: :shout(:left, :a_bit), label: "Shout left", keys: "left" },
  Command { id: :shout(:right, :a_bit), label: "Shout right", keys: "right" },
  Command { id: :shout(:left, :keep_going), label: "Keep going left", keys: "shift+left" },
  Command { id: :shout(:right, :keep_going), label: "Keep going right", keys: "shift+right" },
  Command { id: :undo, label: "Undo", keys: "z" },
  Command { id: :redo, label: "Redo", keys: "y" },
  Command { id: :restart, label: "Restart", keys: "r" },
  Command { id: :hint, label: "Hint", keys: "h" },
]

live commands = fixed_commands + List.filled_by(session.game.turns.size, house => {
  Command { id: Move.pick(house), label: "Pick No. {house + 1}", keys: "{house + 1}" }
})

var listener = Listener()

pub fn press(event: KeyEvent) {
  move = @listener.press(event, @commands) else return

  // Every shout counts, so a key that's held down makes just one.
  if event.repeat and move is not (:undo | :redo) { return }
  match move {
    :pick(window) => session.pick(window)
    :shout(word, extent) => session.shout(word, extent)
    :undo => session.step_back()
    :redo => session.step_forward()
    :restart => session.start_over()
    :hint => session.ask_for_hint()
  }
}
