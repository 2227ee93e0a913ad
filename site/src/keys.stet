// The keyboard's shortcuts.
import widgets/shortcuts { Command }
import ./beam { Beam }
import ./game
import ./grid { Move }
import ./lantern
import ./shutter { Shutter }

pub type Deed = expose | next_beam | open_shutter | move(Move) | undo

// An exposure can't be taken back, so its key, L for light, is far from those that move the plate.
pub const commands: List<Command<Deed>> = [
  Command { id: :expose, label: "Expose", keys: "l" },
  Command { id: :next_beam, label: "Next beam color", keys: "c" },
  Command { id: :open_shutter, label: "Open the shutter", keys: "o" },
  Command { id: :undo, label: "Undo", keys: "mod+z" },
  Command { id: :move(Move { is_turned: true }), label: "Half turn", keys: "r" },
  Command { id: :move(Move { down: -1 }), label: "Shift up", keys: "w" },
  Command { id: :move(Move { right: -1 }), label: "Shift left", keys: "a" },
  Command { id: :move(Move { down: 1 }), label: "Shift down", keys: "s" },
  Command { id: :move(Move { right: 1 }), label: "Shift right", keys: "d" },
]

var listener = shortcuts.Listener()

pub fn press(event: KeyEvent) {
  deed = @listener.press(event, commands) else return
  match deed {
    :expose => game.expose()
    :next_beam => lantern.set_beam(Beam.all[(Int(lantern.beam) + 1) % Beam.all.size])
    :open_shutter => lantern.set_shutter(Shutter {})
    :move(move) => game.move_all(move)
    :undo => game.undo()
  }
}
