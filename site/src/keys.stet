// The whole game can be played from the keyboard, where a spot is chosen by typing its letter.
import widgets/shortcuts { Command }
import ./game
import ./geometry { Point }
import ./hinting
import ./player
import ./pointer

pub type Action = choose(Point) | let_go | take_down | send_pickers | undo | redo | hint

pub live commands: List<Command<Action>> = [
  Command { id: Action.let_go, label: "Let go", keys: "escape" },
  Command { id: Action.take_down, label: "Take down the ladder in hand", keys: "backspace" },
  Command { id: Action.send_pickers, label: "Send up the pickers", keys: "mod+enter" },
  Command { id: Action.undo, label: "Undo", keys: "mod+z" },
  Command { id: Action.redo, label: "Redo", keys: "mod+shift+z" },
  Command { id: Action.hint, label: "Hint", keys: "?" },
]

live letter_commands = game.plan.orchard.spots.flat_map(spot => {
  letter = game.plan.orchard.letter_of(spot)
  ["", "shift+"].map(modifier => {
    Command { id: Action.choose(spot), label: letter, keys: "{modifier}{letter.lower_ascii()}" }
  })
})

var listener = shortcuts.Listener()

pub fn press(event: KeyEvent) {
  pressed = @listener.press(event, @commands + @letter_commands) else return
  if event.repeat { return }

  // A mouse that's resting on a spot would otherwise hide what the key did behind its preview.
  pointer.leave()
  match pressed {
    :choose(spot) => player.choose(spot)
    :let_go => player.cancel_everything()
    :take_down => if player.hand.picker() is some(picker) { player.take_down(picker) }
    :send_pickers => player.send_pickers()
    :undo => player.undo()
    :redo => player.redo()
    :hint => hinting.ask()
  }
}
