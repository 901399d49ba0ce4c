// What the keys and the toolbar's buttons do.
import widgets/shortcuts { Command }
import ./crossing
import ./game
import ./hand { Tool }
import ./hinting
import ./rules/square { FrogSize }
import ./rules/worksheet { Worksheet }
import ./show

pub type Action =
  | size(FrogSize)
  | clear_size
  | use(Tool)
  | cross_out_overlaps
  | hint
  | undo
  | redo
  | start_over
  | cancel

const typed_sizes: List<FrogSize> = [1, 3, 5, 7, 9]

// These are listed in the help. The digits are explained there in a sentence.
pub live named: List<Command<Action>> = [
  Command { id: :clear_size, label: "Clear the selected frog", keys: "backspace" },
  Command { id: :use(:sizes), label: "Set sizes", keys: "s" },
  Command { id: :use(:arrows), label: "Draw arrows", keys: "a" },
  Command { id: :cross_out_overlaps, label: "Cross out overlaps", keys: "o" },
  Command { id: :hint, label: "Ask for a hint", keys: "h" },
  Command { id: :undo, label: "Undo", keys: "mod+z" },
  Command { id: :redo, label: "Redo", keys: "mod+shift+z" },
  Command { id: :cancel, label: "Let go", keys: "escape" },
]

live digits =
  typed_sizes.map(size => Command { id: Action.size(size), label: "Size {size}", keys: "{size}" })

var listener = shortcuts.Listener()

pub fn hear_key(event: KeyEvent) {
  if @listener.press(event, @named + @digits) is some(chosen) { perform(chosen) }
}

pub fn perform(chosen: Action) {
  match chosen {
    :size(size) => if hand.selected is some(frog) { game.change(sheet => sheet.choose(frog, size)) }
    :clear_size => if hand.selected is some(frog) { game.change(sheet => sheet.clear(frog)) }
    :use(tool) => hand.pick_up(tool)
    :cross_out_overlaps => crossing.press()
    :hint => hinting.ask()
    :undo => game.undo_change()
    :redo => game.redo_change()
    :start_over => game.change(sheet => sheet = Worksheet(game.puzzle))
    :cancel => {
      hand.let_go()
      show.stop()
    }
  }
}
