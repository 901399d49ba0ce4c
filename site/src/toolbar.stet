// The choice of tool, and what that tool needs.
import icons { Icon }
import ./cast { name_of }
import ./commands { Action }
import ./game
import ./hand
import ./size_picker { SizePicker }

pub view Toolbar() {
  <div class="toolbar">
    <div class="segmented" role="group" aria-label="Tool">
      <button aria-pressed={hand.tool == :sizes} on.click={hand.pick_up(:sizes)}>
        <Icon name={icons.expand}/>"Sizes"
      </button>
      <button aria-pressed={hand.tool == :arrows} on.click={hand.pick_up(:arrows)}>
        <Icon name={icons.move_up_right}/>"Arrows"
      </button>
    </div>
    <button class="ghost" on.click={commands.perform(:hint)}>
      <Icon name={icons.lightbulb}/>"Hint"
    </button>
    <IconButton does={:undo} label="Undo" disabled={not game.can_undo}>
      <Icon name={icons.undo_2}/>
    </IconButton>
    <IconButton does={:redo} label="Redo" disabled={not game.can_redo}>
      <Icon name={icons.redo_2}/>
    </IconButton>
  </div>
  match (hand.tool, hand.selected) {
    (:sizes, _) => <SizePicker/>
    (:arrows, none) => <p>
      "Drag from a frog to one that puffed after it, or tap one and then the other."
    </p>
    (:arrows, some(frog)) => <p>"Now tap a frog that puffed after {name_of(frog)}."</p>
  }
  <div class="toolbar">
    <button class="overlaps" on.click={commands.perform(:cross_out_overlaps)}>
      <Icon name={icons.copy_x}/>"Cross out overlaps"
    </button>
    <button class="ghost" on.click={commands.perform(:start_over)}>
      <Icon name={icons.eraser}/>"Start over"
    </button>
  </div>
}

view IconButton(does: Action, label: Str, children: view(), ...button) {
  <button
    class="ghost icon"
    aria-label={label}
    data-tip={label}
    on.click={commands.perform(does)}
    ...
  >
    children()
  </button>
}
