// The selected frog's sizes, each of which can be chosen or crossed out.
import icons { Icon }
import ./cast { name_of }
import ./frog_art { Portrait }
import ./game
import ./hand
import ./rules/square { FrogSize }

pub view SizePicker() {
  <div class="picker">
    if hand.selected is some(frog) {
      <strong><Portrait frog={frog}/>{name_of(frog)}</strong>
      if game.puzzle.clues.given_size(frog) is some(size) {
        <p>"This size is given: {size} wide."</p>
      } else {
        for size in game.sheet.choices(frog) { <Choice frog={frog} size={size}/> }
      }
    } else {
      <p>"Drag outward from a frog to size it, or tap it to see its choices."</p>
    }
  </div>
}

view Choice(frog: Size, size: FrogSize) {
  is_chosen = game.sheet.size_of(frog) == size
  is_crossed = not game.sheet.marks[frog].open.has(size)

  <div class="choice" class.crossed={is_crossed}>
    <button
      class="choose"
      class.primary={is_chosen}
      aria-label="Size {size}"
      aria-pressed={is_chosen}
      on.click={game.change(sheet => if is_chosen {
        sheet.clear(frog)
      } else {
        sheet.choose(frog, size)
      })}
    >
      "{size}"
    </button>
    <button
      class="cross ghost"
      aria-label={if is_crossed { "Bring back {size}" } else { "Cross out {size}" }}
      data-tip={if is_crossed { "Bring back" } else { "Cross out" }}
      disabled={is_chosen}
      on.click={game.change(sheet => sheet.toggle_open(frog, size))}
    >
      <Icon name={if is_crossed { icons.plus } else { icons.x }}/>
    </button>
  </div>
}
