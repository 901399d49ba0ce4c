// The button that puts the player's answer to the test.
import icons { Icon }
import ./game
import ./hinting
import ./show

pub view PuffButton() {
  unsized = game.sheet.options().count(sizes => sizes.size > 1)
  is_showing = show.turns_taken is not none and not show.is_won

  <div class="finale">
    <button
      class.primary={not is_showing and not show.is_won}
      disabled={unsized > 0}
      on.click={if is_showing { show.stop() } else { start() }}
    >
      if unsized > 0 {
        "{unsized.with_noun("frog", "frogs")} left to size"
      } else if is_showing {
        <Icon name={icons.pencil}/>"Back to my sizes"
      } else {
        <Icon name={icons.play}/>
        if show.is_won { "Watch again" } else { "Let them puff!" }
      }
    </button>
    if show.is_won {
      <button class="primary" on.click={game.open_next()}>
        "Next pond"<Icon name={icons.arrow_right}/>
      </button>
    }
  </div>
}

// On a phone, the ox and the pond may be off the top of the screen.
fn start() {
  Window.scroll_into_view("ox")
  Window.scroll_into_view("pond-frame")
  hinting.put_away()
  show.play()
}
