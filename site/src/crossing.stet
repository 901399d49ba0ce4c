// The "Cross out overlaps" button, and what the ox says about its latest press.
import ./game
import ./hinting
import ./rules/overlaps { cross_out_overlaps }
import ./rules/worksheet { Worksheet }
import ./show

// How many sizes a press crossed out, and the worksheet that it made. If another tab's work was
// kept instead, that worksheet is never shown, and so neither is the count.
data Press { count: Int, sheet: Worksheet }

var latest: Press? = none

live is_news = @latest?.sheet == game.sheet and hinting.hint is none and not show.is_playing

pub live count: Int? = if @is_news { @latest?.count } else { none }

pub fn press() {
  hinting.put_away()
  show.stop()
  var crossed = copy game.sheet
  crossed_count = cross_out_overlaps(edit crossed)
  game.change(sheet => sheet = copy crossed)
  @latest = Press { count: crossed_count, sheet: crossed }
}

// Otherwise an Undo that led back to the same worksheet would bring the count back too.
task forget_old_news {
  run while @latest is not none and not @is_news

  @latest = none
}
