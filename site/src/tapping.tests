// Telling a tap from a drag, wherever on a frog the press lands.
import random
import test_tabs { BrowserTab, css, open_tab }
import ./playing { bellies, frog, label_texts, listed_arrows, type_size }

with test_tabs

// Cy sits at this point of the first pond, in the drawing's units, of which a cell has 40.
const seat_x = 180
const seat_y = 300

// Leaves nothing selected.
fn start_over_with_cy(tab: BrowserTab, size: Int) {
  tab.click("Start over")
  tab.press("s")
  type_size(tab, "Cy", size)
  tab.press("escape")
}

fn press_and_move(tab: BrowserTab, x: Int, y: Int, right: Int, down: Int) {
  tab.point_at(css("#pond"), F64(x), F64(y))
  tab.pointer_down()
  tab.point_at(css("#pond"), F64(x + right), F64(y + down))
  tab.pointer_up()
}

fn all_that_a_tap_affects(tab: BrowserTab) -> List<Text> {
  [bellies(tab)] + label_texts(tab, ".frog[aria-pressed=true]", ".tag") + listed_arrows(tab)
}

test "a tap that slips less than half a cell does what a steady one does" {
  set_time_limit(120s)
  size = each(1, 3, 5)
  (steady, unsteady) = (open_tab("/", browser: "steady"), open_tab("/", browser: "unsteady"))
  var rng = random.new(size)
  for _ in 0..4 {
    // This keeps off the frog's rounded corners.
    reach = 16 * size
    (x, y) = (seat_x + rng.between(-reach, reach), seat_y + rng.between(-reach, reach))
    (right, down) = (rng.between(-14, 14), rng.between(-14, 14))

    // The taps start an arrow, end one from Ada, select Cy, and give it its next size.
    for tab in [steady, unsteady] { start_over_with_cy(tab, size) }
    for keys_first in [["a"], ["escape", "enter"], ["s"], List<Text>()] {
      for tab in [steady, unsteady] {
        for key in keys_first { tab.press_in(frog("Ada"), key) }
      }

      press_and_move(steady, x, y, 0, 0)
      press_and_move(unsteady, x, y, right, down)
      expect all_that_a_tap_affects(unsteady) == all_that_a_tap_affects(steady)
    }
  }
}

test "a drag of one cell from a frog's side makes it larger or smaller" {
  tab = open_tab("/")
  start_over_with_cy(tab, 3)
  (right, belly) = each((40, "5"), (-40, "1"))
  press_and_move(tab, seat_x + 40, seat_y, right, 0)
  expect bellies(tab) == "? 3 {belly} 3"
}
