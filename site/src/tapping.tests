// Telling a tap from a drag, wherever on a frog the press lands.
import test_tabs { BrowserTab, css, open_tab, role }
import ./playing { bellies, frog }

with test_tabs

// These are in the drawing's units, of which a cell has 40. A frog's rounded corners are left out.
type Percent = Int where -80 <= it <= 80
type Slip = Int where -14 <= it <= 14

// Cy sits at this point of the first pond.
const seat_x = 180
const seat_y = 300

fn pond_with_cy(size: Int, browser: Str) -> BrowserTab {
  tab = open_tab("/?pond=1", browser: browser)
  tab.press_in(frog("Cy"), "enter")
  tab.press("{size}")
  tab.press("escape")
  tab
}

fn press_and_move(tab: BrowserTab, x: Int, y: Int, right: Int, down: Int) {
  tab.point_at(css("#pond"), F64(x), F64(y))
  tab.pointer_down()
  tab.point_at(css("#pond"), F64(x + right), F64(y + down))
  tab.pointer_up()
}

fn all_that_a_tap_affects(tab: BrowserTab) -> List<Text> {
  [bellies(tab)] + tab.texts(css(".frog[aria-pressed=true] .tag, .arrow-list li"))
}

test "a tap that slips less than half a cell does what a steady one does" (
  across: Percent,
  along: Percent,
  right: Slip,
  down: Slip,
) {
  set_time_limit(120s)
  size = each(1, 5)
  (steady, unsteady) = (pond_with_cy(size, "steady"), pond_with_cy(size, "unsteady"))
  (x, y) = (seat_x + 20 * size * across / 100, seat_y + 20 * size * along / 100)

  // The taps select Cy, give it its next size, start an arrow, and end one from Ada.
  for keys_first in [List<Text>(), [], ["a"], ["escape", "enter"]] {
    for tab in [steady, unsteady] {
      for key in keys_first { tab.press_in(frog("Ada"), key) }
    }

    press_and_move(steady, x, y, 0, 0)
    press_and_move(unsteady, x, y, right, down)
    expect all_that_a_tap_affects(unsteady) == all_that_a_tap_affects(steady)
  }
}
