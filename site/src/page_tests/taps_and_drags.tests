// Telling a tap from a drag, wherever on a frog the press lands.
import random
import test_tabs { BrowserTab, open_tab }
import ./helpers {
  bellies, cell, drag_through, frog, label_texts, listed_arrows, shifted, type_size,
}

with test_tabs

// Leaves nothing selected.
fn start_over_with_cy(tab: BrowserTab, size: Int) {
  tab.click("Start over")
  tab.press("s")
  type_size(tab, "Cy", size)
  tab.press("escape")
}

fn all_that_a_tap_affects(tab: BrowserTab) -> List<Text> {
  [bellies(tab)] + label_texts(tab, ".frog[aria-pressed=true]", ".tag") + listed_arrows(tab)
}

test "a tap that slips less than half a cell does what a steady one does" {
  set_time_limit(120s)
  size = each(1, 3, 5)
  (steady, unsteady) = (open_tab("/", browser: "steady"), open_tab("/", browser: "unsteady"))
  var rng = random.new(size)
  for _ in 0..4 {
    // Tthe keeps on Cy, and off the rounded corners.
    reach = 16 * size
    pressed = shifted(cell(7, 4), rng.between(-reach, reach), rng.between(-reach, reach))
    slipped = shifted(pressed, rng.between(-14, 14), rng.between(-14, 14))

    // The taps start an arrow, end one from Ada, select Cy, and give it its next size.
    for tab in [steady, unsteady] { start_over_with_cy(tab, size) }
    for keys_first in [["a"], ["escape", "enter"], ["s"], List<Text>()] {
      for tab in [steady, unsteady] {
        for key in keys_first { tab.press_in(frog("Ada"), key) }
      }

      drag_through(steady, [pressed, pressed])
      drag_through(unsteady, [pressed, slipped])
      expect all_that_a_tap_affects(unsteady) == all_that_a_tap_affects(steady)
    }
  }
}

test "a drag of one cell from a frog's side makes it larger or smaller" {
  tab = open_tab("/")
  start_over_with_cy(tab, 3)
  (column, belly) = each((6, "5"), (4, "1"))
  drag_through(tab, [cell(7, 5), cell(7, column)])
  expect bellies(tab) == "? 3 {belly} 3"
}
