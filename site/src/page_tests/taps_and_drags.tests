// Dragging a frog, and telling a tap from a drag wherever on it the press lands.
import random
import test_tabs { BrowserTab, css, open_tab }
import ./helpers {
  bellies, cell, drag_through, frog, hold_through, label_texts, listed_arrows, move_to, set_size,
  shifted, touch_through, type_size,
}

with test_tabs

// Leaves nothing selected.
fn start_over_with_cy(tab: BrowserTab, size: Int) {
  tab.click("Start over")
  tab.press("s")
  type_size(tab, "Cy", size)
  tab.press("escape")
}

fn all_that_a_tap_affects(tab: BrowserTab) -> List<Text> {
  [bellies(tab)] + label_texts(tab, ".frog[aria-pressed=true]", ".tag") + listed_arrows(tab)
}

test "a tap that slips less than half a cell does what a steady one does" {
  set_time_limit(120s)
  size = each(1, 3, 5)
  (steady, unsteady) = (open_tab("/", browser: "steady"), open_tab("/", browser: "unsteady"))
  var rng = random.new(size)
  for _ in 0..4 {
    // Tthe keeps on Cy, and off the rounded corners.
    reach = 16 * size
    pressed = shifted(cell(7, 4), rng.between(-reach, reach), rng.between(-reach, reach))
    slipped = shifted(pressed, rng.between(-14, 14), rng.between(-14, 14))

    // The taps start an arrow, end one from Ada, select Cy, and give it its next size.
    for tab in [steady, unsteady] { start_over_with_cy(tab, size) }
    for keys_first in [["a"], ["escape", "enter"], ["s"], List<Text>()] {
      for tab in [steady, unsteady] {
        for key in keys_first { tab.press_in(frog("Ada"), key) }
      }

      drag_through(steady, [pressed, pressed])
      drag_through(unsteady, [pressed, slipped])
      expect all_that_a_tap_affects(unsteady) == all_that_a_tap_affects(steady)
    }
  }
}

test "a drag of one cell from a frog's side makes it larger or smaller" {
  tab = open_tab("/")
  start_over_with_cy(tab, 3)
  (column, belly) = each((6, "5"), (4, "1"))
  drag_through(tab, [cell(7, 5), cell(7, column)])
  expect bellies(tab) == "? 3 {belly} 3"
}

test "dragging swells a frog to the pointer, as far as it has room" {
  tab = open_tab("/")
  hold_through(tab, [cell(7, 4), cell(7, 9)])
  expect bellies(tab) == "? 3 5 3"
  move_to(tab, cell(6, 4))
  tab.pointer_up()
  expect bellies(tab) == "? 3 3 3"
  tab.reload()
  expect bellies(tab) == "? 3 3 3"
}

test "a drag that's interrupted changes nothing" {
  tab = open_tab("/")
  hold_through(tab, [cell(7, 4), cell(7, 6)])
  tab.press("escape")
  tab.pointer_up()
  expect bellies(tab) == "? 3 ? 3"

  tab.resize(390, 500)
  touch_through(tab, [cell(7, 4), cell(5, 4)])
  expect bellies(tab) == "? 3 5 3"
  tab.cancel_touch()
  expect bellies(tab) == "? 3 ? 3"
}

test "an unsteady tap is still one tap" {
  tab = open_tab("/")
  for belly in ["?", "1", "3"] {
    drag_through(tab, [cell(7, 4), shifted(cell(7, 4), 8, 0)])
    expect bellies(tab) == "? 3 {belly} 3"
  }
}

test "an unsteady tap on a puffed frog's side selects it, and doesn't shrink it" {
  tab = open_tab("/")
  set_size(tab, "Cy", 5)
  tab.press("escape")
  drag_through(tab, [cell(7, 5), shifted(cell(7, 5), 8, 0)])
  expect bellies(tab) == "? 3 5 3" and tab.texts(css(".picker strong")) == ["Cy"]
}

test "an unsteady tap on a puffed frog's side ends an arrow there" {
  tab = open_tab("/")
  tab.click("Arrows")
  tab.click(frog("Ada"))
  touch_through(tab, [cell(3, 7), shifted(cell(3, 7), 8, 0)])
  tab.finger_up()
  expect listed_arrows(tab) == ["Ada → Bo"]
}
