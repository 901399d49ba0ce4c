import test_tabs { css, open_tab }
import ./page_tests/helpers {
  bellies, cell, drag_through, floating_sizes, frog, hold_through, move_to, set_size, shifted,
  touch_through,
}

with test_tabs

test "a first tap selects a frog, and later ones go round its sizes" {
  tab = open_tab("/")
  for belly in ["?", "1", "3", "5", "?"] {
    tab.click(frog("Ada"))
    expect bellies(tab) == "{belly} 3 ? 3"
  }
}

test "a finger's taps do the same" {
  tab = open_tab("/")
  for belly in ["?", "1", "3"] {
    tab.tap(frog("Ada"))
    expect bellies(tab) == "{belly} 3 ? 3"
  }
}

test "a given size can't be changed" {
  tab = open_tab("/")
  tab.click(frog("Bo"))
  tab.click(frog("Bo"))
  expect bellies(tab) == "? 3 ? 3" and tab.is_visible("This size is given: 3 wide.")
}

test "sizes can be crossed out until one is left, and choosing that one again clears it" {
  tab = open_tab("/")
  tab.click(frog("Cy"))
  expect tab.texts(css(".choose")) == ["1", "3", "5"]
  tab.click("Cross out 3")
  expect floating_sizes(tab) == ["1·5"]
  tab.click("Cross out 1")
  expect bellies(tab) == "? 3 5 3" and tab.is_disabled("Cross out 5")
  tab.click("Size 5")
  expect bellies(tab) == "? 3 ? 3" and tab.count(css(".options")) == 0
}

test "a total follows the sizes" {
  tab = open_tab("/")
  expect tab.count(css(".total.met, .total.missed")) == 0
  set_size(tab, "Ada", 3)
  expect tab.name_of(css(".total.met")) == "Open water in row 3: needs 3, has 3"
  tab.click("Size 5")
  expect tab.name_of(css(".total.missed")) == "Open water in row 3: needs 3, has 2"
  tab.click("Size 1")
  set_size(tab, "Cy", 5)
  expect tab.name_of(css(".total.missed")) == "Open water in row 3: needs 3, has 5"
}

test "dragging swells a frog to the pointer, as far as it has room" {
  tab = open_tab("/")
  hold_through(tab, [cell(7, 4), cell(7, 9)])
  expect bellies(tab) == "? 3 5 3"
  move_to(tab, cell(6, 4))
  tab.pointer_up()
  expect bellies(tab) == "? 3 3 3"
  tab.reload()
  expect bellies(tab) == "? 3 3 3"
}

test "a drag that's interrupted changes nothing" {
  tab = open_tab("/")
  hold_through(tab, [cell(7, 4), cell(7, 6)])
  tab.press("escape")
  tab.pointer_up()
  expect bellies(tab) == "? 3 ? 3"

  tab.resize(390, 500)
  touch_through(tab, [cell(7, 4), cell(5, 4)])
  expect bellies(tab) == "? 3 5 3"
  tab.cancel_touch()
  expect bellies(tab) == "? 3 ? 3"
}

test "an unsteady tap is still one tap" {
  tab = open_tab("/")
  for belly in ["?", "1", "3"] {
    drag_through(tab, [cell(7, 4), shifted(cell(7, 4), 8, 0)])
    expect bellies(tab) == "? 3 {belly} 3"
  }
}

test "an unsteady tap on a puffed frog's side selects it, and doesn't shrink it" {
  tab = open_tab("/")
  set_size(tab, "Cy", 5)
  tab.press("escape")
  drag_through(tab, [cell(7, 5), shifted(cell(7, 5), 8, 0)])
  expect bellies(tab) == "? 3 5 3" and tab.texts(css(".picker strong")) == ["Cy"]
}

test "a selected frog's larger sizes are outlined, and only given sizes look given" {
  tab = open_tab("/?pond=2")
  set_size(tab, "Bo", 3)
  expect tab.attribute(css(".ring"), "d") == "M120 40h200v200h-200z"
  expect tab.texts(css("#pond .given .size")) == ["1"]
}
