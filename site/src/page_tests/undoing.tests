// Undo, Redo and Start over.
import test_tabs { open_tab }
import ./helpers { bellies, draw_arrow, line_up, set_size, size_first_pond }

with test_tabs

test "undo takes back an arrow together with its change to the line-up" {
  tab = open_tab("/")
  expect tab.is_disabled("Undo") and tab.is_disabled("Redo")
  set_size(tab, "Ada", 3)
  draw_arrow(tab, "Bo", "Ada")
  tab.click("Undo")
  expect line_up(tab) == "Ada Bo Cy Dot" and bellies(tab) == "3 3 ? 3"
  tab.click("Undo")
  expect bellies(tab) == "? 3 ? 3" and tab.is_disabled("Undo")
  tab.click("Redo")
  tab.click("Redo")
  expect line_up(tab) == "Bo Ada Cy Dot" and bellies(tab) == "3 3 ? 3" and tab.is_disabled("Redo")
}

test "starting over can be undone, even if it's pressed twice" {
  tab = open_tab("/")
  size_first_pond(tab)
  tab.click("Start over")
  tab.click("Start over")
  expect bellies(tab) == "? 3 ? 3"
  tab.click("Undo")
  expect bellies(tab) == "3 3 5 3"
}
