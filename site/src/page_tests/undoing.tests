// Undo, Redo and Start over.
import test_tabs { open_tab }
import ./helpers {
  bellies, draw_arrow, last_buttons, let_them_puff, line_up, remark, set_size, size_first_pond,
  size_fourth_pond, ticked,
}

with test_tabs

test "undo takes back an arrow together with its change to the line-up" {
  tab = open_tab("/")
  expect tab.is_disabled("Undo") and tab.is_disabled("Redo")
  set_size(tab, "Ada", 3)
  draw_arrow(tab, "Bo", "Ada")
  tab.click("Undo")
  expect line_up(tab) == "Ada Bo Cy Dot" and bellies(tab) == "3 3 ? 3"
  tab.click("Undo")
  expect bellies(tab) == "? 3 ? 3" and tab.is_disabled("Undo")
  tab.click("Redo")
  tab.click("Redo")
  expect line_up(tab) == "Bo Ada Cy Dot" and bellies(tab) == "3 3 ? 3" and tab.is_disabled("Redo")
}

test "starting over can be undone, even if it's pressed twice" {
  tab = open_tab("/")
  size_first_pond(tab)
  tab.click("Start over")
  tab.click("Start over")
  expect bellies(tab) == "? 3 ? 3"
  tab.click("Undo")
  expect bellies(tab) == "3 3 5 3"
}

test "starting over after a win keeps the tick, and undoing it brings the win back with no show" {
  tab = open_tab("/?pond=4")
  size_fourth_pond(tab)
  let_them_puff(tab)
  tab.click("Start over")
  expect ticked(tab) == ["4. After You"] and last_buttons(tab) == ["2 frogs left to size"]
  set_size(tab, "Ada", 5)
  expect last_buttons(tab) == ["1 frog left to size"]
  for _ in 0..2 { tab.click("Undo") }
  expect remark(tab) == "Solved! Ada got to 5 wide. Most impressive. I happen to be 7."
  expect last_buttons(tab) == ["Watch again", "Next pond"]
}
