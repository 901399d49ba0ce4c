// Drawing and erasing arrows, and how the line-up follows them.
import test_tabs { css, open_tab }
import ./helpers { bellies, cell, drag_through, draw_arrow, frog, line_up, listed_arrows, tile }

with test_tabs

test "an arrow is drawn from the earlier frog, and the line-up follows it" {
  tab = open_tab("/")
  expect line_up(tab) == "Ada Bo Cy Dot"
  draw_arrow(tab, "Bo", "Ada")
  draw_arrow(tab, "Bo", "Ada")
  expect line_up(tab) == "Bo Ada Cy Dot" and tab.texts(css(".turn small")) == ["1", "2", "3", "4"]
  expect listed_arrows(tab) == ["Bo → Ada"]
  expect tab.attribute(css(".arrow"), "transform") == "translate(260 140) rotate(180)"
  expect tab.attribute(css(".arrow .head"), "transform") == "translate(96 -4) rotate(18)"
}

test "a circle is flagged as soon as it closes, until one of its arrows is erased" {
  tab = open_tab("/")
  red = css("li[data-standing=red]")
  draw_arrow(tab, "Ada", "Bo")
  draw_arrow(tab, "Bo", "Cy")
  draw_arrow(tab, "Cy", "Dot")
  expect tab.count(red) == 0
  draw_arrow(tab, "Cy", "Ada")
  expect tab.texts(red) == ["Ada → Bo", "Bo → Cy", "Cy → Ada"]
  expect tab.count(css(".arrow[data-standing=red]")) == 3
  tab.click("Erase Ada before Bo")
  expect tab.count(red) == 0 and line_up(tab) == "Bo Cy Ada Dot"
}

test "an arrow can be dragged to any part of a frog, but not to open water or to its own frog" {
  tab = open_tab("/")
  tab.click("Arrows")
  for end in [cell(5, 5), cell(7, 4), cell(4, 7)] {
    drag_through(tab, [cell(7, 4), cell(1, 1), end])
  }

  expect listed_arrows(tab) == ["Cy → Bo"] and tab.count(css(".arrow")) == 1
  expect bellies(tab) == "? 3 ? 3"
}

test "an arrow that's half drawn is dropped by a second tap or a change of tool" {
  tab = open_tab("/")
  draw_arrow(tab, "Ada", "Ada")
  tab.click(frog("Bo"))
  expect tab.is_visible("Now tap a frog that puffed after Bo.")
  tab.click("Sizes")
  draw_arrow(tab, "Dot", "Cy")
  expect listed_arrows(tab) == ["Dot → Cy"]
}

test "the line-up can be dragged, even against an arrow" {
  tab = open_tab("/")
  draw_arrow(tab, "Ada", "Bo")
  tab.drag(tile("Ada"), tile("Cy"))
  expect line_up(tab) == "Bo Cy Ada Dot"
  tab.reload()
  expect line_up(tab) == "Bo Cy Ada Dot"
  expect tab.texts(css("li[data-standing=ignored]")) == ["Ada → Bo"]
}
