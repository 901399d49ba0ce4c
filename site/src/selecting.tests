// Dragging works whatever text is selected.
import test_tabs { BrowserTab, css, open_tab }
import ./playing { bellies, line_up, listed_arrows, point_at_cell }

with test_tabs

type Selection = everything | header_to_pond

fn select(tab: BrowserTab, selection: Selection) {
  match selection {
    :everything => tab.press("ctrl+a")
    :header_to_pond => {
      tab.point_at(css(".page > header"), 700.0, 30.0)
      tab.pointer_down()
      for row in [2, 5] { point_at_cell(tab, row, 8) }
      tab.pointer_up()
    }
  }
}

// It goes in short moves, as a hand does, so that the browser has its chance to drag the selection.
fn drag_between(tab: BrowserTab, from: (Int, Int), to: (Int, Int)) {
  point_at_cell(tab, from.0, from.1)
  tab.pointer_down()
  for step in 1..=8 {
    (down, across) = (step * 5 * (to.0 - from.0), step * 5 * (to.1 - from.1))
    tab.point_at(css("#pond"), F64(20 + 40 * from.1 + across), F64(20 + 40 * from.0 + down))
  }

  tab.pointer_up()
}

test "with text selected, a drag sizes Ada, and another draws an arrow from her to Cy" {
  set_time_limit(120s)
  (tab, selection) = (open_tab("/?pond=1"), each(Selection.all))
  select(tab, selection)
  drag_between(tab, (3, 3), (3, 2))
  expect bellies(tab) == "3 3 ? 3"
  tab.press("a")
  select(tab, selection)
  drag_between(tab, (3, 3), (7, 4))
  expect listed_arrows(tab) == ["Ada → Cy"]
}

// In short moves from a point of one element where there's no control, to the middle of another.
fn sweep(tab: BrowserTab, from: Str, to: Str) {
  (start, end) = (tab.bounding_box(from), tab.bounding_box(to))
  (x, y) = (start.x + 0.62 * start.width, start.y + start.height / 2.0)
  slide(tab, x, y, end.x + end.width / 2.0 - x, end.y + end.height / 2.0 - y)
}

fn slide(tab: BrowserTab, x: F64, y: F64, right: F64, down: F64) {
  tab.point_at(css("html"), x, y)
  tab.pointer_down()
  for share in [0.05, 0.1, 0.5, 1.0] {
    tab.point_at(css("html"), x + share * right, y + share * down)
  }

  tab.pointer_up()
}

fn carry(tab: BrowserTab, from: Str, to: Str) {
  (start, end) = (tab.bounding_box(from), tab.bounding_box(to))
  slide(
    tab,
    start.x + start.width / 2.0,
    start.y + start.height / 2.0,
    end.x - start.x,
    end.y - start.y,
  )
}

type Drag = size | tile | handle | arrow

test "whatever part of the page is selected, every kind of drag does its job" {
  set_time_limit(120s)
  parts = [".page > header", ".panel > h2", ".tray h3"]
  (from, to) = each(parts.flat_map(part => [(part, "#pond"), (part, ".finale")]) + [("", "")])
  tab = open_tab("/?pond=1")
  for kind in Drag.all {
    tab.press(if kind == :arrow { "a" } else { "s" })
    if from == "" { tab.press("ctrl+a") } else { sweep(tab, css(from), css(to)) }
    match kind {
      :size => drag_between(tab, (7, 4), (7, 6))
      :tile => carry(tab, css(".turn b", text: "Ada"), css(".turn b", text: "Bo"))
      :handle => carry(tab, "Move Dot", "Move Cy")
      :arrow => drag_between(tab, (3, 6), (3, 3))
    }
  }

  expect bellies(tab) == "? 3 5 3" and line_up(tab) == "Bo Ada Dot Cy"
  expect listed_arrows(tab) == ["Bo → Ada"]
}
