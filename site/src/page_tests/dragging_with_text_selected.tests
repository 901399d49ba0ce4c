// Dragging works whatever text is selected.
import test_tabs { BrowserTab, css, open_tab }
import ../layout { Point }
import ./helpers { bellies, cell, drag_through, line_up, listed_arrows, move_to, place_in, tile }

with test_tabs

type Selection = everything | header_to_pond

fn select(tab: BrowserTab, selection: Selection) {
  match selection {
    :everything => tab.press("ctrl+a")
    :header_to_pond => {
      tab.point_at(css(".page > header"), 700.0, 30.0)
      tab.pointer_down()
      for row in [2, 5] { move_to(tab, cell(row, 8)) }
      tab.pointer_up()
    }
  }
}

// It goes in short moves, as a hand does, so that the browser has its chance to drag the selection.
fn drag_slowly(tab: BrowserTab, from: Point, to: Point, within: Str = "#pond") {
  points = [0.0, 0.05, 0.1, 0.25, 0.5, 1.0].map(share => Point {
    x: from.x + share * (to.x - from.x),
    y: from.y + share * (to.y - from.y),
  })

  drag_through(tab, points, within: within)
}

test "with text selected, a drag sizes Ada, and another draws an arrow from her to Cy" {
  set_time_limit(120s)
  (tab, selection) = (open_tab("/?pond=1"), each(Selection.all))
  select(tab, selection)
  drag_slowly(tab, cell(3, 3), cell(3, 2))
  expect bellies(tab) == "3 3 ? 3"
  tab.press("a")
  select(tab, selection)
  drag_slowly(tab, cell(3, 3), cell(7, 4))
  expect listed_arrows(tab) == ["Ada → Cy"]
}

// From a share of the way across one element, to the middle of another.
fn drag_across_page(tab: BrowserTab, from: Str, to: Str, across: F64 = 0.5) {
  drag_slowly(tab, place_in(tab, from, across), place_in(tab, to, 0.5), within: "html")
}

type Drag = size | tile | handle | arrow

test "whatever part of the page is selected, every kind of drag does its job" {
  set_time_limit(120s)
  parts = [".page > header", ".panel > h2", ".tray h3"]
  (from, to) = each(parts.flat_map(part => [(part, "#pond"), (part, ".finale")]) + [("", "")])
  tab = open_tab("/?pond=1")
  for kind in Drag.all {
    tab.press(if kind == :arrow { "a" } else { "s" })
    if from == "" {
      tab.press("ctrl+a")
    } else {
      drag_across_page(tab, css(from), css(to), across: 0.62)  // None has a control there.
    }

    match kind {
      :size => drag_slowly(tab, cell(7, 4), cell(7, 6))
      :tile => drag_across_page(tab, tile("Ada"), tile("Bo"))
      :handle => drag_across_page(tab, "Move Dot", "Move Cy")
      :arrow => drag_slowly(tab, cell(3, 6), cell(3, 3))
    }
  }

  expect bellies(tab) == "? 3 5 3" and line_up(tab) == "Bo Ada Dot Cy"
  expect listed_arrows(tab) == ["Bo → Ada"]
}
