// Dragging works whatever text is selected.
import test_tabs { BrowserTab, css, open_tab }
import ./playing { bellies, point_at_cell }

with test_tabs

type Selection = everything | header_to_pond

fn select(tab: BrowserTab, selection: Selection) {
  match selection {
    :everything => tab.press("ctrl+a")
    :header_to_pond => {
      tab.point_at(css(".page > header"), 700.0, 30.0)
      tab.pointer_down()
      for row in [2, 5] { point_at_cell(tab, row, 8) }
      tab.pointer_up()
    }
  }
}

// It goes in short moves, as a hand does, so that the browser has its chance to drag the selection.
fn drag_between(tab: BrowserTab, from: (Int, Int), to: (Int, Int)) {
  point_at_cell(tab, from.0, from.1)
  tab.pointer_down()
  for step in 1..=8 {
    (down, across) = (step * 5 * (to.0 - from.0), step * 5 * (to.1 - from.1))
    tab.point_at(css("#pond"), F64(20 + 40 * from.1 + across), F64(20 + 40 * from.0 + down))
  }

  tab.pointer_up()
}

test "with text selected, a drag sizes Ada, and another draws an arrow from her to Cy" {
  set_time_limit(120s)
  (tab, selection) = (open_tab("/?pond=1"), each(Selection.all))
  select(tab, selection)
  drag_between(tab, (3, 3), (3, 2))
  expect bellies(tab) == "3 3 ? 3"
  tab.press("a")
  select(tab, selection)
  drag_between(tab, (3, 3), (7, 4))
  expect tab.texts(css(".arrow-list li")) == ["Ada → Cy"]
}
