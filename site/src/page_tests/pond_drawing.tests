// The drawing of the pond: its frogs, rocks, totals and outlines.
import test_tabs { css, open_tab }
import ./helpers { bellies, set_size }

with test_tabs

test "the first pond is drawn as it was sketched" {
  tab = open_tab("/")
  expect bellies(tab) == "? 3 ? 3"
  expect tab.attribute(css("#frog-1"), "transform") == "translate(260 140)"
  expect tab.attribute(css("#frog-1 .body"), "width") == "117"
  expect tab.attribute(css("#frog-0 .body"), "width") == "37"
  expect tab.attribute(css("#pond .rock"), "transform") == "translate(340 100)"
  expect tab.attribute(css(".total"), "transform") == "translate(20 140)"
  expect tab.texts(css(".total text")) == ["3"]
  expect tab.name_of(css(".total")) == "Open water in row 3: needs 3, has 5"
}

test "a total's lane runs along its own row or column" {
  tab = open_tab("/?pond=3")
  water = tab.bounding_box(css(".water"))
  cell = water.width / 10.0
  lanes = tab.bounding_boxes(css(".lane")).map(lane => {
    [lane.x - water.x, lane.y - water.y, lane.width, lane.height]
      .map(length => (length / cell).abs().to_fixed(0))
      .join(" ")
  })

  // Each is its left, top, width and height, in cells.
  expect lanes == ["0 6 10 1", "3 0 1 10"]
}

test "a total follows the sizes" {
  tab = open_tab("/")
  expect tab.count(css(".total.met, .total.missed")) == 0
  set_size(tab, "Ada", 3)
  expect tab.name_of(css(".total.met")) == "Open water in row 3: needs 3, has 3"
  tab.click("Size 5")
  expect tab.name_of(css(".total.missed")) == "Open water in row 3: needs 3, has 2"
  tab.click("Size 1")
  set_size(tab, "Cy", 5)
  expect tab.name_of(css(".total.missed")) == "Open water in row 3: needs 3, has 5"
}

test "a selected frog's larger sizes are outlined, and only given sizes look given" {
  tab = open_tab("/?pond=2")
  set_size(tab, "Bo", 3)
  expect tab.attribute(css(".ring"), "d") == "M120 40h200v200h-200z"
  expect tab.texts(css("#pond .given .size")) == ["1"]
}

test "two rocks that landed on one cell are drawn and labeled once" {
  tab = open_tab("/?pond=tricky-5")
  expect tab.count(css("#pond .rock")) == 1
  expect tab.name_of(css("#pond .rock")) == "Rock in row 4, column 4"
}
