import test_tabs { css, open_tab }
import ./page_tests/helpers { bellies }

with test_tabs

test "the first pond is drawn as it was sketched" {
  tab = open_tab("/")
  expect bellies(tab) == "? 3 ? 3"
  expect tab.attribute(css("#frog-1"), "transform") == "translate(260 140)"
  expect tab.attribute(css("#frog-1 .body"), "width") == "117"
  expect tab.attribute(css("#frog-0 .body"), "width") == "37"
  expect tab.attribute(css("#pond .rock"), "transform") == "translate(340 100)"
  expect tab.attribute(css(".total"), "transform") == "translate(20 140)"
  expect tab.texts(css(".total text")) == ["3"]
  expect tab.name_of(css(".total")) == "Open water in row 3: needs 3, has 5"
}

test "the address chooses the pond" {
  tab = open_tab("/?pond=2")
  expect bellies(tab) == "1 ? ? ? ?"
  expect tab.attribute(css(".total"), "transform") == "translate(220 20)"
  tab.visit("/?pond=fiendish-5")
  expect tab.is_visible("Fiendish pond 5") and tab.count(css(".frog")) == 13
  tab.visit("/?pond=nonsense")
  expect tab.is_visible("1. First Puff")
}

test "the help shows that the order matters" {
  tab = open_tab("/")
  tab.click("How to play")
  expect tab.texts(css("figcaption")) == ["Ada goes first: 5 and 1", "Bo goes first: 1 and 5"]
  tab.click("Close")
  expect tab.count(css("figcaption")) == 0
}

test "a total's lane runs along its own row or column" {
  tab = open_tab("/?pond=3")
  water = tab.bounding_box(css(".water"))
  cell = water.width / 10.0
  lanes = tab.bounding_boxes(css(".lane")).map(lane => {
    [lane.x - water.x, lane.y - water.y, lane.width, lane.height]
      .map(length => (length / cell).abs().to_fixed(0))
      .join(" ")
  })

  // Each is its left, top, width and height, in cells.
  expect lanes == ["0 6 10 1", "3 0 1 10"]
}
