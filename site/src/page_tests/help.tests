// "How to play".
import test_tabs { css, open_tab }

with test_tabs

test "the help shows that the order matters" {
  tab = open_tab("/")
  tab.click("How to play")
  expect tab.texts(css("figcaption")) == ["Ada goes first: 5 and 1", "Bo goes first: 1 and 5"]
  tab.click("Close")
  expect tab.count(css("figcaption")) == 0
}

test "the help explains sightings" {
  tab = open_tab("/")
  tab.click("How to play")
  expect tab.has_text(css(".help"), "an arrow with an eye on it is a sighting")
}

test "the help lists Cross out overlaps and its key" {
  button = "Cross out overlaps"
  tab = open_tab("/")
  tab.click("How to play")
  expect tab.has_text(css(".help ol"), button)
  at = tab.texts(css(".help dt")).find(button) else panic("it isn't listed")
  expect tab.texts(css(".help dd"))[at] == "O"
}
