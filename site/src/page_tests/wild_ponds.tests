// The browser has to give each address the same pond as survey/, which runs natively.
import test_tabs { BrowserTab, css, open_tab }
import ./helpers { bellies, follow_hints, let_them_puff, listed_sightings, remark }

with test_tabs

// Each frog's row and column, as in "2,3 3,7".
fn seats(tab: BrowserTab) -> Text {
  List
    .filled_by(tab.count(css(".frog")), frog => tab.name_of(css("#frog-{frog}")))
    .map(label => label.cut_text("row ").1 else panic("the label has no row"))
    .map(place => place.replace(", column ", ","))
    .join(" ")
}

test "gentle-0 is the pond that it always was" {
  tab = open_tab("/?pond=gentle-0")
  expect seats(tab) == "2,5 5,7 6,3 8,6 9,4 9,8"
  expect bellies(tab) == "3 ? ? ? ? 3" and tab.texts(css(".total text")) == ["4", "2"]
}

test "tricky-5 is the pond that it always was" {
  tab = open_tab("/?pond=tricky-5")
  expect seats(tab) == "2,3 3,7 3,11 6,9 7,3 8,6 9,9 10,3 11,6"
  expect bellies(tab) == "? 3 ? ? ? ? ? 1 ?" and tab.texts(css(".total text")) == ["6", "5", "5"]
}

test "fiendish-99999 is the pond that it always was" {
  tab = open_tab("/?pond=fiendish-99999")
  expect seats(tab) == "3,2 3,7 3,13 6,3 6,7 6,11 7,14 9,3 9,7 9,12 11,10 12,6 12,13"
  expect bellies(tab) == "? ? ? ? ? ? ? ? ? 1 ? 1 ?"
  expect tab.texts(css(".total text")) == ["4", "4", "5", "5"]
}

test "the first and last watched ponds are the same after a reload, and hints win them" {
  set_time_limit(120s)
  (seed, frogs, totals, seen) = each(
    (
      0,
      "4,3 4,11 6,8 7,11 8,2 10,2 10,11 11,5 11,8",
      "7 8",
      "Seen: Dot before Bo, Seen: Fay before Eli, Seen: Fay before Hal",
    ),
    (
      99_999,
      "3,8 3,11 4,5 7,3 8,7 9,11 11,4 12,10 12,12",
      "7 5",
      "Seen: Fay before Hal, Seen: Ivy before Fay",
    ),
  )
  tab = open_tab("/?pond=watched-{seed}")
  for _ in 0..2 {
    expect tab.is_visible("Watched pond {seed}")
    expect tab.name_of(css("#pond")) == "The pond, 13 cells each way"
    expect seats(tab) == frogs and bellies(tab) == "? ? ? ? ? ? ? ? ?"
    expect tab.texts(css(".total text")).join(" ") == totals
    expect listed_sightings(tab).join(", ") == seen
    tab.reload()
  }

  _ = follow_hints(tab)
  let_them_puff(tab)
  expect remark(tab).starts_with("Solved!")
}

test "tricky-5 has no sightings, and the solution that it always had" {
  set_time_limit(120s)
  tab = open_tab("/?pond=tricky-5")
  expect tab.count(css(".arrow, .sighting-list")) == 0
  _ = follow_hints(tab)
  expect bellies(tab) == "3 3 3 3 5 1 3 1 3"
}
