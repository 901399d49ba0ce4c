// The browser has to give each address the same pond as survey/, which runs natively.
import test_tabs { BrowserTab, css, open_tab }
import ./playing { bellies }

with test_tabs

// Each frog's row and column, as in "2,3 3,7".
fn seats(tab: BrowserTab) -> Text {
  List
    .filled_by(tab.count(css(".frog")), frog => tab.name_of(css("#frog-{frog}")))
    .map(label => label.cut_text("row ").1 else panic("the label has no row"))
    .map(place => place.replace(", column ", ","))
    .join(" ")
}

test "gentle-0 is the pond that it always was" {
  tab = open_tab("/?pond=gentle-0")
  expect seats(tab) == "2,5 5,7 6,3 8,6 9,4 9,8"
  expect bellies(tab) == "3 ? ? ? ? 3" and tab.texts(css(".total text")) == ["4", "2"]
}

test "tricky-5 is the pond that it always was" {
  tab = open_tab("/?pond=tricky-5")
  expect seats(tab) == "2,3 3,7 3,11 6,9 7,3 8,6 9,9 10,3 11,6"
  expect bellies(tab) == "? 3 ? ? ? ? ? 1 ?" and tab.texts(css(".total text")) == ["6", "5", "5"]
}

test "fiendish-99999 is the pond that it always was" {
  tab = open_tab("/?pond=fiendish-99999")
  expect seats(tab) == "3,2 3,7 3,13 6,3 6,7 6,11 7,14 9,3 9,7 9,12 11,10 12,6 12,13"
  expect bellies(tab) == "? ? ? ? ? ? ? ? ? 1 ? 1 ?"
  expect tab.texts(css(".total text")) == ["4", "4", "5", "5"]
}

test "two rocks that landed on one cell are drawn and labeled once" {
  tab = open_tab("/?pond=tricky-5")
  expect tab.count(css("#pond .rock")) == 1
  expect tab.name_of(css("#pond .rock")) == "Rock in row 4, column 4"
}
