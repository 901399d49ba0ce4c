// Nothing that's saved, won or damaged on one pond costs another pond's work or tick.
import test_tabs { BrowserTab, css, open_blank_tab }
import ./playing { bellies, line_up, set_size }

with test_tabs

fn ticked(tab: BrowserTab) -> List<Text> {
  tab.press_in("Ponds", "enter")
  titles = tab.texts(css(".lesson[aria-label$=', solved']"))
  expect tab.count(css(".tick")) == titles.size
  tab.press_in("Close", "enter")
  titles
}

fn open_with(saved: Str, address: Str) -> BrowserTab {
  tab = open_blank_tab()
  tab.store(:local, "frogs", saved)
  tab.visit(address)
  tab
}

test "a damaged pond and a damaged tick are left out, and the rest outlasts a save" {
  saved = `{"work":{"1":{"options":[[3],[3],[5],[3]],"arrows":[],"order":[1,0,2,3]},"2":{"options":"x","arrows":[],"order":[0,1,2,3,4]}},"solved":["1",7],"last_played":"1"}`
  tab = open_with(saved, "/?pond=2")
  expect bellies(tab) == "1 ? ? ? ?"
  set_size(tab, "Bo", 5)
  tab.reload()
  expect bellies(tab) == "1 5 ? ? ?" and ticked(tab) == ["1. First Puff"]
  tab.visit("/?pond=1")
  expect bellies(tab) == "3 3 5 3" and line_up(tab) == "Bo Ada Cy Dot"
}
