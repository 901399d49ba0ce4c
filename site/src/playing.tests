// Steps and questions that the page tests share.
import test_tabs { BrowserTab, css, role, wait }

// What each frog's belly says, as in "? 3 ? 3".
pub fn bellies(tab: BrowserTab) -> Text { tab.texts(css("#pond .size")).join(" ") }

pub fn frog(name: Str) -> Text { css(".frog[aria-label^='{name},']") }

// The text of one part of the label, such as ".tag", on the frog that matches a selector, if any
// does.
pub fn label_texts(tab: BrowserTab, selector: Str, piece: Str) -> List<Text> {
  if tab.count(css(selector)) == 0 { return [] }
  id = tab.attribute(css(selector), "id") else panic("the frog has no id")
  tab.texts(css("#{id}-label {piece}"))
}

pub fn set_size(tab: BrowserTab, name: Str, size: Int) {
  tab.click(frog(name))
  tab.click("Size {size}")
}

// Rows and columns count from 1, as they do on the banks.
pub fn point_at_cell(tab: BrowserTab, row: Int, column: Int) {
  tab.point_at(css("#pond"), F64(20 + 40 * column), F64(20 + 40 * row))
}

pub fn draw_arrow(tab: BrowserTab, from: Str, to: Str) {
  tab.click(role(:button, "Arrows"))
  tab.click(frog(from))
  tab.click(frog(to))
}

pub fn line_up(tab: BrowserTab) -> Text { tab.texts(css(".turn b")).join(" ") }

pub fn remark(tab: BrowserTab) -> Text { tab.texts(css("#remark")).join("") }

pub fn all_stored(tab: BrowserTab) -> Map<Text, Text> {
  Map.of(tab.stored_keys(:local), key => (key, tab.stored(:local, key) else panic("it has gone")))
}

pub fn solved_ids(tab: BrowserTab) -> List<Text> {
  tab.stored_keys(:local).filter_map(key => key.strip_prefix("frogs/solved/").map(id => Text(id)))
}

// The titles of the set ponds that have a tick.
pub fn ticked(tab: BrowserTab) -> List<Text> {
  tab.press_in("Ponds", "enter")
  titles = tab.texts(css(".lesson[aria-label$=', solved']"))
  expect tab.count(css(".tick")) == titles.size
  tab.press_in("Close", "enter")
  titles
}

pub fn size_first_pond(tab: BrowserTab) {
  set_size(tab, "Ada", 3)
  set_size(tab, "Cy", 5)
}

pub fn let_them_puff(tab: BrowserTab) {
  tab.click("Let them puff!")
  wait(8s)
}

// Takes every hint until the ox has no more to offer, and returns what he said.
pub fn follow_hints(tab: BrowserTab) -> List<Text> {
  var said = List<Text>()
  for _ in 0..60 {
    tab.press_in("Hint", "enter")
    if tab.count(css(".speech button")) == 0 { return said }
    said.push(remark(tab))
    tab.press_in(css(".speech button"), "enter")
  }

  panic("the hints go on and on")
}
