// Steps and questions that the page tests share.
import json
import test_tabs { BrowserTab, css, open_blank_tab, role, wait }
import ../cast { name_of }
import ../layout { Point }
import ../rules/level { LessonNumber, Level }
import ../rules/samples { sized }
import ../rules/square { FrogSize }

// Opening a page.

pub fn open_touch_screen(address: Str, width: Int = 390, height: Int = 844) -> BrowserTab {
  tab = open_blank_tab()
  tab.add_touch_screen()
  tab.resize(width, height)
  tab.visit(address)
  tab
}

// Each of `saved` is a key in storage, and its text.
pub fn open_with(saved: [(Text, Text)], address: Str) -> BrowserTab {
  tab = open_blank_tab()
  for (key, text) in saved { tab.store(:local, key, text) }
  tab.visit(address)
  tab
}

// What the page would save for a set pond with these sizes chosen, and a line-up such as "Bo Ada".
pub fn saved_answer(pond: LessonNumber, sizes: [Int], frogs: Str) -> (Text, Text) {
  puzzle = Level.lesson(pond).puzzle()
  names = puzzle.pond.frogs().map(name_of)
  order: List<Size> = frogs.words().list().map(name => names.find(name) else panic("no such frog"))
  sheet = sized(puzzle, sizes.map(size => FrogSize(size)), line_up: order)
  ("frogs/work/{pond}", json.encode(sheet.saved()))
}

// By the chooser, where `pond` is a button's name.
pub fn go_to(tab: BrowserTab, pond: Str) {
  tab.click("Ponds")
  tab.click(role(:button, pond))
}

// Targets and places.

pub fn frog(name: Str) -> Text { css(".frog[aria-label^='{name},']") }

// A frog's place in the line-up.
pub fn tile(name: Str) -> Text { css(".turn b", text: name) }

// A cell's middle in the drawing. Rows and columns count from 1, as they do on the banks.
pub fn cell(row: Int, column: Int) -> Point {
  Point { x: F64(20 + 40 * column), y: F64(20 + 40 * row) }
}

// In the drawing's units, of which a cell has 40.
pub fn shifted(point: Point, right: Int, down: Int) -> Point {
  Point { x: point.x + F64(right), y: point.y + F64(down) }
}

// A point that's halfway down an element and a share of the way across it, within "html".
pub fn place_in(tab: BrowserTab, target: Str, across: F64) -> Point {
  (box, whole) = (tab.bounding_box(target), tab.bounding_box(css("html")))
  Point { x: box.x + across * box.width - whole.x, y: box.y + box.height / 2.0 - whole.y }
}

// Dragging.

pub fn move_to(tab: BrowserTab, point: Point, within: Str = "#pond") {
  tab.point_at(css(within), point.x, point.y)
}

// Presses the mouse at the first point, moves through the others, and keeps it down.
pub fn hold_through(tab: BrowserTab, points: [Point], within: Str = "#pond") {
  move_to(tab, points[0], within: within)
  tab.pointer_down()
  for point in points[1..] { move_to(tab, point, within: within) }
}

pub fn drag_through(tab: BrowserTab, points: [Point], within: Str = "#pond") {
  hold_through(tab, points, within: within)
  tab.pointer_up()
}

// Puts a finger on the pond at the first point, moves through the others, and keeps it down.
pub fn touch_through(tab: BrowserTab, points: [Point], finger: Int = 1) {
  tab.finger_down(css("#pond"), points[0].x, points[0].y, finger: finger)
  for point in points[1..] {
    tab.finger_move(css("#pond"), point.x, point.y, finger: finger)
  }
}

// Playing.

pub fn set_size(tab: BrowserTab, name: Str, size: Int) {
  tab.click(frog(name))
  tab.click("Size {size}")
}

// By the keyboard, which needs no Chromium. It works whichever frog was selected before.
pub fn type_size(tab: BrowserTab, name: Str, size: Int) {
  for key in ["escape", "enter", "{size}"] { tab.press_in(frog(name), key) }
}

// On the selected frog.
pub fn cross_out(tab: BrowserTab, sizes: [Int]) {
  for size in sizes { tab.click("Cross out {size}") }
}

pub fn size_first_pond(tab: BrowserTab) {
  set_size(tab, "Ada", 3)
  set_size(tab, "Cy", 5)
}

// The line-up that it opens with then wins.
pub fn size_fourth_pond(tab: BrowserTab) {
  set_size(tab, "Ada", 5)
  set_size(tab, "Bo", 1)
}

pub fn draw_arrow(tab: BrowserTab, from: Str, to: Str) {
  tab.click(role(:button, "Arrows"))
  tab.click(frog(from))
  tab.click(frog(to))
}

pub fn let_them_puff(tab: BrowserTab) {
  tab.click("Let them puff!")
  wait(8s)
}

// Asks for a hint, does what it offers, and returns what the ox said. It's none if he had no offer.
pub fn take_hint(tab: BrowserTab) -> Text? {
  tab.press_in("Hint", "enter")
  if tab.count(css(".speech button")) == 0 { return none }
  said = remark(tab)
  tab.press_in(css(".speech button"), "enter")
  said
}

// Takes every hint until the ox has no more to offer, and returns what he said.
pub fn follow_hints(tab: BrowserTab) -> List<Text> {
  var said = List<Text>()
  for _ in 0..60 {
    words = take_hint(tab) else return said
    said.push(words)
  }

  panic("the hints go on and on")
}

// Reading the page back.

pub fn title(tab: BrowserTab) -> Text { tab.texts(css(".panel h2")).join("") }

// What each frog's belly says, as in "? 3 ? 3".
pub fn bellies(tab: BrowserTab) -> Text { tab.texts(css("#pond .size")).join(" ") }

// The text of one part of the label, such as ".tag", on the frog that matches a selector, if any
// does.
pub fn label_texts(tab: BrowserTab, selector: Str, piece: Str) -> List<Text> {
  if tab.count(css(selector)) == 0 { return [] }
  id = tab.attribute(css(selector), "id") else panic("the frog has no id")
  tab.texts(css("#{id}-label {piece}"))
}

// The selected frog's crossings-out, as in "3 5".
pub fn crossed_out(tab: BrowserTab) -> Text { tab.texts(css(".crossed .choose")).join(" ") }

// What floats above the frogs that show a ?, as in "1·5".
pub fn floating_sizes(tab: BrowserTab) -> List<Text> { tab.texts(css(".options")) }

pub fn line_up(tab: BrowserTab) -> Text { tab.texts(css(".turn b")).join(" ") }

// The player's own arrows under the line-up, such as "Bo → Ada".
pub fn listed_arrows(tab: BrowserTab) -> List<Text> { tab.texts(css(".arrow-list li")) }

// Such as "Seen: Dot before Bo".
pub fn listed_sightings(tab: BrowserTab) -> List<Text> { tab.texts(css(".sighting-list li")) }

pub fn remark(tab: BrowserTab) -> Text { tab.texts(css("#remark")).join("") }

// The buttons at the foot of the panel, such as "Let them puff!".
pub fn last_buttons(tab: BrowserTab) -> List<Text> { tab.texts(css(".finale button")) }

// The titles of the set ponds that have a tick.
pub fn ticked(tab: BrowserTab) -> List<Text> {
  tab.press_in("Ponds", "enter")
  titles = tab.texts(css(".lesson[aria-label$=', solved']"))
  expect tab.count(css(".tick")) == titles.size
  tab.press_in("Close", "enter")
  titles
}

// Reading storage.

pub fn all_stored(tab: BrowserTab) -> Map<Text, Text> {
  Map.of(tab.stored_keys(:local), key => (key, tab.stored(:local, key) else panic("it has gone")))
}

pub fn solved_ids(tab: BrowserTab) -> List<Text> {
  tab.stored_keys(:local).filter_map(key => key.strip_prefix("frogs/solved/").map(id => Text(id)))
}
