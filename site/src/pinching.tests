// A pinch zooms the page, and never changes the player's work.
import test_tabs { BrowserTab, css, open_blank_tab }
import ./playing { bellies }

with test_tabs

// Fay and Gus sit in this row of pond 12, in the drawing's units, of which a cell has 40.
const row = 380.0
const fay = 340.0
const gus = 500.0
const water = 420.0

const unsized = "? ? ? ? 1 ? ? ? ? ? 3 ? ?"

// The key picks up a tool.
fn on_a_phone(key: Str) -> BrowserTab {
  tab = open_blank_tab()
  tab.add_touch_screen()
  tab.resize(390, 844)
  tab.visit("/?pond=12")
  tab.press(key)
  tab
}

// A test's zoom lasts only while a finger is down.
fn is_zoomed(tab: BrowserTab) -> Bool { tab.bounding_box(css("#pond")).width > 400.0 }

fn lift_both(tab: BrowserTab) {
  tab.finger_up(finger: 2)
  tab.finger_up()
}

fn is_untouched(tab: BrowserTab) -> Bool {
  bellies(tab) == unsized and tab.count(css(".arrow")) == 0 and tab.is_disabled("Undo")
}

test "a pinch from Fay zooms, and changes nothing" {
  (tab, second) = (on_a_phone(each("s", "a")), each(gus, water))
  tab.finger_down(css("#pond"), fay, row)
  tab.finger_down(css("#pond"), second, row, finger: 2)

  // That's 60 pixels each.
  tab.finger_move(css("#pond"), fay - 109.0, row)
  tab.finger_move(css("#pond"), second + 109.0, row, finger: 2)
  expect is_zoomed(tab)
  lift_both(tab)
  expect is_untouched(tab)
}

test "a second finger drops a drag, and one finger alone still makes it" {
  tab = on_a_phone("s")
  tab.finger_down(css("#pond"), fay, row)
  tab.finger_move(css("#pond"), fay, row - 40.0)
  expect bellies(tab) == "? ? ? ? 1 3 ? ? ? ? 3 ? ?"
  tab.finger_down(css("#pond"), each(gus, water), row, finger: 2)
  for finger in each([1, 2], [2, 1]) { tab.finger_up(finger: finger) }
  expect is_untouched(tab)

  tab.finger_down(css("#pond"), fay, row)
  tab.finger_move(css("#pond"), fay, row - 40.0)
  tab.finger_up()
  expect bellies(tab) == "? ? ? ? 1 3 ? ? ? ? 3 ? ?" and tab.is_enabled("Undo")
  expect tab.bounding_box(css(".page")).y == 0.0
}
