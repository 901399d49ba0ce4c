// A pinch zooms the page, and never changes the player's work.
import test_tabs { BrowserTab, becomes_true, css, wait }
import ../layout { Point }
import ./helpers {
  bellies, cell, floating_sizes, frog, line_up, listed_arrows, open_touch_screen, place_in, shifted,
  tile, touch_through,
}

with test_tabs

// These are in pond 12.
const fay = cell(9, 8)
const gus = cell(9, 12)
const water = cell(9, 10)

const unsized = "? ? ? ? 1 ? ? ? ? ? 3 ? ?"

fn pond_width(tab: BrowserTab) -> F64 { tab.bounding_box(css("#pond")).width }

// The browser zooms a moment after the fingers move. In a test, that lasts until they lift.
fn zooms_from(tab: BrowserTab, width: F64) -> Bool {
  becomes_true(2s, () => pond_width(tab) > width)
}

fn lift_both(tab: BrowserTab) {
  tab.finger_up(finger: 2)
  tab.finger_up()
}

fn is_untouched(tab: BrowserTab) -> Bool {
  bellies(tab) == unsized and tab.count(css(".arrow")) == 0 and tab.is_disabled("Undo")
}

test "a pinch from Fay zooms, and changes nothing" {
  set_time_limit(120s)
  (tab, second) = (open_touch_screen("/?pond=12"), each(gus, water))
  tab.press(each("s", "a"))
  touch_through(tab, [fay])
  touch_through(tab, [second], finger: 2)

  // That's 60 pixels each.
  tab.finger_move(css("#pond"), fay.x - 109.0, fay.y)
  tab.finger_move(css("#pond"), second.x + 109.0, second.y, finger: 2)
  expect zooms_from(tab, 400.0)
  lift_both(tab)
  expect is_untouched(tab)
}

test "a second finger drops a drag, and one finger alone still makes it" {
  set_time_limit(120s)
  tab = open_touch_screen("/?pond=12")
  touch_through(tab, [fay, cell(8, 8)])
  expect bellies(tab) == "? ? ? ? 1 3 ? ? ? ? 3 ? ?"
  touch_through(tab, [each(gus, water)], finger: 2)
  for finger in each([1, 2], [2, 1]) { tab.finger_up(finger: finger) }
  expect is_untouched(tab)

  touch_through(tab, [fay, cell(8, 8)])
  tab.finger_up()
  expect bellies(tab) == "? ? ? ? 1 3 ? ? ? ? 3 ? ?" and tab.is_enabled("Undo")
  expect tab.bounding_box(css(".page")).y == 0.0
}

// One of each kind of place where a finger can land.
type Spot = frog | water | margin | button | tile | handle

// In pixels from the corner of the document. The two fingers get different places of a kind.
fn place_of(tab: BrowserTab, spot: Spot, is_first: Bool) -> Point {
  (target, across) = match spot {
    :frog => (frog(if is_first { "Fay" } else { "Gus" }), 0.5)
    :water => (css(".water"), if is_first { 0.3 } else { 0.7 })
    :margin => (css(".page"), if is_first { -0.05 } else { 1.05 })
    :button => (Text(if is_first { "Cross out overlaps" } else { "Start over" }), 0.5)
    :tile => (tile(if is_first { "Bo" } else { "Hal" }), 0.5)
    :handle => (Text(if is_first { "Move Bo" } else { "Move Hal" }), 0.5)
  }

  place_in(tab, target, across)
}

fn all_work(tab: BrowserTab) -> List<Text> {
  [bellies(tab), line_up(tab)] + floating_sizes(tab) + listed_arrows(tab)
}

test "wherever two fingers land, and whatever the first has begun, they zoom and change no work" {
  set_time_limit(120s)
  (tab, first) = (open_touch_screen("/?pond=12", width: 860, height: 1300), each(Spot.all))
  tab.press("o")
  (work, width) = (all_work(tab), pond_width(tab))
  var starts: List<(Str, F64)> = [("s", 0.0), ("a", 140.0)]
  if first == :frog { starts += [("a", 0.0), ("s", 70.0)] }
  (key, dragged) = each(starts)
  tab.press(key)

  var unzoomed = List<Spot>()
  for second in Spot.all {
    (start, other) = (place_of(tab, first, true), place_of(tab, second, false))
    one = Point { ..start, x: start.x + dragged }
    tab.finger_down(css("html"), start.x, start.y)

    // The first finger rests long enough to lift a tile, and then drags whatever it has.
    if dragged > 0.0 {
      wait(1s)
      tab.finger_move(css("html"), one.x, one.y)
    }

    tab.finger_down(css("html"), other.x, other.y, finger: 2)
    apart = (other.x - one.x).hypot(other.y - one.y)
    (right, down) = (90.0 * (other.x - one.x) / apart, 90.0 * (other.y - one.y) / apart)
    tab.finger_move(css("html"), one.x - right, one.y - down)

    // The browser doesn't zoom until the fingers are well apart.
    if apart < 200.0 {
      tab.finger_move(css("html"), other.x + 2.0 * right, other.y + 2.0 * down, finger: 2)
    }

    if not zooms_from(tab, width) { unzoomed.push(second) }
    lift_both(tab)
    expect all_work(tab) == work
  }

  expect unzoomed == []

  // The only step to undo is the one that crossed out overlaps at the start.
  tab.press("ctrl+z")
  expect is_untouched(tab)
}

test "a pinch leaves a frog selected, so that an arrow can be finished after zooming" {
  tab = open_touch_screen("/?pond=12")
  tab.press("a")
  tab.tap(frog("Ada"))
  touch_through(tab, [fay, shifted(fay, -15, 0)])
  touch_through(tab, [gus, shifted(gus, 109, 0)], finger: 2)
  lift_both(tab)
  tab.tap(frog("Bo"))
  expect listed_arrows(tab) == ["Ada → Bo"]
}
