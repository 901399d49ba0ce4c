// Where arrows and sightings are drawn: each ends at its own frog, and keeps clear of the labels.
import test_tabs { BrowserTab, css, open_tab, wait }
import ../arrow_geometry { Patch, Placing, apart, ends_at }
import ../layout { Point }
import ./helpers {
  cell, cross_out, draw_arrow, floating_sizes, frog, hold_through, listed_arrows, listed_sightings,
  set_size, take_hint,
}

with test_tabs

// The numbers in an attribute, such as "translate(260 300) rotate(-90)".
fn numbers(tab: BrowserTab, selector: Str, name: Str) -> List<F64> {
  text = tab.attribute(css(selector), name) else panic("{selector} has no {name}")
  text.replace("(", " ").replace(")", " ").words().list().filter_map(word => word.to_float())
}

// Where an arrow's tip is in the drawing, and which way it points.
fn tip_of(tab: BrowserTab, at: Int) -> Placing {
  arrow = ".arrow:nth-child({at + 1})"
  [x, y, degrees] = numbers(tab, arrow, "transform") else panic("the arrow isn't placed")
  [ahead, aside, twist] = numbers(tab, "{arrow} .head", "transform") else panic("nor is its head")
  whole = Placing { origin: Point { x, y }, degrees }
  Placing { origin: whole.as_drawn(ahead, aside), degrees: degrees + twist }
}

fn patches_of(tab: BrowserTab, name: Str) -> (Patch, Patch?) {
  selector = ".frog[aria-label^='{name},']"
  [x, y] = numbers(tab, selector, "transform") else panic("the frog isn't placed")
  half = numbers(tab, "{selector} .body", "width")[0] / 2.0
  square = Patch { middle: Point { x, y }, half_width: half, half_height: half }
  if tab.count(css("{selector} .float")) == 0 { return (square, none) }
  half_width = numbers(tab, "{selector} .float", "width")[0] / 2.0
  (square, Patch { middle: Point { x, y: y - 25.5 }, half_width, half_height: 7.5 })
}

// The arrows and sightings that are listed, but whose tips aren't at the frog that the list names.
fn astray(tab: BrowserTab) -> List<Text> {
  listed = listed_arrows(tab) + listed_sightings(tab)
  expect listed.size == tab.count(css(".arrow")) > 0
  var found = List<Text>()
  for at, words in listed {
    (square, floating) = patches_of(tab, words.cut_last(' ').1 else panic("it names no frog"))
    if not ends_at(tip_of(tab, at), square, floating) { found.push(words) }
  }

  found
}

// Whether the middle of a head or an eye is under a frog's size, its letter or its floating sizes.
fn is_a_mark_hidden(tab: BrowserTab) -> Bool {
  labels = tab.bounding_boxes(css(".label .size, .tag, .options"))
  tab.bounding_boxes(css(".arrow .head, .arrow .eye")).any(mark => {
    (x, y) = (mark.x + mark.width / 2.0, mark.y + mark.height / 2.0)
    labels.any(box => box.x < x < box.x + box.width and box.y < y < box.y + box.height)
  })
}

test "in watched 7750, Bo before Gus gets past Dot's labels to Gus" {
  tab = open_tab("/?pond=watched-7750")
  set_size(tab, "Dot", 5)
  tab.click(frog("Gus"))
  cross_out(tab, [3])
  wait(1s)
  expect tab.is_visible("Seen: Bo before Gus") and astray(tab) == []
  expect not is_a_mark_hidden(tab)

  // It's listed first. It passes to the left of Dot's 5, and ends just left of Gus's "1·5".
  (eye, five) =
    (tab.bounding_boxes(css(".arrow .eye"))[0], tab.bounding_box(css("#frog-3-label .size")))
  expect eye.x + eye.width < five.x and floating_sizes(tab) == ["1·5"]
  floating = patches_of(tab, "Gus").1 else panic("nothing floats above Gus")
  left_end = Point { ..floating.middle, x: floating.middle.x - floating.half_width }
  tip = tip_of(tab, 0).origin
  expect tip.x < left_end.x and apart(tip, left_end) < 5.0
}

test "in pond 8, an arrow from Ada gets past Fay's labels to Ivy" {
  tab = open_tab("/?pond=8")
  draw_arrow(tab, "Ada", "Ivy")
  tab.press("s")
  set_size(tab, "Fay", 5)
  tab.click(frog("Ivy"))
  cross_out(tab, [3])
  wait(1s)
  expect astray(tab) == []
  expect not is_a_mark_hidden(tab)
}

test "every arrow and sighting ends at its own frog after each hint" {
  set_time_limit(120s)
  (seed, sighting) = each((660, "Dot before Ivy"), (421, "Cy before Gus"), (6295, "Ada before Gus"))
  tab = open_tab("/?pond=watched-{seed}")
  expect tab.is_visible("Seen: {sighting}")
  loop {
    expect astray(tab) == []
    if take_hint(tab) is none { break }
  }

  expect tab.is_enabled("Let them puff!")
}

test "every size and letter is drawn over the arrows" {
  tab = open_tab("/?pond=12")
  tab.click(frog("Gus"))
  tab.click("Cross out 1")
  draw_arrow(tab, "Hal", "Eli")
  for (piece, count) in [(".size", 13), (".tag", 13), (".options", 1)] {
    expect tab.count(css("#pond {piece}")) == count
    expect tab.count(css("#pond .arrows ~ .label {piece}")) == count
  }
}

test "the arrow from Hal to Eli in pond 12 stops short of the E" {
  tab = open_tab("/?pond=12")
  draw_arrow(tab, "Hal", "Eli")
  (letter, head) =
    (tab.bounding_box(css("#frog-4-label .tag text")), tab.bounding_box(css(".head")))
  expect head.x >= letter.x + letter.width
}

test "the arrow from Ada to Bo in pond 4 starts below her 5, even while it's dragged" {
  tab = open_tab("/?pond=4")
  set_size(tab, "Ada", 5)
  tab.click("Arrows")
  hold_through(tab, [cell(3, 5), cell(6, 4)])
  if each(false, true) { tab.pointer_up() }

  // The 5 covers the fourth of the nine rows.
  water = tab.bounding_box(css(".water"))
  expect tab.bounding_box(css(".arrow .casing")).y > water.y + 4.0 * water.height / 9.0
}

test "the head that comes in at Cy in pond 14, or at Fay in watched 99999, is clear of the tail" {
  tab = open_tab("/?pond={each("14", "watched-99999")}")

  // In both ponds, the sighting that goes out is listed first.
  outgoing = tab.bounding_boxes(css(".sighting .casing"))[0]
  expect not tab.bounding_boxes(css(".sighting .head"))[1].overlaps(outgoing)
}
