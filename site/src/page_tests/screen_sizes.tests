// How the page fits a phone, held either way, and windows of other shapes.
import test_tabs { BrowserTab, css, open_tab, role }
import ./helpers {
  bellies, floating_sizes, frog, let_them_puff, open_touch_screen, remark, set_size,
  size_first_pond, tile, type_size,
}

with test_tabs

test "the largest pond and the dialogs fit a phone" {
  set_time_limit(120s)
  tab = open_touch_screen("/?pond=12", width: 360, height: 740)
  for target in [frog("Ada"), "Hint", "Cross it out"] {
    tab.click(target)
    expect not tab.overflows_horizontally(css("html, .tray"))
  }

  for button in ["Ponds", "How to play"] {
    tab.click(button)
    expect not tab.overflows_horizontally(css("dialog"))
    tab.click("Close")
  }
}

// The lesser of the gaps above and below the header's text, in pixels.
fn room_around_header(tab: BrowserTab) -> F64 {
  text = tab.bounding_box(css(".masthead > div"))
  min(text.y, tab.bounding_box(css("#pond")).y - text.y - text.height)
}

test "the header has room on a phone that's held sideways" {
  tab = open_tab("/")
  tab.resize(844, 390)
  expect room_around_header(tab) >= 8.0
}

test "the header has room in a window of any shape" {
  set_time_limit(120s)
  (tab, height) = (open_tab("/"), each(390, 900))
  var cramped_widths = List<Int>()
  for width in 320..=1280 by 40 {
    tab.resize(width, height)
    if room_around_header(tab) < 8.0 { cramped_widths.push(width) }
  }

  expect cramped_widths == []
}

fn is_pond_on_screen(tab: BrowserTab, width: Int, height: Int) -> Bool {
  pond = tab.bounding_box(css("#pond"))
  min(pond.x, pond.y) >= 0.0
    and pond.x + pond.width <= F64(width)
    and pond.y + pond.height <= F64(height)
}

test "the whole pond fits a phone that's held sideways, and stays there as the panel scrolls" {
  set_time_limit(120s)
  (width, height) = each((844, 390), (568, 320), (667, 375), (932, 430))
  tab = open_tab("/?pond=12")
  tab.resize(width, height)
  expect is_pond_on_screen(tab, width, height)
  expect tab.bounding_box(css("#pond")).height >= 0.8 * F64(height)
  tab.click(frog("Ada"))
  expect not tab.overflows_horizontally(css("html, .tray"))
  tab.drag(tile("Max"), tile("Lou"))
  expect tab.bounding_box(css(".masthead")).y < 0.0 and is_pond_on_screen(tab, width, height)
}

test "on a phone that's held sideways, the verdict comes into view beside the pond" {
  tab = open_tab("/")
  tab.resize(667, 320)
  size_first_pond(tab)
  let_them_puff(tab)
  expect tab.bounding_box(css(".speech")).y >= 0.0 and is_pond_on_screen(tab, 667, 320)
}

test "Start over says so on every screen, covers no other control, and can be undone" {
  set_time_limit(120s)
  (width, height) = each((1280, 800), (390, 844), (844, 390), (320, 568))
  tab = if width < 1280 { open_touch_screen("/?pond=12") } else { open_tab("/?pond=12") }
  tab.resize(width, height)
  set_size(tab, "Ada", 7)
  expect tab.texts(role(:button, "Start over")) == ["Start over"]
  box = tab.bounding_box("Start over")
  expect tab.bounding_boxes(css("button, .frog")).count(other => other.overlaps(box)) == 1
  expect not tab.overflows_horizontally(css("html, .tray, .toolbar button"))
  tab.click("Start over")
  expect bellies(tab).starts_with("? ")
  tab.click("Undo")
  expect bellies(tab).starts_with("7 ")
}

test "no button that shows no words clears a frog that isn't selected" {
  set_time_limit(120s)
  tab = open_tab("/?pond=1")
  tab.resize(each(320, 1280), 800)
  for (name, size) in [("Ada", 3), ("Cy", 5)] { type_size(tab, name, size) }

  // The screen lists each control as "[Name]" or "[Name, state]".
  names = tab.screen().split('[').list()[1..].map(rest => Text(rest.cut(']').0.cut(',').0))
  wordless = names.filter(name => tab.texts(role(:button, name)) == [""] and tab.is_enabled(name))
  expect wordless.has("Undo")
  for name in wordless {
    tab.press_in(name, "enter")
    tab.press("escape")
    expect "{name}: {bellies(tab)}".starts_with("{name}: 3 ")
    type_size(tab, "Cy", 5)
  }
}

test "Cross out overlaps fits a phone either way up, and covers no other control" {
  set_time_limit(120s)
  button = "Cross out overlaps"
  (width, height) = each((390, 844), (844, 390))
  tab = open_touch_screen("/?pond=12", width: width, height: height)
  tab.tap(frog("Gus"))
  box = tab.bounding_box(button)
  expect box.x + box.width <= F64(width) and box.y + box.height <= F64(height)
  expect tab.bounding_boxes(css("button, .frog")).count(other => other.overlaps(box)) == 1
  tab.tap(button)
  expect remark(tab) == "I crossed out 1 size." and floating_sizes(tab) == ["1·3"]
  expect not tab.overflows_horizontally(css("html, .tray"))
}

test "the tools fit their tray on a touch screen of any width, where buttons are larger" {
  set_time_limit(120s)
  tab = open_touch_screen("/?pond=12")
  for width in [320, 360, 390, 412, 417, 430, 1024] {
    tab.resize(width, 844)
    expect not tab.overflows_horizontally(css("html, .tray"))
  }
}
