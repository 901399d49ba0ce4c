// Going from one pond to another, by the chooser or by "Next pond".
import test_tabs { css, open_blank_tab, open_tab, wait }
import ./helpers {
  bellies, draw_arrow, follow_hints, go_to, let_them_puff, remark, set_size, size_first_pond, title,
}

with test_tabs

test "a solved pond is ticked, and leads to the next" {
  set_time_limit(120s)
  tab = open_tab("/")
  size_first_pond(tab)
  draw_arrow(tab, "Bo", "Ada")
  expect not tab.is_visible("Next pond")
  let_them_puff(tab)
  tab.click("Next pond")
  expect title(tab) == "2. The Squeeze" and tab.address() == "/?pond=2"
  expect bellies(tab) == "1 ? ? ? ?" and tab.is_disabled("Undo")
  tab.click("Ponds")
  expect tab.is_visible("1. First Puff, solved") and tab.count(css(".tick")) == 1

  // Only a solved pond's picture shows its solution. The first has one frog that's 5 wide, and so
  // has the second.
  expect tab.count(css(".lesson:nth-child(1) .body[width='197']")) == 1
  expect tab.count(css(".lesson:nth-child(2) .body[width='197']")) == 0
}

test "the next ponds after 12 are 13, 14 and then watched ones" {
  set_time_limit(120s)
  tab = open_tab("/?pond=12")
  expect not remark(tab).contains("last")
  for next in ["13. Eyewitness", "14. Hearsay", "Watched pond ", "Watched pond "] {
    address = tab.address()
    _ = follow_hints(tab)
    let_them_puff(tab)
    tab.click("Next pond")
    expect title(tab).starts_with(next) and tab.address() != address
  }
}

test "the next pond after a gentle one is gentle too" {
  tab = open_tab("/?pond=gentle-0")
  for (name, size) in [("Bo", 3), ("Cy", 5), ("Dot", 1), ("Eli", 1)] { set_size(tab, name, size) }
  let_them_puff(tab)
  tab.click("Next pond")
  expect title(tab).starts_with("Gentle pond ") and title(tab) != "Gentle pond 0"
}

test "the chooser offers a watched pond" {
  tab = open_tab("/")
  go_to(tab, "Watched: 9 frogs")
  expect tab.address().starts_with("/?pond=watched-") and tab.count(css(".sighting")) >= 2
}

test "a selection and a hint stay behind, and Back returns to the work" {
  set_time_limit(120s)
  tab = open_tab("/?pond=2")
  set_size(tab, "Eli", 3)
  if each(false, true) { tab.click("Hint") }
  go_to(tab, "4. After You")
  expect tab.count(css(".frog[aria-pressed=true]")) == 0
    and remark(tab).starts_with("Two sets of sizes")
  tab.back()
  expect bellies(tab) == "1 ? ? ? 3"
}

test "a wild pond is new each time, and its address gives a friend the same one" {
  tab = open_tab("/")
  go_to(tab, "Gentle: 6 frogs")
  first = tab.address()
  go_to(tab, "Gentle: 6 frogs")
  expect tab.address() != first and tab.count(css(".frog")) == 6
  friend = open_tab(tab.address(), browser: "friend")
  for frog in 0..6 {
    expect friend.name_of(css("#frog-{frog}")) == tab.name_of(css("#frog-{frog}"))
  }
}

test "today's pond changes with the day" {
  tab = open_tab("/")
  for (hours, seed) in [(0, 20878), (14, 20878), (2, 20879)] {
    wait(1h * hours)
    go_to(tab, "Today's pond")
    expect title(tab) == "Tricky pond {seed}"
  }
}

test "in Honolulu it's still yesterday's pond" {
  tab = open_blank_tab()
  tab.set_time_zone("Pacific/Honolulu")
  tab.visit("/")
  go_to(tab, "Today's pond")
  expect title(tab) == "Tricky pond 20877"
}
