// Going from one pond to another, by the chooser or by "Next pond".
import test_tabs { BrowserTab, css, open_blank_tab, open_tab, role, wait }
import ./helpers {
  bellies, draw_arrow, follow_hints, let_them_puff, remark, set_size, size_first_pond, solved_ids,
  type_size,
}

with test_tabs

fn go_to(tab: BrowserTab, pond: Str) {
  tab.click("Ponds")
  tab.click(role(:button, pond))
}

fn title(tab: BrowserTab) -> Text { tab.texts(css(".panel h2")).join("") }

test "a solved pond is ticked, and leads to the next" {
  set_time_limit(120s)
  tab = open_tab("/")
  size_first_pond(tab)
  draw_arrow(tab, "Bo", "Ada")
  expect not tab.is_visible("Next pond")
  let_them_puff(tab)
  tab.click("Next pond")
  expect title(tab) == "2. The Squeeze" and tab.address() == "/?pond=2"
  expect bellies(tab) == "1 ? ? ? ?" and tab.is_disabled("Undo")
  tab.click("Ponds")
  expect tab.is_visible("1. First Puff, solved") and tab.count(css(".tick")) == 1

  // Only a solved pond's picture shows its solution. The first has one frog that's 5 wide, and so
  // has the second.
  expect tab.count(css(".lesson:nth-child(1) .body[width='197']")) == 1
  expect tab.count(css(".lesson:nth-child(2) .body[width='197']")) == 0
}

test "the next ponds after 12 are 13, 14 and then watched ones" {
  set_time_limit(120s)
  tab = open_tab("/?pond=12")
  expect not remark(tab).contains("last")
  for next in ["13. Eyewitness", "14. Hearsay", "Watched pond ", "Watched pond "] {
    address = tab.address()
    _ = follow_hints(tab)
    let_them_puff(tab)
    tab.click("Next pond")
    expect title(tab).starts_with(next) and tab.address() != address
  }
}

test "the chooser offers a watched pond" {
  tab = open_tab("/")
  go_to(tab, "Watched: 9 frogs")
  expect tab.address().starts_with("/?pond=watched-") and tab.count(css(".sighting")) >= 2
}

test "a selection and a hint stay behind, and Back returns to the work" {
  set_time_limit(120s)
  tab = open_tab("/?pond=2")
  set_size(tab, "Eli", 3)
  if each(false, true) { tab.click("Hint") }
  go_to(tab, "4. After You")
  expect tab.count(css(".frog[aria-pressed=true]")) == 0
    and remark(tab).starts_with("Two sets of sizes")
  tab.back()
  expect bellies(tab) == "1 ? ? ? 3"
}

test "leaving in the middle of a show doesn't solve the other pond" {
  tab = open_tab("/")
  size_first_pond(tab)
  draw_arrow(tab, "Bo", "Ada")
  tab.click("Let them puff!")
  go_to(tab, "4. After You")
  wait(8s)
  tab.click("Ponds")
  expect bellies(tab) == "? ? 3" and tab.count(css(".tick")) == 0
}

test "a show that ends in a stray frog or a missed total doesn't tick the pond" {
  tab = open_tab("/?pond=3")
  for (name, size) in [("Ada", 5), ("Bo", each(1, 3)), ("Dot", 3)] { set_size(tab, name, size) }
  let_them_puff(tab)
  tab.click("Ponds")
  expect tab.count(css(".lesson")) == 14 and tab.count(css(".tick")) == 0
}

test "a wild pond is recorded as solved when its show ends, and no other pond is" {
  set_time_limit(120s)
  tab = open_tab("/?pond=gentle-0")
  for (name, size) in [("Bo", 3), ("Cy", 5), ("Dot", 1), ("Eli", 1)] { set_size(tab, name, size) }
  tab.click("Let them puff!")
  wait(3s)
  expect solved_ids(tab) == []
  wait(5s)
  expect solved_ids(tab) == ["gentle-0"]
}

test "the page opens at the pond that was played last" {
  tab = open_tab("/?pond=3")
  set_size(tab, "Bo", 5)
  tab.visit("/")
  expect title(tab) == "3. Open Water"
}

test "a wild pond that was resumed can be shared, and Back still leads to it" {
  set_time_limit(120s)
  tab = open_tab("/?pond=gentle-0")
  set_size(tab, "Bo", 3)
  tab.visit("/")
  expect title(open_tab(tab.address(), browser: "friend")) == "Gentle pond 0"
  go_to(tab, "2. The Squeeze")
  set_size(tab, "Bo", 5)
  tab.reload()
  tab.back()
  expect title(tab) == "Gentle pond 0" and bellies(tab) == "3 3 ? ? ? 3"
}

test "a wild pond is new each time, and its address gives a friend the same one" {
  tab = open_tab("/")
  go_to(tab, "Gentle: 6 frogs")
  first = tab.address()
  go_to(tab, "Gentle: 6 frogs")
  expect tab.address() != first and tab.count(css(".frog")) == 6
  friend = open_tab(tab.address(), browser: "friend")
  for frog in 0..6 {
    expect friend.name_of(css("#frog-{frog}")) == tab.name_of(css("#frog-{frog}"))
  }
}

test "today's pond changes with the day" {
  tab = open_tab("/")
  for (hours, seed) in [(0, 20878), (14, 20878), (2, 20879)] {
    wait(1h * hours)
    go_to(tab, "Today's pond")
    expect title(tab) == "Tricky pond {seed}"
  }
}

test "in Honolulu it's still yesterday's pond" {
  tab = open_blank_tab()
  tab.set_time_zone("Pacific/Honolulu")
  tab.visit("/")
  go_to(tab, "Today's pond")
  expect title(tab) == "Tricky pond 20877"
}

type Way = come_back | choose_wild | follow_link | other_tab_plays

test "however a pond was reached, its address gives the same one to a friend and after a reload" {
  set_time_limit(120s)
  (tab, other) = (open_tab("/"), open_tab("/?pond=3"))
  friend = open_blank_tab(browser: "friend")
  for turn in 0..2 {
    match each(Way.all) {
      :come_back => tab.visit("/")
      :choose_wild => {
        tab.press_in("Ponds", "enter")
        tab.press_in("Gentle: 6 frogs", "enter")
      }
      :follow_link => tab.visit("/?from=mail&pond=4")
      :other_tab_plays => type_size(other, "Ada", 1 + 2 * turn)
    }

    shown = title(tab)
    friend.visit(tab.address())
    expect title(friend) == shown
    tab.reload()
    expect title(tab) == shown
  }
}
