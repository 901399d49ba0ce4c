// What the ox saw, in ponds 13 and 14.
import test_tabs { BrowserTab, css, open_tab }
import ./helpers {
  draw_arrow, follow_hints, let_them_puff, line_up, listed_arrows, listed_sightings, open_with,
  remark, saved_answer, set_size, ticked, tile,
}
import ../rules/level { LessonNumber }

with test_tabs

const both_sightings: List<Text> = ["Seen: Cy before Eli", "Seen: Fay before Cy"]

// Opens a pond with these sizes marked, and a line-up such as "Cy Dot Ada Bo".
fn with_answer(pond: LessonNumber, sizes: [Int], frogs: Str) -> BrowserTab {
  tab = open_with([saved_answer(pond, sizes, frogs)], "/?pond={pond}")
  expect line_up(tab) == frogs
  tab
}

// The sightings that are dashed in the list. As many have to be dashed on the pond.
fn dashed(tab: BrowserTab) -> List<Text> {
  listed = tab.texts(css(".sighting-list [data-standing=ignored]"))
  expect tab.count(css("#pond .sighting[data-standing=ignored]")) == listed.size
  listed
}

test "Eyewitness opens with its sighting obeyed, and its win is kept" {
  set_time_limit(120s)
  tab = open_tab("/?pond=13")
  expect tab.is_visible("13. Eyewitness") and listed_sightings(tab) == ["Seen: Dot before Bo"]
  expect line_up(tab) == "Ada Cy Dot Bo" and dashed(tab) == []
  expect tab.attribute(css(".sighting"), "transform") == "translate(260 300) rotate(-90)"
  for (name, size) in [("Ada", 1), ("Bo", 3), ("Cy", 3), ("Dot", 5)] { set_size(tab, name, size) }
  draw_arrow(tab, "Dot", "Ada")
  expect line_up(tab) == "Cy Dot Ada Bo"
  expect tab.count(css(".arrow")) == 2 and tab.count(css(".arrow .eye")) == 1
  let_them_puff(tab)
  tab.reload()
  expect listed_sightings(tab) == ["Seen: Dot before Bo"] and ticked(tab) == ["13. Eyewitness"]
}

test "sizes that only an order against the sighting produces don't win" {
  tab = with_answer(13, [1, 5, 3, 3], "Bo Cy Ada Dot")
  let_them_puff(tab)
  expect remark(tab) == "That's not what I saw. Dot went before Bo."
  expect tab.count(css(".total.met")) == 1 and tab.count(css(".strayed")) == 0
  expect dashed(tab) == ["Seen: Dot before Bo"] and ticked(tab) == []
}

test "a stray frog, and then a missed total, are reported before a sighting" {
  (sizes, frogs, words) = each(
    ([1, 5, 3, 3], "Cy Dot Ada Bo", "Dot swelled to 5, and not 3,"),
    ([1, 3, 3, 5], "Bo Cy Ada Dot", "Bo swelled to 5, and not 3,"),
    (
      [3, 3, 1, 5],
      "Ada Bo Cy Dot",
      "The open water in column 4 should come to 4, and these sizes leave 1.",
    ),
  )
  tab = with_answer(13, sizes, frogs)
  let_them_puff(tab)
  expect remark(tab).starts_with(words)
}

test "any line-up that produces the solution wins, even against a sighting" {
  (frogs, against) =
    each(("Fay Cy Ada Bo Dot Eli", ""), ("Cy Fay Ada Bo Dot Eli", "Seen: Fay before Cy"))
  tab = with_answer(14, [3, 3, 3, 1, 1, 5], frogs)
  let_them_puff(tab)
  expect remark(tab).starts_with("Solved!") and dashed(tab).join("") == against
  expect ticked(tab) == ["14. Hearsay"]
}

test "the ox names the first listed sighting that's disobeyed, and hints still lead to a win" {
  set_time_limit(120s)
  (frogs, words) = each(
    ("Eli Cy Fay Ada Bo Dot", "That's not what I saw. Cy went before Eli."),
    ("Cy Eli Fay Ada Bo Dot", "That's not what I saw. Fay went before Cy."),
  )
  tab = with_answer(14, [3, 3, 3, 1, 5, 1], frogs)
  let_them_puff(tab)
  expect remark(tab) == words and not tab.is_visible("Next pond")
  _ = follow_hints(tab)
  let_them_puff(tab)
  expect ticked(tab) == ["14. Hearsay"]
}

test "an arrow that makes a circle with sightings is red alone, and Start over leaves them" {
  tab = open_tab("/?pond=14")
  draw_arrow(tab, "Eli", "Fay")
  expect tab.texts(css("li[data-standing=red]")) == ["Eli → Fay"]
  expect tab.count(css(".arrow[data-standing=red]")) == 1
  expect tab.count(css(".sighting[data-standing=followed]")) == 2
  expect remark(tab)
    == "Your arrows go round in a circle! Cy, Eli and Fay would wait for each other forever. Erase a red one."
  expect line_up(tab) == "Ada Bo Dot Fay Cy Eli"
  tab.click("Start over")
  expect listed_arrows(tab) == [] and listed_sightings(tab) == both_sightings
  expect tab.count(css(".arrow")) == 2
    and tab.count(css("[aria-label^=Erase], .sighting-list button")) == 0
}

test "drawing a sighting puts the line-up right without adding an arrow, and can be undone" {
  tab = open_tab("/?pond=13")
  tab.drag(tile("Bo"), tile("Dot"))
  expect line_up(tab) == "Ada Cy Bo Dot" and dashed(tab) == ["Seen: Dot before Bo"]
  draw_arrow(tab, "Dot", "Bo")
  expect line_up(tab) == "Ada Cy Dot Bo" and dashed(tab) == []
  expect listed_arrows(tab) == [] and tab.count(css(".arrow")) == 1
  tab.click("Undo")
  expect line_up(tab) == "Ada Cy Bo Dot" and dashed(tab) == ["Seen: Dot before Bo"]
}

test "hints reason from a chain of sightings, and win from a clean sheet or a red arrow" {
  set_time_limit(120s)
  tab = open_tab("/?pond=14")
  if each(false, true) { draw_arrow(tab, "Eli", "Fay") }
  expect follow_hints(tab).has(
    "Fay can't be 1. Only Eli could stop Fay there, but I saw Fay before Cy and Cy before Eli."
  )
  let_them_puff(tab)
  expect remark(tab).starts_with("Solved!") and listed_sightings(tab) == both_sightings
}
