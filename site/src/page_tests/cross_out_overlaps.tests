// The "Cross out overlaps" button.
import test_tabs { BrowserTab, css, open_tab, role, wait }
import ../cast { name_of }
import ./helpers {
  bellies, crossed_out, draw_arrow, follow_hints, frog, go_to, let_them_puff, line_up,
  listed_arrows, listed_sightings, remark, set_size, size_first_pond,
}

with test_tabs

const button = "Cross out overlaps"
const nothing = "There's nothing to cross out."

// Every frog's crossings-out, as in "Cy 3 5, Dot 3".
fn all_crossed_out(tab: BrowserTab) -> Text {
  var found = List<Text>()
  tab.press_in(frog("Ada"), "s")
  for name in List.filled_by(tab.count(css(".frog")), at => name_of(at)) {
    tab.press_in(frog(name), "enter")
    sizes = crossed_out(tab)
    if not sizes.is_empty() { found.push("{name} {sizes}") }
  }

  tab.press("escape")
  found.join(", ")
}

test "a press crosses out what overlaps and not what touches, and a second adds no step to Undo" {
  tab = open_tab("/?pond=1")
  tab.click(button)
  expect all_crossed_out(tab) == "Ada 5" and remark(tab) == "I crossed out 1 size."
  tab.click(button)
  expect remark(tab) == nothing
  tab.click("Undo")
  expect all_crossed_out(tab) == "" and tab.is_disabled("Undo")
}

test "the key O crosses out several sizes in one step, which is undone, redone and saved" {
  set_time_limit(120s)
  six = "Cy 3 5, Dot 3, Gus 5 7, Lou 5"
  tab = open_tab("/?pond=12")
  set_size(tab, "Ada", 7)
  tab.press("o")
  expect tab.attribute(frog("Ada"), "aria-pressed") == "true"
  expect all_crossed_out(tab) == six and remark(tab) == "I crossed out 6 sizes."
  expect bellies(tab) == "7 ? 1 1 1 ? ? ? ? ? 3 ? ?"
  tab.click("Undo")
  expect all_crossed_out(tab) == "" and bellies(tab) == "7 ? ? ? 1 ? ? ? ? ? 3 ? ?"
  tab.click("Redo")
  expect all_crossed_out(tab) == six
  tab.reload()
  expect all_crossed_out(tab) == six
}

test "a press goes on from a frog that it leaves with one size" {
  tab = open_tab("/?pond=5")
  tab.click(frog("Ada"))
  tab.click("Cross out 1")
  tab.click(button)
  expect all_crossed_out(tab) == "Ada 1 5, Bo 5" and bellies(tab) == "3 ? 3 1 ? ?"
  expect remark(tab) == "I crossed out 2 sizes."
}

test "what a wrong size crossed out stays when it's cleared, and the hints still win" {
  set_time_limit(120s)
  tab = open_tab("/?pond=14")
  set_size(tab, "Eli", 5)
  tab.click(button)
  expect all_crossed_out(tab) == "Fay 3 5"
  tab.press_in(frog("Eli"), "enter")
  tab.press("backspace")
  expect all_crossed_out(tab) == "Fay 3 5" and bellies(tab) == "? ? ? 1 ? 1"
  _ = follow_hints(tab)
  let_them_puff(tab)
  expect remark(tab).starts_with("Solved!")
}

test "a press works with the Arrows tool, and leaves the arrows and the line-up" {
  tab = open_tab("/?pond=13")
  tab.click(button)
  expect remark(tab) == nothing and tab.is_disabled("Undo")
  set_size(tab, "Dot", 5)
  draw_arrow(tab, "Cy", "Ada")
  expect line_up(tab) == "Cy Ada Dot Bo"
  tab.click(button)
  expect tab.attribute(role(:button, "Arrows"), "aria-pressed") == "true"
  expect all_crossed_out(tab) == "Bo 5" and line_up(tab) == "Cy Ada Dot Bo"
  expect listed_arrows(tab) == ["Cy → Ada"] and tab.count(css(".arrow")) == 2
  expect listed_sightings(tab) == ["Seen: Dot before Bo"]
}

test "nothing is crossed out without a press, and what's brought back stays until the next" {
  tab = open_tab("/?pond=2")
  set_size(tab, "Bo", 5)
  expect all_crossed_out(tab) == ""
  tab.click(button)
  expect all_crossed_out(tab) == "Cy 3, Dot 5"
  tab.click(frog("Dot"))
  tab.click("Bring back 5")
  set_size(tab, "Eli", 1)
  expect all_crossed_out(tab) == "Cy 3"
  tab.click(button)
  expect all_crossed_out(tab) == "Cy 3, Dot 5"
}

test "a frog whose sizes all overlap keeps its smallest, and the overlap is shown" {
  tab = open_tab("/?pond=14")
  set_size(tab, "Eli", 5)
  tab.click(frog("Fay"))
  tab.click("Cross out 1")
  tab.click(button)
  expect all_crossed_out(tab) == "Fay 1 5" and remark(tab) == "I crossed out 1 size."
  expect bellies(tab) == "? ? ? 1 5 3" and tab.count(css(".overlap")) == 1
}

test "the ox's count goes at the next move, hint or pond, and doesn't come back" {
  set_time_limit(120s)
  tab = open_tab("/?pond=1")
  advice = remark(tab)
  tab.click(button)
  match each("move", "undo", "hint", "pond") {
    "move" => {
      set_size(tab, "Cy", 5)
      expect remark(tab) == advice
      tab.click("Undo")
    }
    "undo" => {
      tab.click("Undo")
      expect remark(tab) == advice
      tab.click("Redo")
    }
    "hint" => {
      tab.click("Hint")
      expect remark(tab).contains(" can't be ")
      tab.click("Cross it out")
      tab.click("Undo")
    }
    else => {
      go_to(tab, "2. The Squeeze")
      expect remark(tab).starts_with("Ada had room to grow")
      tab.back()
    }
  }

  expect remark(tab) == advice and all_crossed_out(tab) == "Ada 5"
}

test "a press that finds nothing replaces a hint or a verdict, and hides no later verdict" {
  tab = open_tab("/?pond=1")
  size_first_pond(tab)
  tab.click("Hint")
  tab.click(button)
  expect remark(tab) == nothing and tab.count(css(".speech button")) == 0
  let_them_puff(tab)
  expect remark(tab).starts_with("Ada swelled to 5, and not 3,")
  tab.click(button)
  expect remark(tab) == nothing and bellies(tab) == "3 3 5 3"
  tab.click("Let them puff!")
  tab.press("o")
  wait(8s)
  expect remark(tab) == nothing and tab.is_visible("Let them puff!")
}

test "a press that finds nothing leaves Redo alone" {
  tab = open_tab("/?pond=13")
  set_size(tab, "Dot", 5)
  tab.click("Undo")
  tab.click(button)
  expect remark(tab) == nothing and tab.is_enabled("Redo")
}

test "a press that's dropped for another tab's work isn't reported" {
  tab = open_tab("/?pond=1")
  advice = remark(tab)

  // The other tab is today's page, or an older one.
  cy_sized = `{"options":[[1,3,5],[3],[5],[3]],"arrows":[],"order":[0,1,2,3]}`
  (key, text) = each(("frogs/work/1", "WORK"), ("frogs", `{"work":{"1":WORK}}`))
  tab.store(:local, key, text.replace("WORK", cy_sized), is_heard: false)
  tab.click(button)
  expect bellies(tab) == "? 3 5 3" and all_crossed_out(tab) == "" and remark(tab) == advice
  tab.click(button)
  expect all_crossed_out(tab) == "Ada 5" and remark(tab) == "I crossed out 1 size."
}
