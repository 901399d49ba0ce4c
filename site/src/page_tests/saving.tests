// Nothing that's saved, won or damaged on one pond costs another pond's work or tick.
import test_tabs { css, open_tab, role, wait }
import ./helpers {
  all_stored, bellies, draw_arrow, let_them_puff, line_up, listed_arrows, open_with, set_size,
  size_first_pond, solved_ids, ticked, type_size,
}

with test_tabs

test "a damaged pond and a damaged tick are left out, and the rest outlasts a save" {
  text = `{"work":{"1":{"options":[[3],[3],[5],[3]],"arrows":[],"order":[1,0,2,3]},"2":{"options":"x","arrows":[],"order":[0,1,2,3,4]}},"solved":["1",7],"last_played":"1"}`
  tab = open_with([("frogs", text)], "/?pond=2")
  expect bellies(tab) == "1 ? ? ? ?"
  set_size(tab, "Bo", 5)
  tab.reload()
  expect bellies(tab) == "1 5 ? ? ?" and ticked(tab) == ["1. First Puff"]
  tab.visit("/?pond=1")
  expect bellies(tab) == "3 3 5 3" and line_up(tab) == "Bo Ada Cy Dot"
}

test "whatever JSON stands in any one place, the other ponds keep their work and ticks" {
  set_time_limit(120s)
  sound = `{"options":[[5]],"arrows":[],"order":[]}`
  (work, solved) = (`"work":{"1":SOUND,"4":SOUND}`, `"solved":["1","4"]`)
  layout = each(
    `{"work":{"1":SOUND,"2":JUNK,"4":SOUND},SOLVED}`,
    `{"work":{"1":SOUND,"2":{"options":[[JUNK]],"arrows":[],"order":[JUNK]},"4":SOUND},SOLVED}`,
    `{"work":{"1":SOUND,"2":{"options":[],"marks":[JUNK],"arrows":[],"order":[]},"4":SOUND},SOLVED}`,
    `{WORK,"solved":["1",JUNK,"4"]}`,
    `{WORK,SOLVED,"last_played":JUNK}`,
    `{WORK,"solved":JUNK}`,
    `{"work":JUNK,SOLVED}`,
  )

  too_deep = "[".repeat(200) + "]".repeat(200)
  junk = each("null", "-7", "1e999", `"\ud800"`, `{"open":[],"open":[]}`, too_deep)
  text = layout.replace("WORK", work).replace("SOLVED", solved).replace("SOUND", sound)
  tab = open_with([("frogs", text.replace("JUNK", junk))], "/?pond=2")
  type_size(tab, "Bo", 5)
  tab.reload()
  expect bellies(tab) == "1 5 ? ? ?"
  expect ticked(tab).join(", ")
    == if layout.contains(`"solved":JUNK`) { "" } else { "1. First Puff, 4. After You" }
  for pond in [1, 4] {
    tab.visit("/?pond={pond}")
    expect bellies(tab).starts_with(if layout.contains(`"work":JUNK`) { "?" } else { "5" })
  }
}

test "winning a pond leaves all other work and ticks alone" {
  set_time_limit(120s)
  tab = open_tab("/?pond=1")
  size_first_pond(tab)
  draw_arrow(tab, "Bo", "Ada")
  let_them_puff(tab)
  tab.visit("/?pond=2")
  set_size(tab, "Bo", 5)
  tab.visit("/?pond=4")
  set_size(tab, "Ada", 5)
  set_size(tab, "Bo", 1)
  let_them_puff(tab)

  tab.reload()
  expect ticked(tab) == ["1. First Puff", "4. After You"]
  expect bellies(tab) == "5 1 3" and line_up(tab) == "Ada Bo Cy"
  tab.visit("/?pond=1")
  expect bellies(tab) == "3 3 5 3" and listed_arrows(tab) == ["Bo → Ada"]
  tab.visit("/?pond=2")
  expect bellies(tab) == "1 5 ? ? ?"
}

test "each way of saving keeps other ponds' progress, even if this tab hasn't heard of it" {
  set_time_limit(120s)
  tab = open_tab("/?pond=4")
  for (name, size) in [("Ada", 5), ("Bo", 1)] { type_size(tab, name, size) }

  work = `{"options":[[3]],"marks":[{"open":[1,3],"chosen":3}],"arrows":[],"order":[]}`
  tab.store(:local, "frogs/work/tricky-5", work, is_heard: false)
  tab.store(:local, "frogs/solved/tricky-5", "true", is_heard: false)
  before = all_stored(tab)
  tab.press_in(each("Size 3", "Undo", "Start over", "Let them puff!"), "enter")
  wait(8s)
  expect all_stored(tab) != before and tab.stored(:local, "frogs/work/tricky-5") == work
  expect solved_ids(tab).has("tricky-5")
}

test "what an older page saved still opens, and gives way to newer moves a pond at a time" {
  older = `{"work":{"1":{"options":[[3],[3],[5],[3]],"marks":[{"open":[1,3,5],"chosen":3},{"open":[3]},{"open":[1,3,5],"chosen":5},{"open":[3]}],"arrows":[{"from":1,"to":0}],"order":[1,0,2,3]},"2":{"options":[[1],[5]],"marks":[{"open":[1]},{"open":[1,3,5],"chosen":5}],"arrows":[],"order":[0,1,2,3,4]}},"solved":["1"],"last_played":"2"}`
  tab = open_with([("frogs", older)], "/")
  expect tab.address() == "/?pond=2" and bellies(tab) == "1 5 ? ? ?"
  tab.press_in("Start over", "enter")
  tab.reload()
  expect bellies(tab) == "1 ? ? ? ?" and ticked(tab) == ["1. First Puff"]
  tab.visit("/?pond=1")
  expect bellies(tab) == "3 3 5 3" and tab.is_visible("Next pond")
  tab.press_in("Start over", "enter")
  tab.visit("/")
  expect tab.address() == "/?pond=1" and ticked(tab) == ["1. First Puff"]
}

test "damage under one key costs only what that key held" {
  set_time_limit(120s)
  var saved = List<(Text, Text)>()
  for pond in [1, 4] {
    saved.push(("frogs/work/{pond}", `{"options":[[5]],"arrows":[],"order":[]}`))
    saved.push(("frogs/solved/{pond}", "true"))
  }

  key = each("frogs", "frogs/last-played", "frogs/work/1", "frogs/solved/1")
  saved.push((key, each("ribbit", `{"options":[[5]]`, "[".repeat(200))))
  tab = open_with(saved, "/")
  expect tab.address() == "/?pond=1"
  expect bellies(tab) == if key == "frogs/work/1" { "? 3 ? 3" } else { "5 3 ? 3" }
  expect ticked(tab).has("1. First Puff") == (key != "frogs/solved/1")
  type_size(tab, "Ada", 3)
  tab.reload()
  expect bellies(tab) == "3 3 ? 3"
  tab.visit("/?pond=4")
  expect bellies(tab) == "5 ? 3" and ticked(tab).has("4. After You")
}

test "work that can't be saved is warned of, and is tried again unless another tab's is newer" {
  warning = "Your changes couldn't be saved on this device."
  tab = open_tab("/?pond=1")
  tab.set_storage_full(true)
  type_size(tab, "Ada", 3)
  expect tab.has_text(css("body"), warning)
  tab.press_in("Dismiss", "enter")
  expect not tab.has_text(css("body"), warning)
  tab.press_in("Ponds", "enter")
  tab.press_in(role(:button, "2. The Squeeze"), "enter")
  type_size(tab, "Bo", 3)
  expect tab.has_text(css("body"), warning)

  tab.set_storage_full(false)
  is_overtaken = each(false, true)
  if is_overtaken {
    newer = `{"options":[[5]],"arrows":[],"order":[]}`
    tab.store(:local, "frogs/work/1", newer, is_heard: each(false, true))
  }

  tab.press("5")
  expect not tab.has_text(css("body"), warning)
  tab.visit("/?pond=1")
  expect bellies(tab) == if is_overtaken { "5 3 ? 3" } else { "3 3 ? 3" }
}

test "an older page's last pond may name no pond, and the bare address then opens First Puff" {
  tab = open_with([("frogs", `{"solved":["1"],"last_played":"ribbit"}`)], "/")
  expect tab.address() == "/?pond=1" and not tab.is_visible("That address names no pond.")
  expect ticked(tab) == ["1. First Puff"]
}
