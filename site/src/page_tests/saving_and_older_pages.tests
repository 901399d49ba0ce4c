// What older pages left in storage: the one text under "frogs", with or without marks.
import test_tabs { css }
import ./helpers {
  bellies, crossed_out, floating_sizes, frog, line_up, open_with, set_size, ticked, type_size,
}

with test_tabs

test "what an older page saved still opens, and gives way to newer moves a pond at a time" {
  older = `{"work":{"1":{"options":[[3],[3],[5],[3]],"marks":[{"open":[1,3,5],"chosen":3},{"open":[3]},{"open":[1,3,5],"chosen":5},{"open":[3]}],"arrows":[{"from":1,"to":0}],"order":[1,0,2,3]},"2":{"options":[[1],[5]],"marks":[{"open":[1]},{"open":[1,3,5],"chosen":5}],"arrows":[],"order":[0,1,2,3,4]}},"solved":["1"],"last_played":"2"}`
  tab = open_with([("frogs", older)], "/")
  expect tab.address() == "/?pond=2" and bellies(tab) == "1 5 ? ? ?"
  tab.press_in("Start over", "enter")
  tab.reload()
  expect bellies(tab) == "1 ? ? ? ?" and ticked(tab) == ["1. First Puff"]
  tab.visit("/?pond=1")
  expect bellies(tab) == "3 3 5 3" and tab.is_visible("Next pond")
  tab.press_in("Start over", "enter")
  tab.visit("/")
  expect tab.address() == "/?pond=1" and ticked(tab) == ["1. First Puff"]
}

test "a damaged pond and a damaged tick are left out, and the rest outlasts a save" {
  text = `{"work":{"1":{"options":[[3],[3],[5],[3]],"arrows":[],"order":[1,0,2,3]},"2":{"options":"x","arrows":[],"order":[0,1,2,3,4]}},"solved":["1",7],"last_played":"1"}`
  tab = open_with([("frogs", text)], "/?pond=2")
  expect bellies(tab) == "1 ? ? ? ?"
  set_size(tab, "Bo", 5)
  tab.reload()
  expect bellies(tab) == "1 5 ? ? ?" and ticked(tab) == ["1. First Puff"]
  tab.visit("/?pond=1")
  expect bellies(tab) == "3 3 5 3" and line_up(tab) == "Bo Ada Cy Dot"
}

test "whatever JSON stands in any one place, the other ponds keep their work and ticks" {
  set_time_limit(120s)
  sound = `{"options":[[5]],"arrows":[],"order":[]}`
  (work, solved) = (`"work":{"1":SOUND,"4":SOUND}`, `"solved":["1","4"]`)
  layout = each(
    `{"work":{"1":SOUND,"2":JUNK,"4":SOUND},SOLVED}`,
    `{"work":{"1":SOUND,"2":{"options":[[JUNK]],"arrows":[],"order":[JUNK]},"4":SOUND},SOLVED}`,
    `{"work":{"1":SOUND,"2":{"options":[],"marks":[JUNK],"arrows":[],"order":[]},"4":SOUND},SOLVED}`,
    `{WORK,"solved":["1",JUNK,"4"]}`,
    `{WORK,SOLVED,"last_played":JUNK}`,
    `{WORK,"solved":JUNK}`,
    `{"work":JUNK,SOLVED}`,
  )

  too_deep = "[".repeat(200) + "]".repeat(200)
  junk = each("null", "-7", "1e999", `"\ud800"`, `{"open":[],"open":[]}`, too_deep)
  text = layout.replace("WORK", work).replace("SOLVED", solved).replace("SOUND", sound)
  tab = open_with([("frogs", text.replace("JUNK", junk))], "/?pond=2")
  type_size(tab, "Bo", 5)
  tab.reload()
  expect bellies(tab) == "1 5 ? ? ?"
  expect ticked(tab).join(", ")
    == if layout.contains(`"solved":JUNK`) { "" } else { "1. First Puff, 4. After You" }
  for pond in [1, 4] {
    tab.visit("/?pond={pond}")
    expect bellies(tab).starts_with(if layout.contains(`"work":JUNK`) { "?" } else { "5" })
  }
}

test "an older page's last pond may name no pond, and the bare address then opens First Puff" {
  tab = open_with([("frogs", `{"solved":["1"],"last_played":"ribbit"}`)], "/")
  expect tab.address() == "/?pond=1" and not tab.is_visible("That address names no pond.")
  expect ticked(tab) == ["1. First Puff"]
}

test "saved text that's damaged, or that suits some other pond, is left out" {
  misfit = `{"work":{"1":{"options":[[9],[5]],"arrows":[{"from":0,"to":40}],"order":[1,0]}}}`
  tab = open_with([("frogs", each("ribbit", misfit))], "/")
  expect bellies(tab) == "? 3 ? 3" and tab.count(css(".arrow")) == 0
}

test "in work without marks, one size is a choice, and several have the rest crossed out" {
  older = `{"work":{"1":{"options":[[1,5],[3],[5],[3]],"arrows":[],"order":[0,1,2,3]}},"solved":[],"last_played":"1"}`
  tab = open_with([("frogs", older)], "/")
  expect bellies(tab) == "? 3 5 3" and floating_sizes(tab) == ["1·5"]
  for expected in ["5", "?"] {
    tab.click(frog("Cy"))
    expect bellies(tab) == "? 3 {expected} 3" and crossed_out(tab) == ""
  }
}

test "damaged work doesn't fall back on the older text, which never changes" {
  older = `{"work":{"2":{"options":[[1],[5]],"arrows":[],"order":[0,1,2,3,4]}},"solved":["1"]}`
  tab = open_with([("frogs", older)], "/?pond=2")
  expect bellies(tab) == "1 5 ? ? ?"
  set_size(tab, "Bo", 3)
  tab.store(:local, "frogs/work/2", "ribbit")
  tab.reload()
  expect bellies(tab) == "1 ? ? ? ?" and ticked(tab) == ["1. First Puff"]
  expect tab.stored(:local, "frogs") == older
}
