// Nothing that's saved, won or damaged on one pond costs another pond's work or tick.
import test_tabs { BrowserTab, css, open_blank_tab, open_tab, wait }
import ./playing {
  bellies, draw_arrow, frog, let_them_puff, line_up, saved, set_size, size_first_pond, ticked,
}

with test_tabs

fn open_with(text: Str, address: Str) -> BrowserTab {
  tab = open_blank_tab()
  tab.store(:local, "frogs", text)
  tab.visit(address)
  tab
}

test "a damaged pond and a damaged tick are left out, and the rest outlasts a save" {
  text = `{"work":{"1":{"options":[[3],[3],[5],[3]],"arrows":[],"order":[1,0,2,3]},"2":{"options":"x","arrows":[],"order":[0,1,2,3,4]}},"solved":["1",7],"last_played":"1"}`
  tab = open_with(text, "/?pond=2")
  expect bellies(tab) == "1 ? ? ? ?"
  set_size(tab, "Bo", 5)
  tab.reload()
  expect bellies(tab) == "1 5 ? ? ?" and ticked(tab) == ["1. First Puff"]
  tab.visit("/?pond=1")
  expect bellies(tab) == "3 3 5 3" and line_up(tab) == "Bo Ada Cy Dot"
}

test "whatever JSON stands in any one place, the other ponds keep their work and ticks" {
  set_time_limit(120s)
  sound = `{"options":[[5]],"arrows":[],"order":[]}`
  (work, solved) = (`"work":{"1":SOUND,"4":SOUND}`, `"solved":["1","4"]`)
  layout = each(
    `{"work":{"1":SOUND,"2":JUNK,"4":SOUND},SOLVED}`,
    `{"work":{"1":SOUND,"2":{"options":[[JUNK]],"arrows":[],"order":[JUNK]},"4":SOUND},SOLVED}`,
    `{"work":{"1":SOUND,"2":{"options":[],"marks":[JUNK],"arrows":[],"order":[]},"4":SOUND},SOLVED}`,
    `{WORK,"solved":["1",JUNK,"4"]}`,
    `{WORK,SOLVED,"last_played":JUNK}`,
    `{WORK,"solved":JUNK}`,
    `{"work":JUNK,SOLVED}`,
  )

  too_deep = "[".repeat(200) + "]".repeat(200)
  junk = each("null", "-7", "1e999", `"\ud800"`, `{"open":[],"open":[]}`, too_deep)
  text = layout.replace("WORK", work).replace("SOLVED", solved).replace("SOUND", sound)
  tab = open_with(text.replace("JUNK", junk), "/?pond=2")
  for key in ["enter", "5"] { tab.press_in(frog("Bo"), key) }
  tab.reload()
  expect bellies(tab) == "1 5 ? ? ?"
  expect ticked(tab).join(", ")
    == if layout.contains(`"solved":JUNK`) { "" } else { "1. First Puff, 4. After You" }
  for pond in [1, 4] {
    tab.visit("/?pond={pond}")
    expect bellies(tab).starts_with(if layout.contains(`"work":JUNK`) { "?" } else { "5" })
  }
}

test "winning a pond leaves all other work and ticks alone" {
  set_time_limit(120s)
  tab = open_tab("/?pond=1")
  size_first_pond(tab)
  draw_arrow(tab, "Bo", "Ada")
  let_them_puff(tab)
  tab.visit("/?pond=2")
  set_size(tab, "Bo", 5)
  tab.visit("/?pond=4")
  set_size(tab, "Ada", 5)
  set_size(tab, "Bo", 1)
  let_them_puff(tab)

  tab.reload()
  expect ticked(tab) == ["1. First Puff", "4. After You"]
  expect bellies(tab) == "5 1 3" and line_up(tab) == "Ada Bo Cy"
  tab.visit("/?pond=1")
  expect bellies(tab) == "3 3 5 3" and tab.texts(css(".arrow-list li")) == ["Bo → Ada"]
  tab.visit("/?pond=2")
  expect bellies(tab) == "1 5 ? ? ?"
}

test "each way of saving keeps other ponds' progress, even if this tab hasn't heard of it" {
  set_time_limit(120s)
  tab = open_tab("/?pond=4")
  for (name, size) in [("Ada", "5"), ("Bo", "1")] {
    for key in ["enter", size] { tab.press_in(frog(name), key) }
  }

  work = `"work":{"tricky-5":{"options":[[3]],"marks":[{"open":[1,3],"chosen":3}],"arrows":[],"order":[]},`
  tick = `"solved":["tricky-5"`
  newer = saved(tab).replace(`"work":{`, work).replace(`"solved":[`, tick)
  tab.store(:local, "frogs", newer, is_heard: false)
  tab.press_in(each("Size 3", "Undo", "Start over", "Let them puff!"), "enter")
  wait(8s)
  expect saved(tab) != newer and saved(tab).contains(work) and saved(tab).contains(tick)
}
