// What one tab saves, and what happens when that's damaged or the browser refuses it.
import test_tabs { css, open_tab }
import ./helpers {
  bellies, cross_out, draw_arrow, frog, go_to, let_them_puff, line_up, listed_arrows, open_with,
  set_size, size_first_pond, size_fourth_pond, ticked, title, type_size,
}

with test_tabs

const warning = "Your changes couldn't be saved on this device."

test "moves on one pond write just its work and the last pond played, in these words" {
  tab = open_tab("/?pond=2")
  set_size(tab, "Bo", 5)
  tab.click(frog("Dot"))
  cross_out(tab, [5])
  draw_arrow(tab, "Bo", "Ada")
  expect tab.stored_keys(:local).sorted() == ["frogs/last-played", "frogs/work/2"]
  expect tab.stored(:local, "frogs/last-played") == "2"
  expect tab.stored(:local, "frogs/work/2")
    == `{"options":[[1],[5],[1,3],[1,3],[1,3]],"marks":[{"open":[1]},{"open":[1,3,5],"chosen":5},{"open":[1,3]},{"open":[1,3]},{"open":[1,3]}],"arrows":[{"from":1,"to":0}],"order":[1,0,2,3,4]}`
}

test "winning a pond leaves all other work and ticks alone" {
  set_time_limit(120s)
  tab = open_tab("/?pond=1")
  size_first_pond(tab)
  draw_arrow(tab, "Bo", "Ada")
  let_them_puff(tab)
  tab.visit("/?pond=2")
  set_size(tab, "Bo", 5)
  tab.visit("/?pond=4")
  size_fourth_pond(tab)
  let_them_puff(tab)

  tab.reload()
  expect ticked(tab) == ["1. First Puff", "4. After You"]
  expect bellies(tab) == "5 1 3" and line_up(tab) == "Ada Bo Cy"
  tab.visit("/?pond=1")
  expect bellies(tab) == "3 3 5 3" and listed_arrows(tab) == ["Bo → Ada"]
  tab.visit("/?pond=2")
  expect bellies(tab) == "1 5 ? ? ?"
}

test "damage under one key costs only what that key held" {
  set_time_limit(120s)
  var saved = List<(Text, Text)>()
  for pond in [1, 4] {
    saved.push(("frogs/work/{pond}", `{"options":[[5]],"arrows":[],"order":[]}`))
    saved.push(("frogs/solved/{pond}", "true"))
  }

  key = each("frogs", "frogs/last-played", "frogs/work/1", "frogs/solved/1")
  saved.push((key, each("ribbit", `{"options":[[5]]`, "[".repeat(200))))
  tab = open_with(saved, "/")
  expect tab.address() == "/?pond=1"
  expect bellies(tab) == if key == "frogs/work/1" { "? 3 ? 3" } else { "5 3 ? 3" }
  expect ticked(tab).has("1. First Puff") == (key != "frogs/solved/1")
  type_size(tab, "Ada", 3)
  tab.reload()
  expect bellies(tab) == "3 3 ? 3"
  tab.visit("/?pond=4")
  expect bellies(tab) == "5 ? 3" and ticked(tab).has("4. After You")
}

test "work that can't be saved is warned of, and is tried again unless another tab's is newer" {
  tab = open_tab("/?pond=1")
  tab.set_storage_full(true)
  type_size(tab, "Ada", 3)
  expect tab.has_text(css("body"), warning)
  tab.press_in("Dismiss", "enter")
  expect not tab.has_text(css("body"), warning)
  go_to(tab, "2. The Squeeze")
  type_size(tab, "Bo", 3)
  expect tab.has_text(css("body"), warning)

  tab.set_storage_full(false)
  is_overtaken = each(false, true)
  if is_overtaken {
    newer = `{"options":[[5]],"arrows":[],"order":[]}`
    tab.store(:local, "frogs/work/1", newer, is_heard: each(false, true))
  }

  tab.press("5")
  expect not tab.has_text(css("body"), warning)
  tab.visit("/?pond=1")
  expect bellies(tab) == if is_overtaken { "5 3 ? 3" } else { "3 3 ? 3" }
}

test "the game can be played when nothing can be saved" {
  tab = open_tab("/")
  tab.set_storage_full(true)
  set_size(tab, "Ada", 3)
  set_size(tab, "Cy", 5)
  expect bellies(tab) == "3 3 5 3"

  // Once there's room again, the next move saves those too.
  tab.set_storage_full(false)
  tab.click("Size 1")
  tab.reload()
  expect bellies(tab) == "3 3 1 3"
}

test "a win that can't be saved is ticked and warned of, and is saved with the next pond's move" {
  tab = open_tab("/?pond=4")
  size_fourth_pond(tab)
  tab.set_storage_full(true)
  let_them_puff(tab)
  expect ticked(tab) == ["4. After You"] and tab.has_text(css("body"), warning)
  tab.set_storage_full(false)
  tab.click("Next pond")
  set_size(tab, "Ada", 3)
  expect not tab.has_text(css("body"), warning)
  tab.reload()
  expect title(tab) == "5. Duckweed" and bellies(tab) == "3 ? 3 1 ? ?"
  expect ticked(tab) == ["4. After You"]
}
