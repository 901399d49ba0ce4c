// "Let them puff!": the show, the verdict and the tick.
import test_tabs { css, open_tab, wait }
import ./helpers {
  all_stored, bellies, draw_arrow, follow_hints, frog, go_to, label_texts, last_buttons,
  let_them_puff, remark, set_size, size_first_pond, size_fourth_pond, solved_ids, ticked,
}

with test_tabs

const first_win = "Solved! Cy got to 5 wide. Most impressive. I happen to be 7."

test "the frogs puff one at a time, in the line-up's order" {
  tab = open_tab("/")
  expect tab.is_disabled("2 frogs left to size")
  size_first_pond(tab)
  draw_arrow(tab, "Bo", "Ada")
  tab.click("Let them puff!")
  wait(400ms)
  for expected in ["? ? ? ?", "? 3 ? ?", "3 3 ? ?", "3 3 5 ?", "3 3 5 3"] {
    expect bellies(tab) == expected and remark(tab) != first_win
    wait(600ms)
  }

  expect remark(tab) == first_win
  tab.reload()
  expect remark(tab) == first_win
}

test "another order that produces the sizes is accepted too" {
  tab = open_tab("/")
  size_first_pond(tab)
  draw_arrow(tab, "Cy", "Ada")
  draw_arrow(tab, "Ada", "Bo")
  let_them_puff(tab)
  expect remark(tab) == first_win
  draw_arrow(tab, "Bo", "Cy")
  expect remark(tab)
    == "Your arrows go round in a circle! Ada, Bo and Cy would wait for each other forever. Erase a red one."
}

test "a wrong order stops at the frog that strays" {
  tab = open_tab("/")
  size_first_pond(tab)
  let_them_puff(tab)
  expect bellies(tab) == "5 ? ? ?" and label_texts(tab, ".strayed", ".tag") == ["A"]
  expect tab.texts(css(".puffing b")) == ["Ada"]
  expect remark(tab).starts_with("Ada swelled to 5, and not 3, since nothing was in the way yet.")
  expect tab.attribute(css(".marked"), "d") == "M80 80h120v120h-120z"
  tab.click(each("Back to my sizes", frog("Cy")))
  expect bellies(tab) == "3 3 5 3" and remark(tab).starts_with("Every frog has a size.")
}

test "sizes that miss a total don't win" {
  tab = open_tab("/?pond=3")
  for (name, size) in [("Ada", 5), ("Bo", 1), ("Dot", 3)] { set_size(tab, name, size) }
  let_them_puff(tab)
  expect remark(tab) == "The open water in row 7 should come to 2, and these sizes leave 7."
}

test "frogs that overlap are flagged at once, and the later one falls short" {
  tab = open_tab("/?pond=3")
  for (name, size) in [("Ada", 5), ("Bo", 3), ("Dot", 3)] { set_size(tab, name, size) }
  expect remark(tab) == "Ada and Bo overlap. One of them has to be smaller."
  expect tab.attribute(css(".overlap"), "d") == "M240 160H280V280H240z"
  let_them_puff(tab)
  expect remark(tab) == "Bo only got to 1, and not 3. An earlier frog was in the way."
}

test "a change during the show ends it, even one from another tab" {
  set_time_limit(120s)
  (tab, other) = (open_tab("/"), open_tab("/"))
  size_first_pond(tab)
  draw_arrow(tab, "Bo", "Ada")
  tab.click("Let them puff!")
  wait(1s)
  each(tab, other).click("Erase Bo before Ada")
  expect bellies(tab) == "3 3 5 3"
  wait(10s)
  expect remark(tab).starts_with("Every frog has a size.")
}

test "sound is off until it's asked for, and the show plays to its end with it on" {
  set_time_limit(120s)
  tab = open_tab("/")
  expect tab.attribute("Sound", "aria-pressed") == "false"
  tab.click("Sound")
  tab.reload()
  expect tab.attribute("Sound", "aria-pressed") == "true"
  size_first_pond(tab)
  draw_arrow(tab, "Bo", "Ada")
  let_them_puff(tab)
  expect remark(tab) == first_win
}

test "leaving in the middle of a show doesn't solve the other pond" {
  tab = open_tab("/")
  size_first_pond(tab)
  draw_arrow(tab, "Bo", "Ada")
  tab.click("Let them puff!")
  go_to(tab, "4. After You")
  wait(8s)
  tab.click("Ponds")
  expect bellies(tab) == "? ? 3" and tab.count(css(".tick")) == 0
}

test "a show that ends in a stray frog or a missed total doesn't tick the pond" {
  tab = open_tab("/?pond=3")
  for (name, size) in [("Ada", 5), ("Bo", each(1, 3)), ("Dot", 3)] { set_size(tab, name, size) }
  let_them_puff(tab)
  tab.click("Ponds")
  expect tab.count(css(".lesson")) == 14 and tab.count(css(".tick")) == 0
}

test "a wild pond is recorded as solved when its show ends, and no other pond is" {
  set_time_limit(120s)
  tab = open_tab("/?pond=gentle-0")
  for (name, size) in [("Bo", 3), ("Cy", 5), ("Dot", 1), ("Eli", 1)] { set_size(tab, name, size) }
  tab.click("Let them puff!")
  wait(3s)
  expect solved_ids(tab) == []
  wait(5s)
  expect solved_ids(tab) == ["gentle-0"]
}

test "Escape ends a show, and the pond gets no tick" {
  tab = open_tab("/?pond=4")
  size_fourth_pond(tab)
  tab.click("Let them puff!")
  wait(1s)
  expect bellies(tab) == "5 ? ?" and remark(tab) == "Deep breaths, everyone. One at a time…"
  tab.press("escape")
  wait(8s)
  expect bellies(tab) == "5 1 3" and last_buttons(tab) == ["Let them puff!"] and ticked(tab) == []
}

test "a win can be watched again, which saves nothing" {
  tab = open_tab("/?pond=4")
  size_fourth_pond(tab)
  let_them_puff(tab)
  saved = all_stored(tab)
  tab.click("Watch again")
  expect bellies(tab) == "? ? ?" and last_buttons(tab) == ["Back to my sizes"]
  wait(8s)
  expect last_buttons(tab) == ["Watch again", "Next pond"] and all_stored(tab) == saved
}

test "the ox names every frog that got to the largest size" {
  set_time_limit(120s)
  tab = open_tab("/?pond=8")
  _ = follow_hints(tab)
  let_them_puff(tab)
  expect remark(tab) == "Solved! Ada and Fay got to 5 wide. Most impressive. I happen to be 7."
}
