// The ox's hints.
import test_tabs { css, open_tab }
import ./helpers {
  bellies, draw_arrow, let_them_puff, listed_arrows, remark, set_size, size_first_pond,
}

with test_tabs

test "the ox explains a pond a step at a time" {
  tab = open_tab("/?pond=4")
  for words in [
    "Ada can't be 3. Only Bo could stop Ada there, but would need Ada to go first. That's a circle.",
    "Bo can't be 3. Nothing could be touching Bo at that size.",
    "Ada can't be 1. The open water in column 4 would come to more than 3.",
    "Bo can't be 5. That would overlap Ada.",
  ] {
    tab.click("Hint")
    expect remark(tab) == words
    tab.click("Cross it out")
  }

  expect bellies(tab) == "5 1 3"
  tab.press("h")
  expect remark(tab) == "You don't need me. The sizes and the line-up are both right."
  let_them_puff(tab)
  expect remark(tab).starts_with("Solved!")
}

test "a hint outlines the size that it rules out, and goes at the next change" {
  tab = open_tab("/?pond=2")
  tab.click("Hint")
  expect remark(tab) == "Bo can't be 1. Only Bo could have stopped Ada, so they have to touch."
  expect tab.attribute(css(".hinted"), "d") == "M200 120h40v40h-40z"
  set_size(tab, "Eli", 3)
  expect tab.count(css(".hinted")) == 0 and not tab.is_visible("Cross it out")
}

test "a hint points out a wrong size first" {
  tab = open_tab("/")
  set_size(tab, "Cy", 3)
  tab.click("Hint")
  expect remark(tab) == "I'd look again at Cy. You've ruled out the right size."
  expect tab.attribute(css(".hinted"), "d") == "M120 240h120v120h-120z"
  tab.click("Clear it")
  expect bellies(tab) == "? 3 ? 3"
}

test "hints help with the order, and never draw a circle" {
  tab = open_tab("/")
  size_first_pond(tab)
  draw_arrow(tab, "Ada", "Bo")
  tab.click("Hint")
  expect remark(tab) == "The sizes are right. Try doing without your arrow from Ada to Bo."
  tab.click("Erase it")
  tab.click("Hint")
  expect remark(tab)
    == "The sizes are right. Ada needs stopping, and Bo could do it by going earlier."
  tab.click("Draw the arrow")
  expect listed_arrows(tab) == ["Bo → Ada"]
}
