// Which pond an address opens, including the bare address and one that names no pond.
import test_tabs { css, open_blank_tab, open_tab }
import ./helpers { bellies, frog, go_to, open_with, saved_answer, set_size, title, type_size }

with test_tabs

const notice = "That address names no pond."

test "the address chooses the pond" {
  tab = open_tab("/?pond=2")
  expect bellies(tab) == "1 ? ? ? ?"
  expect tab.attribute(css(".total"), "transform") == "translate(220 20)"
  tab.visit("/?pond=fiendish-5")
  expect tab.is_visible("Fiendish pond 5") and tab.count(css(".frog")) == 13
  tab.visit("/?pond=nonsense")
  expect tab.is_visible("1. First Puff")
}

test "a mistyped link opens First Puff, and says so until the next move" {
  tab = open_tab("/?pond={each("15", "Tricky-5", "tricky-100000", "watched-100000")}")
  expect tab.is_visible("1. First Puff") and tab.is_visible(notice)
  set_size(tab, "Ada", 3)
  expect tab.is_visible("1. First Puff") and not tab.is_visible(notice)
}

test "a sound address and the bare one get no notice" {
  expect not open_tab(each("/?pond=1", "/?pond=tricky-99999", "/")).is_visible(notice)
}

type Step = ask | select | move | choose_first | come_back | mistype

test "whatever is saved, the notice shows from a bad address to the next move or change of pond" {
  set_time_limit(120s)
  won = saved_answer(1, [3, 3, 5, 3], "Bo Ada Cy Dot")
  tab = open_with([won, ("frogs/solved/1", "true"), ("frogs/last-played", "ribbit")], "/?pond=")
  var is_due = true
  for size in [1, 5] {
    step = each(Step.all)
    match step {
      :ask => tab.press_in("Hint", "enter")
      :select => for key in ["escape", "enter"] { tab.press_in(frog("Cy"), key) }
      :move => {
        type_size(tab, "Ada", size)
        expect tab.is_focused(frog("Ada"))
      }
      :choose_first => go_to(tab, "1. First Puff, solved")
      :come_back => tab.visit("/")
      :mistype => tab.visit("/?from=mail&pond=gentle")
    }

    is_due = step == :mistype or (is_due and step is :ask | :select)
    expect tab.is_visible(notice) == is_due
  }
}

test "the page opens at the pond that was played last" {
  tab = open_tab("/?pond=3")
  set_size(tab, "Bo", 5)
  tab.visit("/")
  expect title(tab) == "3. Open Water"
}

test "a wild pond that was resumed can be shared, and Back still leads to it" {
  set_time_limit(120s)
  tab = open_tab("/?pond=gentle-0")
  set_size(tab, "Bo", 3)
  tab.visit("/")
  expect title(open_tab(tab.address(), browser: "friend")) == "Gentle pond 0"
  go_to(tab, "2. The Squeeze")
  set_size(tab, "Bo", 5)
  tab.reload()
  tab.back()
  expect title(tab) == "Gentle pond 0" and bellies(tab) == "3 3 ? ? ? 3"
}

type Way = come_back | choose_wild | follow_link | other_tab_plays

test "however a pond was reached, its address gives the same one to a friend and after a reload" {
  set_time_limit(120s)
  (tab, other) = (open_tab("/"), open_tab("/?pond=3"))
  friend = open_blank_tab(browser: "friend")
  for turn in 0..2 {
    match each(Way.all) {
      :come_back => tab.visit("/")
      :choose_wild => go_to(tab, "Gentle: 6 frogs")
      :follow_link => tab.visit("/?from=mail&pond=4")
      :other_tab_plays => type_size(other, "Ada", 1 + 2 * turn)
    }

    shown = title(tab)
    friend.visit(tab.address())
    expect title(friend) == shown
    tab.reload()
    expect title(tab) == shown
  }
}
