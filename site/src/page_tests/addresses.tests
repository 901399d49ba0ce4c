// Addresses that name no pond.
import test_tabs { open_tab, role }
import ./helpers { frog, open_with, saved_answer, set_size, type_size }

with test_tabs

const notice = "That address names no pond."

test "a mistyped link opens First Puff, and says so until the next move" {
  tab = open_tab("/?pond={each("15", "Tricky-5", "tricky-100000", "watched-100000")}")
  expect tab.is_visible("1. First Puff") and tab.is_visible(notice)
  set_size(tab, "Ada", 3)
  expect tab.is_visible("1. First Puff") and not tab.is_visible(notice)
}

test "a sound address and the bare one get no notice" {
  expect not open_tab(each("/?pond=1", "/?pond=tricky-99999", "/")).is_visible(notice)
}

type Step = ask | select | move | choose_first | come_back | mistype

test "whatever is saved, the notice shows from a bad address to the next move or change of pond" {
  set_time_limit(120s)
  won = saved_answer(1, [3, 3, 5, 3], "Bo Ada Cy Dot")
  tab = open_with([won, ("frogs/solved/1", "true"), ("frogs/last-played", "ribbit")], "/?pond=")
  var is_due = true
  for size in [1, 5] {
    step = each(Step.all)
    match step {
      :ask => tab.press_in("Hint", "enter")
      :select => for key in ["escape", "enter"] { tab.press_in(frog("Cy"), key) }
      :move => {
        type_size(tab, "Ada", size)
        expect tab.is_focused(frog("Ada"))
      }
      :choose_first => {
        tab.press_in("Ponds", "enter")
        tab.press_in(role(:button, "1. First Puff, solved"), "enter")
      }
      :come_back => tab.visit("/")
      :mistype => tab.visit("/?from=mail&pond=gentle")
    }

    is_due = step == :mistype or (is_due and step is :ask | :select)
    expect tab.is_visible(notice) == is_due
  }
}
