// Addresses that name no pond.
import test_tabs { open_tab }
import ./playing { set_size }

with test_tabs

const notice = "That address names no pond."

test "a mistyped link opens First Puff, and says so until the next move" {
  tab = open_tab("/?pond={each("13", "Tricky-5", "tricky-100000")}")
  expect tab.is_visible("1. First Puff") and tab.is_visible(notice)
  set_size(tab, "Ada", 3)
  expect tab.is_visible("1. First Puff") and not tab.is_visible(notice)
}

test "a sound address and the bare one get no notice" {
  expect not open_tab(each("/?pond=1", "/?pond=tricky-99999", "/")).is_visible(notice)
}
