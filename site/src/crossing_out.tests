// A frog's chosen size and its crossings-out are separate.
import test_tabs { BrowserTab, css, open_tab }
import ./playing { frog }

with test_tabs

// These three are about the selected frog.
fn belly(tab: BrowserTab) -> Text { tab.texts(css(".frog[aria-pressed=true] .size")).join("") }

fn struck(tab: BrowserTab) -> Text { tab.texts(css(".crossed .choose")).join(" ") }

fn cross_out(tab: BrowserTab, sizes: [Int]) {
  for size in sizes { tab.click("Cross out {size}") }
}

test "taps go round the sizes that aren't crossed out" {
  tab = open_tab("/?pond=12")
  tab.click(frog("Gus"))
  cross_out(tab, [1, 5])
  for expected in ["3", "7", "?", "3"] {
    tab.click(frog("Gus"))
    expect belly(tab) == expected and struck(tab) == "1 5"
  }
}
