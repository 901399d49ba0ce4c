// Two windows that save at the same moment, each before it has heard of the other's save.
import test_tabs { BrowserTab, open_blank_tab, open_tab, wait }
import ./helpers { all_stored, bellies, follow_hints, line_up, ticked, type_size }

with test_tabs

// What a window wrote while it took these steps.
fn writes_of(tab: BrowserTab, steps: fn()) -> List<(Text, Text?)> {
  before = all_stored(tab)
  steps()
  after = all_stored(tab)
  changed = (before.keys() + after.keys()).filter(key => before.get(key) != after.get(key))
  expect not changed.is_empty()
  changed.map(key => (key, tab.stored(:local, key)))
}

// Each window has a browser of its own, so it hears nothing until the writes are handed to it.
fn land(writes: [(Text, Text?)], tabs: [BrowserTab]) {
  for tab in tabs {
    for (key, text) in writes { tab.store(:local, key, text) }
  }
}

fn win(tab: BrowserTab) {
  _ = follow_hints(tab)
  tab.press_in("Let them puff!", "enter")
  wait(8s)
}

test "a win or a move in pond 1 is kept along with a move in pond 2, whichever lands last" {
  set_time_limit(120s)
  (one, two) = (open_tab("/?pond=1", browser: "one"), open_tab("/?pond=2", browser: "two"))
  is_win = each(true, false)
  if is_win { land(writes_of(one, () => _ = follow_hints(one)), [two]) }
  first = writes_of(one, () => if is_win { win(one) } else { type_size(one, "Ada", 3) })
  second = writes_of(two, () => type_size(two, "Bo", 5))
  land(each(first + second, second + first), [one, two])
  for _ in 0..2 {
    expect bellies(one) == (if is_win { "3 3 5 3" } else { "3 3 ? 3" })
    expect bellies(two) == "1 5 ? ? ?"
    for tab in [one, two] {
      expect ticked(tab).join("") == if is_win { "1. First Puff" } else { "" }
      tab.reload()
    }
  }
}

type Save = move | undo | start_over | win

fn make(tab: BrowserTab, save: Save) {
  match save {
    :move => type_size(tab, "Ada", 1)
    :undo => tab.press_in("Undo", "enter")
    :start_over => tab.press_in("Start over", "enter")
    :win => win(tab)
  }
}

fn work_in(tab: BrowserTab) -> Text { "{bellies(tab)}, {line_up(tab)}" }

test "whatever two windows save on their own ponds, each keeps it, and a third pond is untouched" {
  set_time_limit(120s)
  tabs = [open_blank_tab(browser: "one"), open_blank_tab(browser: "two")]
  older = `{"work":{"1":SOME,"2":SOME,"4":SOME},"solved":["2"]}`
  land([("frogs", older.replace("SOME", `{"options":[[5],[5]],"arrows":[],"order":[]}`))], tabs)
  (ponds, titles) = ([1, 4], ["1. First Puff", "4. After You"])
  for at, tab in tabs {
    tab.visit("/?pond={ponds[at]}")
    land(writes_of(tab, () => _ = follow_hints(tab)), tabs)
  }

  saves = [each(Save.all), each(Save.all)]
  var writes = List<(Text, Text?)>(), ticks: List<Text> = ["2. The Squeeze"]
  for at, tab in tabs {
    writes += writes_of(tab, () => make(tab, saves[at]))
    if saves[at] == :win { ticks.push(titles[at]) }
  }

  shown = tabs.map(work_in)
  land(writes, tabs)
  for at, tab in tabs {
    tab.reload()
    expect work_in(tab) == shown[at] and ticked(tab) == ticks.sorted()
    tab.visit("/?pond=2")
    expect bellies(tab) == "1 5 ? ? ?"
  }
}
