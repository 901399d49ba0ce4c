// Two windows that save at the same moment, each before it has heard of the other's save.
import test_tabs { BrowserTab, open_tab, wait }
import ./playing { bellies, follow_hints, frog, ticked }

with test_tabs

fn all_stored(tab: BrowserTab) -> Map<Text, Text> {
  Map.of(tab.stored_keys(:local), key => (key, tab.stored(:local, key) else panic("it has gone")))
}

// What a window wrote while it took these steps.
fn writes_of(tab: BrowserTab, steps: fn()) -> List<(Text, Text?)> {
  before = all_stored(tab)
  steps()
  after = all_stored(tab)
  changed = (before.keys() + after.keys()).filter(key => before.get(key) != after.get(key))
  expect not changed.is_empty()
  changed.map(key => (key, tab.stored(:local, key)))
}

// Each window has a browser of its own, so it hears nothing until the writes are handed to it.
fn land(writes: [(Text, Text?)], tabs: [BrowserTab]) {
  for tab in tabs {
    for (key, text) in writes { tab.store(:local, key, text) }
  }
}

fn choose(tab: BrowserTab, name: Str, size: Int) {
  for key in ["escape", "enter", "{size}"] { tab.press_in(frog(name), key) }
}

fn win(tab: BrowserTab) {
  _ = follow_hints(tab)
  tab.press_in("Let them puff!", "enter")
  wait(8s)
}

test "a win or a move in pond 1 is kept along with a move in pond 2, whichever lands last" {
  set_time_limit(120s)
  (one, two) = (open_tab("/?pond=1", browser: "one"), open_tab("/?pond=2", browser: "two"))
  is_win = each(true, false)
  if is_win { land(writes_of(one, () => _ = follow_hints(one)), [two]) }
  first = writes_of(one, () => if is_win { win(one) } else { choose(one, "Ada", 3) })
  second = writes_of(two, () => choose(two, "Bo", 5))
  land(each(first + second, second + first), [one, two])
  for _ in 0..2 {
    expect bellies(one) == (if is_win { "3 3 5 3" } else { "3 3 ? 3" })
    expect bellies(two) == "1 5 ? ? ?"
    for tab in [one, two] {
      expect ticked(tab).join("") == if is_win { "1. First Puff" } else { "" }
      tab.reload()
    }
  }
}
