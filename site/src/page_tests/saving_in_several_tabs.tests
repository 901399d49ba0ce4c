// Several tabs that play at once, and share what's saved.
import random
import test_tabs { BrowserTab, open_blank_tab, open_tab, wait }
import ./helpers {
  all_stored, bellies, follow_hints, line_up, set_size, size_first_pond, solved_ids, ticked,
  type_size,
}

with test_tabs

// What a tab's Undo and Redo would bring back, and how it last left its pond.
data Memory { undone_to: List<Text> = [], redone_to: List<Text> = [], left_as: Text = "" }

test "a tab can undo and redo its moves for as long as its pond is as it left it" {
  set_time_limit(120s)
  var rng = random.new(each(1, 2, 3))

  // Ada is the first frog of both ponds, and has room to be 5 in each.
  ponds = [3, 3, 4]
  tabs = ponds.map(pond => open_tab("/?pond={pond}"))
  var memories = List.filled(tabs.size, Memory {})
  var ada = Map.of(ponds, pond => (pond, Text("?")))
  for _ in 0..60 {
    for at, watcher in tabs {
      expect bellies(watcher).starts_with(ada[ponds[at]])
      is_as_left = memories[at].left_as == ada[ponds[at]]
      expect watcher.is_enabled("Undo") == (is_as_left and not memories[at].undone_to.is_empty())
      expect watcher.is_enabled("Redo") == (is_as_left and not memories[at].redone_to.is_empty())
    }

    player = rng.below(tabs.size)
    (tab, pond) = (tabs[player], ponds[player])
    before = copy ada[pond]
    var memory = if memories[player].left_as == before { copy memories[player] } else { Memory {} }
    var after = copy before
    match rng.below(6) {
      0 | 1 => {
        tab.press("ctrl+z")
        after = memory.undone_to.pop() else continue
        memory.redone_to.push(before)
      }
      2 => {
        tab.press("ctrl+shift+z")
        after = memory.redone_to.pop() else continue
        memory.undone_to.push(before)
      }
      else => {
        size = 1 + 2 * rng.below(3)
        type_size(tab, "Ada", size)
        after = "{size}"
        if after == before { continue }
        memory.undone_to.push(before)
        memory.redone_to.clear()
      }
    }

    ada[pond] = after
    memories[player] = Memory { ..memory, left_as: after }
  }
}

test "a tab that slept through another's save shows that work, and doesn't erase it" {
  tab = open_tab("/?pond=1")
  type_size(tab, "Ada", 1)
  tab.hide()
  cy_sized = `{"options":[[1],[3],[5],[3]],"arrows":[],"order":[0,1,2,3]}`
  tab.store(:local, "frogs/work/1", cy_sized, is_heard: false)
  tab.show()
  tab.press(each("3", "ctrl+z"))
  expect bellies(tab) == "1 3 5 3" and tab.is_disabled("Undo") and tab.is_disabled("Redo")
  tab.press("3")
  tab.reload()
  expect bellies(tab) == "3 3 5 3"
}

test "each pond keeps its own work, and two tabs share it" {
  (first, second, third) = (open_tab("/?pond=1"), open_tab("/?pond=1"), open_tab("/?pond=2"))
  set_size(first, "Ada", 3)
  set_size(third, "Bo", 5)
  set_size(second, "Cy", 5)
  expect bellies(first) == "3 3 5 3" and bellies(second) == "3 3 5 3"
  expect bellies(third) == "1 5 ? ? ?"
}

test "each way of saving keeps other ponds' progress, even if this tab hasn't heard of it" {
  set_time_limit(120s)
  tab = open_tab("/?pond=4")
  for (name, size) in [("Ada", 5), ("Bo", 1)] { type_size(tab, name, size) }

  work = `{"options":[[3]],"marks":[{"open":[1,3],"chosen":3}],"arrows":[],"order":[]}`
  tab.store(:local, "frogs/work/tricky-5", work, is_heard: false)
  tab.store(:local, "frogs/solved/tricky-5", "true", is_heard: false)
  before = all_stored(tab)
  tab.press_in(each("Size 3", "Undo", "Start over", "Let them puff!"), "enter")
  wait(8s)
  expect all_stored(tab) != before and tab.stored(:local, "frogs/work/tricky-5") == work
  expect solved_ids(tab).has("tricky-5")
}

test "undo never erases another tab's work" {
  (tab, other) = (open_tab("/"), open_tab("/"))
  set_size(tab, "Ada", 3)
  set_size(other, "Cy", 5)
  tab.press("ctrl+z")
  expect bellies(tab) == "3 3 5 3"
}

test "starting over can still be undone after another tab has played another pond" {
  (tab, other) = (open_tab("/?pond=1"), open_tab("/?pond=2"))
  size_first_pond(tab)
  tab.click("Start over")
  set_size(other, "Bo", 5)
  tab.press("ctrl+z")
  expect bellies(tab) == "3 3 5 3"
}

// What a window wrote while it took these steps. The tests below have two windows save at the same
// moment, each before it has heard of the other's save.
fn writes_of(tab: BrowserTab, steps: fn()) -> List<(Text, Text?)> {
  before = all_stored(tab)
  steps()
  after = all_stored(tab)
  changed = (before.keys() + after.keys()).filter(key => before.get(key) != after.get(key))
  expect not changed.is_empty()
  changed.map(key => (key, tab.stored(:local, key)))
}

// Each window has a browser of its own, so it hears nothing until the writes are handed to it.
fn land(writes: [(Text, Text?)], tabs: [BrowserTab]) {
  for tab in tabs {
    for (key, text) in writes { tab.store(:local, key, text) }
  }
}

fn win(tab: BrowserTab) {
  _ = follow_hints(tab)
  tab.press_in("Let them puff!", "enter")
  wait(8s)
}

test "a win or a move in pond 1 is kept along with a move in pond 2, whichever lands last" {
  set_time_limit(120s)
  (one, two) = (open_tab("/?pond=1", browser: "one"), open_tab("/?pond=2", browser: "two"))
  is_win = each(true, false)
  if is_win { land(writes_of(one, () => _ = follow_hints(one)), [two]) }
  first = writes_of(one, () => if is_win { win(one) } else { type_size(one, "Ada", 3) })
  second = writes_of(two, () => type_size(two, "Bo", 5))
  land(each(first + second, second + first), [one, two])
  for _ in 0..2 {
    expect bellies(one) == (if is_win { "3 3 5 3" } else { "3 3 ? 3" })
    expect bellies(two) == "1 5 ? ? ?"
    for tab in [one, two] {
      expect ticked(tab).join("") == if is_win { "1. First Puff" } else { "" }
      tab.reload()
    }
  }
}

type Save = move | undo | start_over | win

fn make(tab: BrowserTab, save: Save) {
  match save {
    :move => type_size(tab, "Ada", 1)
    :undo => tab.press_in("Undo", "enter")
    :start_over => tab.press_in("Start over", "enter")
    :win => win(tab)
  }
}

fn work_in(tab: BrowserTab) -> Text { "{bellies(tab)}, {line_up(tab)}" }

test "whatever two windows save on their own ponds, each keeps it, and a third pond is untouched" {
  set_time_limit(120s)
  tabs = [open_blank_tab(browser: "one"), open_blank_tab(browser: "two")]
  older = `{"work":{"1":SOME,"2":SOME,"4":SOME},"solved":["2"]}`
  land([("frogs", older.replace("SOME", `{"options":[[5],[5]],"arrows":[],"order":[]}`))], tabs)
  (ponds, titles) = ([1, 4], ["1. First Puff", "4. After You"])
  for at, tab in tabs {
    tab.visit("/?pond={ponds[at]}")
    land(writes_of(tab, () => _ = follow_hints(tab)), tabs)
  }

  saves = [each(Save.all), each(Save.all)]
  var writes = List<(Text, Text?)>(), ticks: List<Text> = ["2. The Squeeze"]
  for at, tab in tabs {
    writes += writes_of(tab, () => make(tab, saves[at]))
    if saves[at] == :win { ticks.push(titles[at]) }
  }

  shown = tabs.map(work_in)
  land(writes, tabs)
  for at, tab in tabs {
    tab.reload()
    expect work_in(tab) == shown[at] and ticked(tab) == ticks.sorted()
    tab.visit("/?pond=2")
    expect bellies(tab) == "1 5 ? ? ?"
  }
}
