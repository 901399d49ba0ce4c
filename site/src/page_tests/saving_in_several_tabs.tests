// Several tabs that play at once, and share what's saved.
import random
import test_tabs { open_tab }
import ./helpers { bellies, type_size }

with test_tabs

// What a tab's Undo and Redo would bring back, and how it last left its pond.
data Memory { undone_to: List<Text> = [], redone_to: List<Text> = [], left_as: Text = "" }

test "a tab can undo and redo its moves for as long as its pond is as it left it" {
  set_time_limit(120s)
  var rng = random.new(each(1, 2, 3))

  // Ada is the first frog of both ponds, and has room to be 5 in each.
  ponds = [3, 3, 4]
  tabs = ponds.map(pond => open_tab("/?pond={pond}"))
  var memories = List.filled(tabs.size, Memory {})
  var ada = Map.of(ponds, pond => (pond, Text("?")))
  for _ in 0..60 {
    for at, watcher in tabs {
      expect bellies(watcher).starts_with(ada[ponds[at]])
      is_as_left = memories[at].left_as == ada[ponds[at]]
      expect watcher.is_enabled("Undo") == (is_as_left and not memories[at].undone_to.is_empty())
      expect watcher.is_enabled("Redo") == (is_as_left and not memories[at].redone_to.is_empty())
    }

    player = rng.below(tabs.size)
    (tab, pond) = (tabs[player], ponds[player])
    before = copy ada[pond]
    var memory = if memories[player].left_as == before { copy memories[player] } else { Memory {} }
    var after = copy before
    match rng.below(6) {
      0 | 1 => {
        tab.press("ctrl+z")
        after = memory.undone_to.pop() else continue
        memory.redone_to.push(before)
      }
      2 => {
        tab.press("ctrl+shift+z")
        after = memory.redone_to.pop() else continue
        memory.undone_to.push(before)
      }
      else => {
        size = 1 + 2 * rng.below(3)
        type_size(tab, "Ada", size)
        after = "{size}"
        if after == before { continue }
        memory.undone_to.push(before)
        memory.redone_to.clear()
      }
    }

    ada[pond] = after
    memories[player] = Memory { ..memory, left_as: after }
  }
}

test "a tab that slept through another's save shows that work, and doesn't erase it" {
  tab = open_tab("/?pond=1")
  type_size(tab, "Ada", 1)
  tab.hide()
  cy_sized = `{"options":[[1],[3],[5],[3]],"arrows":[],"order":[0,1,2,3]}`
  tab.store(:local, "frogs/work/1", cy_sized, is_heard: false)
  tab.show()
  tab.press(each("3", "ctrl+z"))
  expect bellies(tab) == "1 3 5 3" and tab.is_disabled("Undo") and tab.is_disabled("Redo")
  tab.press("3")
  tab.reload()
  expect bellies(tab) == "3 3 5 3"
}
