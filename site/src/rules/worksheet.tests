import random
import ./level { Level }
import ./sample_play { shuffle_line_up }
import ./samples { all_orders, arrow, clean_sheet, hearsay }

// Frogs 0 and 2 have room to be 5, and frogs 1 and 3 are given as 3.
fn first_pond() -> Worksheet { clean_sheet(:lesson(1)) }

test "choosing the next size goes round" {
  var sheet = first_pond(), seen = List<FrogSize?>()
  for _ in 0..4 {
    sheet.choose_next(0)
    seen.push(sheet.size_of(0))
  }

  expect seen == [1, 3, 5, none] and sheet == first_pond()
}

test "crossing out all but one size chooses it, and that one can't be crossed out" {
  var sheet = first_pond()
  sheet.toggle_open(0, 1)
  expect sheet.options()[0] == [3, 5] and sheet.size_of(0) is none
  sheet.toggle_open(0, 5)
  sheet.toggle_open(0, 3)
  expect sheet.size_of(0) == 3
  sheet.toggle_open(0, 1)
  expect sheet.options()[0] == [1, 3]
}

type Frog = Int where 0 <= it < 4

type Change =
  | choose(Frog, FrogSize)
  | toggle(Frog, FrogSize)
  | next(Frog)
  | clear(Frog)
  | reopen(Frog)
  | draw(Frog, Frog)
  | reverse

test "no change alters a given size, and all of them are saved" (changes: List<Change>) {
  var sheet = first_pond()
  for change in changes {
    match change {
      :choose(frog, size) => sheet.choose(frog, size)
      :toggle(frog, size) => sheet.toggle_open(frog, size)
      :next(frog) => sheet.choose_next(frog)
      :clear(frog) => sheet.clear(frog)
      :reopen(frog) => sheet.reopen(frog)
      :draw(from, to) => sheet.draw_arrow(Arrow { from, to })
      :reverse => sheet.line_up(sheet.order.frogs.reversed())
    }
  }

  expect sheet.options()[1] == [3] and sheet.options()[3] == [3]
  expect Worksheet.restore(sheet.puzzle, sheet.saved()) == sheet
}

test "on any pond, a frog goes round all its choices" (level: Level) {
  set_time_limit(120s)
  fresh = clean_sheet(level)
  for frog, choices in fresh.options() {
    if fresh.is_given(frog) { continue }
    var sheet = copy fresh
    for size in choices {
      sheet.choose_next(frog)
      expect sheet.size_of(frog) == size
    }

    sheet.choose_next(frog)
    expect sheet == fresh
  }
}

test "a fresh line-up obeys the sightings, and is otherwise by name" {
  expect Worksheet(hearsay()).order.frogs == [0, 1, 3, 5, 2, 4]
}

test "drawing a sighting adds no arrow, but the line-up follows, and erasing one does nothing" {
  var sheet = Worksheet(hearsay())
  sheet.line_up([4, 2, 5, 0, 1, 3])
  dragged = copy sheet
  sheet.erase_arrow(arrow(2, 4))
  expect sheet == dragged
  sheet.draw_arrow(arrow(2, 4))
  expect sheet.arrows.is_empty() and sheet.order.frogs == [5, 2, 4, 0, 1, 3]
}

test "a circle through sightings has only the player's arrows red, until one is erased" {
  var sheet = Worksheet(hearsay())
  for drawn in [arrow(4, 0), arrow(0, 5), arrow(3, 1)] { sheet.draw_arrow(drawn) }
  expect sheet.red_arrows() == [arrow(4, 0), arrow(0, 5)]
  expect sheet.order.frogs == [3, 1, 5, 2, 4, 0]
  sheet.erase_arrow(arrow(4, 0))
  expect sheet.red_arrows().is_empty() and sheet.order.frogs == [3, 1, 0, 5, 2, 4]
}

type HeardFrog = Int where 0 <= it < 6

test "an arrow is red just when no order obeys them all, and the rest are followed" (
  pairs: List<(HeardFrog, HeardFrog)>,
  seed: u32,
) {
  var sheet = Worksheet(hearsay()), rng = random.new(seed)
  for (from, to) in pairs.filter(((from, to)) => from != to) {
    shuffle_line_up(edit sheet, edit rng)
    sheet.draw_arrow(arrow(from, to))
    red = sheet.red_arrows()
    expect arrow(5, 2).is_obeyed(sheet.order) and arrow(2, 4).is_obeyed(sheet.order)
    expect sheet.arrows.all(drawn => drawn.is_obeyed(sheet.order) or red.has(drawn))
  }

  wanted = sheet.arrows + [arrow(5, 2), arrow(2, 4)]
  expect sheet.red_arrows().is_empty()
    == all_orders(6).any(order => wanted.all(drawn => drawn.is_obeyed(order)))
}
