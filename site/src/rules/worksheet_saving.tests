import json
import random
import ./level { Level }
import ./sample_play { scribble, shuffle_line_up }
import ./samples { arrow, clean_sheet, hearsay }

test "any saved work gives a worksheet that can be played" (work: SavedWork) {
  sheet = Worksheet.restore(first_pond().puzzle, work)
  for frog, sizes in sheet.options() {
    expect not sizes.is_empty() and sizes.all(size => sheet.choices(frog).has(size))
  }
}

test "on any pond, saved work comes back as it was" (level: Level, seed: u32) {
  set_time_limit(120s)
  var sheet = clean_sheet(level), rng = random.new(seed)
  for _ in 0..20 {
    scribble(edit sheet, edit rng)
    if rng.chance(0.3) { shuffle_line_up(edit sheet, edit rng) }
    expect Worksheet.restore(sheet.puzzle, json.decode<SavedWork>(json.encode(sheet.saved())))
      == sheet
  }
}

test "a given size isn't a choice, even in work without marks, so there's nothing to undo" {
  without_marks = SavedWork {
    options: [[1, 3, 5], [3], [1, 3, 5], [3]],
    arrows: [],
    order: [0, 1, 2, 3],
  }

  var sheet = Worksheet.restore(first_pond().puzzle, without_marks)
  sheet.choose(1, 3)
  expect sheet == first_pond()
}

test "work that has lost its marks keeps its sizes" {
  var sheet = first_pond()
  for frog in [0, 2] { sheet.toggle_open(frog, 1) }
  sheet.choose(2, 5)
  without_marks = SavedWork { ..sheet.saved(), marks: [] }
  expect Worksheet.restore(sheet.puzzle, without_marks).options() == [[3, 5], [3], [5], [3]]
}

test "a saved arrow that's a sighting is left out" {
  work = SavedWork { options: [], arrows: [arrow(5, 2), arrow(1, 0)], order: [] }
  expect Worksheet.restore(hearsay(), work).arrows == [arrow(1, 0)]
}
