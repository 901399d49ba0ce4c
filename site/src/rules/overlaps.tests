import ./level { Level }
import ./sample_play { muddled, muddled_with_right_marks, take_hints }
import ./samples { cells_around, clean_sheet }
import ./verdict { judge }
import ./worksheet { Marks }

test "a size that only touches stays, and a second press finds nothing" {
  var sheet = clean_sheet(:lesson(1))
  expect cross_out_overlaps(edit sheet) == 1
  expect sheet.options() == [[1, 3], [3], [1, 3, 5], [3]]
  expect cross_out_overlaps(edit sheet) == 0
}

test "a frog whose sizes would all overlap keeps its smallest" {
  // Ada (0) at 7 leaves Cy (2) no room to be 3 or 5.
  var sheet = clean_sheet(:lesson(12))
  sheet.choose(0, 7)
  sheet.toggle_open(2, 1)
  _ = cross_out_overlaps(edit sheet)
  expect sheet.marks[2] == Marks { open: [3] }
}

test "a frog that has a size keeps its other sizes open, even those that would overlap" {
  var sheet = clean_sheet(:lesson(1))
  sheet.choose(0, each(1, 3, 5))
  _ = cross_out_overlaps(edit sheet)
  expect sheet.marks[0].open == [1, 3, 5]
}

// A slow model, which paints the frogs that have a size, and then looks at all the others at once.
fn painted_marks(sheet: Worksheet) -> List<Marks> {
  seats = sheet.puzzle.pond.seats
  var marks = copy sheet.marks
  loop {
    var painted = Set<(Int, Int)>()
    for frog, noted in marks {
      [size] = noted.options() else continue
      for cell in cells_around(seats[frog], size / 2) { painted.add(cell) }
    }

    before = copy marks
    for frog, noted in before {
      if noted.options().size == 1 { continue }
      clear = noted.open.filter(
        size => not cells_around(seats[frog], size / 2).any(cell => painted.has(cell))
      )
      marks[frog].open = if clear.is_empty() { [noted.open[0]] } else { clear }
    }

    if marks == before { return marks }
  }
}

test "on any pond, a press matches the painted model, and hints still win" (
  level: Level,
  seed: u32,
) {
  set_time_limit(120s)
  puzzle = level.puzzle()
  right = muddled_with_right_marks(puzzle, seed)
  for before in [right, muddled(puzzle, seed)] {
    var sheet = copy before
    count = cross_out_overlaps(edit sheet)
    expect sheet.marks == painted_marks(before)
    expect sheet.arrows == before.arrows and sheet.order == before.order
    expect count
      == before.options().sum(sizes => sizes.size) - sheet.options().sum(sizes => sizes.size)
    expect before != right
      or puzzle.pond.frogs().all(frog => sheet.options()[frog].has(puzzle.sizes[frog]))
    _ = take_hints(edit sheet)
    expect judge(sheet) == :solved
  }
}
