import random
import ./hints { hint_for }
import ./level { Level }
import ./puzzle { Puzzle }
import ./samples { arrow, cells_around }
import ./verdict { judge }
import ./worksheet { Marks }

fn clean_sheet(level: Level) -> Worksheet { Worksheet(level.puzzle()) }

test "a size that only touches stays, and a second press finds nothing" {
  var sheet = clean_sheet(:lesson(1))
  expect cross_out_overlaps(edit sheet) == 1
  expect sheet.options() == [[1, 3], [3], [1, 3, 5], [3]]
  expect cross_out_overlaps(edit sheet) == 0
}

test "a frog whose sizes would all overlap keeps its smallest" {
  // Ada (0) at 7 leaves Cy (2) no room to be 3 or 5.
  var sheet = clean_sheet(:lesson(12))
  sheet.choose(0, 7)
  sheet.toggle_option(2, 1)
  _ = cross_out_overlaps(edit sheet)
  expect sheet.marks[2] == Marks { open: [3] }
}

test "a frog that has a size keeps its other sizes open, even those that would overlap" {
  var sheet = clean_sheet(:lesson(1))
  sheet.choose(0, each(1, 3, 5))
  _ = cross_out_overlaps(edit sheet)
  expect sheet.marks[0].open == [1, 3, 5]
}

// A slow model, which paints the frogs that have a size, and then looks at all the others at once.
fn painted_marks(sheet: Worksheet) -> List<Marks> {
  seats = sheet.puzzle.pond.seats
  var marks = copy sheet.marks
  loop {
    var painted = Set<(Int, Int)>()
    for frog, noted in marks {
      [size] = noted.options() else continue
      for cell in cells_around(seats[frog], size / 2) { painted.add(cell) }
    }

    before = copy marks
    for frog, noted in before {
      if noted.options().size == 1 { continue }
      clear = noted.open.filter(
        size => not cells_around(seats[frog], size / 2).any(cell => painted.has(cell))
      )
      marks[frog].open = if clear.is_empty() { [noted.open[0]] } else { clear }
    }

    if marks == before { return marks }
  }
}

fn muddled(puzzle: Puzzle, seed: u32, may_be_wrong: Bool) -> Worksheet {
  var sheet = Worksheet(puzzle), rng = random.new(seed)
  count = sheet.marks.size
  for _ in 0..rng.below(3 * count) {
    frog = rng.below(count)
    size = rng.sample(sheet.choices(frog), 1)[0]
    if may_be_wrong or size != puzzle.sizes[frog] { sheet.toggle_option(frog, size) }
    if rng.chance(0.15) {
      sheet.choose(frog, if may_be_wrong { size } else { puzzle.sizes[frog] })
    }

    if rng.chance(0.2) { sheet.draw_arrow(arrow(frog, rng.below(count))) }
  }

  sheet.line_up(rng.sample(sheet.order.frogs, count))
  sheet
}

test "on any pond, a press matches the painted model, and hints still win" (
  level: Level,
  seed: u32,
) {
  set_time_limit(120s)
  puzzle = level.puzzle()
  for may_be_wrong in [false, true] {
    before = muddled(puzzle, seed, may_be_wrong)
    var sheet = copy before
    count = cross_out_overlaps(edit sheet)
    expect sheet.marks == painted_marks(before)
    expect sheet.arrows == before.arrows and sheet.order == before.order
    expect count
      == before.options().sum(sizes => sizes.size) - sheet.options().sum(sizes => sizes.size)
    expect may_be_wrong
      or puzzle.pond.frogs().all(frog => sheet.options()[frog].has(puzzle.sizes[frog]))
    for _ in 0..100 {
      hint = hint_for(sheet)
      if hint == :ready { break }
      hint.apply(edit sheet)
    }

    expect judge(sheet) == :solved
  }
}
