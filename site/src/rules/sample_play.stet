// Plays a worksheet at random, or by the hints. It's for the tests and survey/, and not the page.
import random { Rng }
import ./arrows { Arrow }
import ./hints { Hint, hint_for }
import ./puzzle { Puzzle }
import ./square { FrogSize }
import ./worksheet { Worksheet }

// A worksheet with random marks, right or wrong, and random arrows and line-up.
pub fn muddled(puzzle: Puzzle, seed: Int) -> Worksheet {
  var sheet = Worksheet(puzzle), rng = random.new(seed)
  for _ in 0..rng.below(3 * sheet.marks.size) { scribble(edit sheet, edit rng) }
  shuffle_line_up(edit sheet, edit rng)
  sheet
}

// A muddle in which no right size is crossed out, and no wrong one is chosen.
pub fn muddled_with_right_marks(puzzle: Puzzle, seed: Int) -> Worksheet {
  var sheet = Worksheet(puzzle), rng = random.new(seed)
  count = sheet.marks.size
  for _ in 0..rng.below(3 * count) {
    frog = rng.below(count)
    size = rng.sample(sheet.choices(frog), 1)[0]
    if size != puzzle.sizes[frog] { sheet.toggle_open(frog, size) }
    if rng.chance(0.15) { sheet.choose(frog, puzzle.sizes[frog]) }
    if rng.chance(0.2) { sheet.draw_arrow(Arrow { from: frog, to: rng.below(count) }) }
  }

  shuffle_line_up(edit sheet, edit rng)
  sheet
}

// Makes a few random moves, of which some may not be allowed.
pub fn scribble(edit sheet: Worksheet, edit rng: Rng) {
  count = sheet.marks.size
  sheet.toggle_open(rng.below(count), any_size(edit rng))
  if rng.chance(0.3) { sheet.choose(rng.below(count), any_size(edit rng)) }
  sheet.draw_arrow(Arrow { from: rng.below(count), to: rng.below(count) })
}

fn any_size(edit rng: Rng) -> FrogSize { 1 + 2 * rng.below(5) }

pub fn shuffle_line_up(edit sheet: Worksheet, edit rng: Rng) {
  sheet.line_up(rng.sample(sheet.order.frogs, sheet.marks.size))
}

// Takes hints until the ox has no more to offer, or `most` have been taken, and returns them.
pub fn take_hints(edit sheet: Worksheet, most: Int = 100) -> List<Hint> {
  var taken = List<Hint>()
  while taken.size < most {
    hint = hint_for(sheet)
    if hint == :ready { break }
    hint.apply(edit sheet)
    taken.push(hint)
  }

  taken
}
