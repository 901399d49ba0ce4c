// Plays a pond by taking every hint, both from a clean sheet and from a muddle.
import random
import /site/src/rules/arrows { Arrow }
import /site/src/rules/hints { hint_for }
import /site/src/rules/puzzle { Puzzle }
import /site/src/rules/verdict { judge }
import /site/src/rules/worksheet { Worksheet }

pub fn trouble_with_hints(puzzle: Puzzle, seed: Int) -> Text? {
  trouble_from(Worksheet(puzzle)) else trouble_from(muddled(puzzle, seed))
}

fn trouble_from(take sheet: Worksheet) -> Text? {
  // A frog is reopened once at most, loses up to four sizes, and needs one arrow.
  most_hints = 6 * sheet.marks.size + sheet.arrows.size
  for _ in 0..most_hints {
    hint = hint_for(sheet)
    if hint is :cross_out(step) and step.reason is :water(_, []) {
      return "a hint about water has no amounts to name"
    }

    hint.apply(edit sheet)
    if hint == :ready { break }
  }

  if judge(sheet) == :solved { none } else { "{most_hints} hints don't solve it" }
}

fn muddled(puzzle: Puzzle, seed: Int) -> Worksheet {
  var sheet = Worksheet(puzzle), rng = random.new(seed)
  count = sheet.marks.size
  for _ in 0..rng.below(3 * count) {
    sheet.toggle_option(rng.below(count), 1 + 2 * rng.below(5))
    if rng.chance(0.3) { sheet.choose(rng.below(count), 1 + 2 * rng.below(5)) }
    sheet.draw_arrow(Arrow { from: rng.below(count), to: rng.below(count) })
  }

  sheet.line_up(rng.sample(sheet.order.frogs, count))
  sheet
}
