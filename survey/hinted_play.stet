// Plays a pond by taking every hint, both from a clean sheet and from a muddle.
import /site/src/rules/puzzle { Puzzle }
import /site/src/rules/sample_play { muddled, take_hints }
import /site/src/rules/verdict { judge }
import /site/src/rules/worksheet { Worksheet }

pub fn trouble_with_hints(puzzle: Puzzle, seed: Int) -> Text? {
  trouble_from(Worksheet(puzzle)) else trouble_from(muddled(puzzle, seed))
}

fn trouble_from(take sheet: Worksheet) -> Text? {
  // A frog is reopened once at most, loses up to four sizes, and needs one arrow.
  most_hints = 6 * sheet.marks.size + sheet.arrows.size
  for hint in take_hints(edit sheet, most: most_hints) {
    if hint is :cross_out(step) and step.reason is :water(_, []) {
      return "a hint about water has no amounts to name"
    }
  }

  if judge(sheet) == :solved { none } else { "{most_hints} hints don't solve it" }
}
