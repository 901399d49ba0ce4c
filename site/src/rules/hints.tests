import random
import ./level { LessonNumber, Level, Seed }
import ./verdict { Verdict }
import ./wild { Difficulty }

fn verdict_after_hints(level: Level, seed: u32) -> Verdict {
  var sheet = Worksheet(level.puzzle()), rng = random.new(seed)
  count = sheet.marks.size
  for _ in 0..rng.below(3 * count) {
    sheet.toggle_option(rng.below(count), 1 + 2 * rng.below(5))
    if rng.chance(0.3) { sheet.choose(rng.below(count), 1 + 2 * rng.below(5)) }
    sheet.draw_arrow(Arrow { from: rng.below(count), to: rng.below(count) })
  }

  sheet.line_up(rng.sample(sheet.order.frogs, count))
  for _ in 0..100 {
    hint = hint_for(sheet)
    if hint == :ready { break }
    hint.apply(edit sheet)
  }

  judge(sheet)
}

test "hints lead from any muddle to a solved pond" (lesson: LessonNumber, seed: u32) {
  expect verdict_after_hints(:lesson(lesson), seed) == :solved
}

test "they do on a wild pond too" (difficulty: Difficulty, pond: Seed, seed: u32) {
  set_time_limit(120s)
  expect verdict_after_hints(:wild(difficulty, pond), seed) == :solved
}
