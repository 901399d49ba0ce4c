import random
import ./level { LessonNumber, Level }

test "hints lead from any muddle to a solved pond" (lesson: LessonNumber, seed: u32) {
  var sheet = Worksheet(Level.lesson(lesson).puzzle()), rng = random.new(seed)
  count = sheet.options.size
  for _ in 0..rng.below(12) {
    sheet.toggle_option(rng.below(count), 1 + 2 * rng.below(3))
    sheet.draw_arrow(Arrow { from: rng.below(count), to: rng.below(count) })
  }

  sheet.line_up(rng.sample(sheet.order.frogs, count))
  for _ in 0..100 {
    hint = hint_for(sheet)
    if hint == :ready { break }
    hint.apply(edit sheet)
  }

  expect judge(sheet) == :solved
}
