import random
import ./level { LessonNumber, Level, Seed }
import ./samples { all_orders, arrow, hearsay }
import ./verdict { Verdict }
import ./wild { Difficulty }

fn verdict_after_hints(level: Level, seed: u32) -> Verdict {
  var sheet = Worksheet(level.puzzle()), rng = random.new(seed)
  count = sheet.marks.size
  for _ in 0..rng.below(3 * count) {
    sheet.toggle_option(rng.below(count), 1 + 2 * rng.below(5))
    if rng.chance(0.3) { sheet.choose(rng.below(count), 1 + 2 * rng.below(5)) }
    sheet.draw_arrow(Arrow { from: rng.below(count), to: rng.below(count) })
  }

  sheet.line_up(rng.sample(sheet.order.frogs, count))
  for _ in 0..100 {
    hint = hint_for(sheet)
    if hint == :ready { break }
    hint.apply(edit sheet)
  }

  judge(sheet)
}

test "hints lead from any muddle to a solved pond" (lesson: LessonNumber, seed: u32) {
  expect verdict_after_hints(:lesson(lesson), seed) == :solved
}

test "they do on a wild pond too" (difficulty: Difficulty, pond: Seed, seed: u32) {
  set_time_limit(120s)
  expect verdict_after_hints(:wild(difficulty, pond), seed) == :solved
}

fn sized_hearsay() -> Worksheet {
  var sheet = Worksheet(hearsay())
  for frog, size in copy sheet.puzzle.sizes { sheet.choose(frog, size) }
  sheet
}

test "a hint that would close a circle through sightings erases the player's own arrow first" {
  var sheet = sized_hearsay()
  sheet.draw_arrow(arrow(1, 5))  // Bo needs Cy to stop him, and Fay was seen before Cy.
  expect hint_for(sheet) == :erase(arrow(1, 5))
}

test "from any line-up and any one arrow, hints win without going against a sighting" {
  set_time_limit(120s)
  var start = sized_hearsay()
  start.draw_arrow(arrow(each(0..6), each(0..6)))
  for order in all_orders(6) {
    var sheet = copy start
    sheet.line_up(order.frogs)
    for _ in 0..7 {
      hint = hint_for(sheet)
      if hint == :ready { break }
      if hint is :erase(drawn) { expect start.arrows == [drawn] }
      if hint is :draw(drawn) {
        expect not [arrow(2, 5), arrow(4, 2), arrow(4, 5)].has(drawn)
      }

      hint.apply(edit sheet)
    }

    expect judge(sheet) == :solved
  }
}
