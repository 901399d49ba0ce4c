import ./difficulty { Difficulty }
import ./level { LessonNumber, Level, Seed }
import ./sample_play { muddled, take_hints }
import ./samples { all_orders, arrow, hearsay, sized }
import ./verdict { Verdict }

fn verdict_after_hints(level: Level, seed: u32) -> Verdict {
  var sheet = muddled(level.puzzle(), seed)
  _ = take_hints(edit sheet)
  judge(sheet)
}

test "hints lead from any muddle to a solved pond" (lesson: LessonNumber, seed: u32) {
  expect verdict_after_hints(:lesson(lesson), seed) == :solved
}

test "they do on a wild pond too" (difficulty: Difficulty, pond: Seed, seed: u32) {
  set_time_limit(120s)
  expect verdict_after_hints(:wild(difficulty, pond), seed) == :solved
}

test "a hint that would close a circle through sightings erases the player's own arrow first" {
  var sheet = sized(hearsay(), hearsay().sizes)
  sheet.draw_arrow(arrow(1, 5))  // Bo needs Cy to stop him, and Fay was seen before Cy.
  expect hint_for(sheet) == :erase(arrow(1, 5))
}

test "from any line-up and any one arrow, hints win without going against a sighting" {
  set_time_limit(120s)
  var start = sized(hearsay(), hearsay().sizes)
  start.draw_arrow(arrow(each(0..6), each(0..6)))
  for order in all_orders(6) {
    var sheet = copy start
    sheet.line_up(order.frogs)
    for hint in take_hints(edit sheet, most: 7) {
      if hint is :erase(drawn) { expect start.arrows == [drawn] }
      if hint is :draw(drawn) {
        expect not [arrow(2, 5), arrow(4, 2), arrow(4, 5)].has(drawn)
      }
    }

    expect judge(sheet) == :solved
  }
}
