import ./arrows { Arrow }
import ./level { LessonNumber, Level }
import ./samples { all_orders }

fn marked(lesson: LessonNumber, sizes: [FrogSize]) -> Worksheet {
  var sheet = Worksheet(Level.lesson(lesson).puzzle())
  for frog, size in sizes { sheet.choose(frog, size) }
  sheet
}

test "the first pond takes every order in which frog 1 or frog 2 is there to stop frog 0" {
  var sheet = marked(1, [3, 3, 5, 3])
  for order in all_orders(4) {
    sheet.line_up(order.frogs)
    is_stopped = min(order.turn_of(1), order.turn_of(2)) < order.turn_of(0)
    expect judge(sheet) == if is_stopped { :solved } else { :strayed(0, 3, 5) }
  }
}

test "a frog that would stay 1 wide still has to be marked" {
  var sheet = marked(4, [5])
  expect judge(sheet) == :unfinished
  sheet.choose(1, 1)
  expect judge(sheet) == :solved
}

test "sizes that the order produces are refused if they miss a total" {
  expect judge(marked(3, [5, 1, 3, 3])) == :misses_a_total
}

test "a good order is accepted in spite of a bad arrow" {
  var sheet = marked(1, [3, 3, 5, 3])
  sheet.draw_arrow(Arrow { from: 0, to: 1 })
  sheet.line_up([1, 0, 2, 3])
  expect judge(sheet) == :solved
}
