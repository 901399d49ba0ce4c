import ./arrows { Arrow }
import ./level { Level }
import ./samples { all_orders, arrow, hearsay, painted_sizes, sized }

test "the first pond takes every order in which frog 1 or frog 2 is there to stop frog 0" {
  var sheet = sized(Level.lesson(1).puzzle(), [3, 3, 5, 3])
  for order in all_orders(4) {
    sheet.line_up(order.frogs)
    is_stopped = min(order.turn_of(1), order.turn_of(2)) < order.turn_of(0)
    expect judge(sheet) == if is_stopped { :solved } else { :strayed(0, 3, 5) }
  }
}

test "a frog that would stay 1 wide still has to be marked" {
  var sheet = sized(Level.lesson(4).puzzle(), [5])
  expect judge(sheet) == :unfinished
  sheet.choose(1, 1)
  expect judge(sheet) == :solved
}

test "sizes that the order produces are refused if they miss a total" {
  expect judge(sized(Level.lesson(3).puzzle(), [5, 1, 3, 3])) == :misses_a_total
}

test "a good order is accepted in spite of a bad arrow" {
  var sheet = sized(Level.lesson(1).puzzle(), [3, 3, 5, 3])
  sheet.draw_arrow(Arrow { from: 0, to: 1 })
  sheet.line_up([1, 0, 2, 3])
  expect judge(sheet) == :solved
}

test "with sightings, each line-up with its own sizes gets the verdict that the rules give" {
  puzzle = hearsay()
  var verdicts = Set<Verdict>()
  for order in all_orders(6) {
    sizes = painted_sizes(puzzle.pond, order.frogs)
    if sizes[3] != 1 { continue }
    sheet = sized(puzzle, sizes, line_up: order.frogs)
    verdicts.add(judge(sheet))
    expect judge(sheet) == match sizes {
      [3, 3, 3, 1, 1, 5] => :solved
      [3, 3, 3, 1, 5, 1] if order.turn_of(4) < order.turn_of(2) => :not_as_seen(arrow(2, 4))
      [3, 3, 3, 1, 5, 1] => :not_as_seen(arrow(5, 2))
      else => :misses_a_total
    }
  }

  expect verdicts.size == 4
}
