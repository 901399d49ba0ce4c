// Ponds and worksheets for the tests, and a slow model of puffing that paints cells.
import random
import ./arrows { Arrow }
import ./clues { Clues, Given, Total }
import ./level { Level }
import ./order { Order }
import ./pond { Pond, Side }
import ./puzzle { Puzzle }
import ./square { Cell, Coordinate, FrogSize }
import ./water { Line }
import ./worksheet { Worksheet }

pub fn at(row: Coordinate, column: Coordinate) -> Cell { Cell { row, column } }

pub fn pond_with(side: Side, seats: [Cell], rocks: [Cell] = []) -> Pond {
  Pond.of(side, rocks, seats) else panic("the sample isn't a pond")
}

// Either frog has room to be 5, and their sizes add up to 6 when they touch.
pub fn rivals() -> Pond { pond_with(10, [at(4, 3), at(4, 6)]) }

// A pond of up to five frogs. They keep off the banks, so that they compete for room.
pub fn random_pond(seed: u32) -> Pond {
  var rng = random.new(seed)
  side = rng.between(6, 10)
  var cells = List<Cell>()
  for row in 1..side - 1 {
    for column in 1..side - 1 { cells.push(at(row, column)) }
  }

  rng.shuffle(edit cells)
  pond_with(side, cells[..1 + rng.below(5)], rocks: cells[5..5 + rng.below(3)])
}

pub fn arrow(from: Size, to: Size) -> Arrow { Arrow { from, to } }

pub fn in_order(frogs: [Size]) -> Order { Order.of(frogs) else panic("that isn't an order") }

pub fn all_orders(count: Size) -> List<Order> {
  if count == 0 { return [in_order([])] }
  var orders = List<Order>()
  for shorter in all_orders(count - 1) {
    for place in 0..count {
      var frogs = copy shorter.frogs
      frogs.insert(place, count - 1)
      orders.push(in_order(frogs))
    }
  }

  orders
}

// The cells that are no more than `reach` from the center, including any beyond the banks.
pub fn cells_around(center: Cell, reach: Int) -> List<(Int, Int)> {
  var cells = List<(Int, Int)>()
  for down in -reach..=reach {
    for across in -reach..=reach { cells.push((center.row + down, center.column + across)) }
  }

  cells
}

// Puffs the frogs by taking cells out of the open water, with none of the rules' arithmetic.
pub fn painted_sizes(pond: Pond, order: [Size]) -> List<FrogSize> {
  var water = Set<(Int, Int)>()
  for row in 0..pond.side {
    for column in 0..pond.side { water.add((row, column)) }
  }

  for cell in pond.rocks + pond.seats { water.swap_remove((cell.row, cell.column)) }
  var sizes = List<FrogSize>.filled(order.size, 1)
  for frog in order {
    seat = pond.seats[frog]
    water.add((seat.row, seat.column))
    var reach = 0
    while cells_around(seat, reach + 1).all(cell => water.has(cell)) { reach += 1 }
    for cell in cells_around(seat, reach) { water.swap_remove(cell) }
    sizes[frog] = 2 * reach + 1
  }

  sizes
}

pub fn in_row(index: Coordinate) -> Line { Line { direction: :row, index } }

pub fn in_column(index: Coordinate) -> Line { Line { direction: :column, index } }

// Cy (2) was seen before Eli (4), and Fay (5) before Cy. The sizes are 3, 3, 3, 1, 1 and 5.
pub fn hearsay() -> Puzzle {
  seats = [at(1, 8), at(2, 2), at(2, 5), at(4, 7), at(7, 2), at(7, 5)]
  clues = Clues {
    givens: [Given { frog: 3, size: 1 }],
    totals: [Total { line: in_column(4), water: 2 }, Total { line: in_column(8), water: 7 }],
    sightings: [arrow(2, 4), arrow(5, 2)],
  }

  Puzzle.of(pond_with(10, seats, rocks: [at(4, 5)]), clues) else panic("it isn't a puzzle")
}

pub fn clean_sheet(level: Level) -> Worksheet { Worksheet(level.puzzle()) }

// A worksheet on which the first frogs have these sizes chosen, in this line-up if there is one.
pub fn sized(puzzle: Puzzle, sizes: [FrogSize], line_up: [Size] = []) -> Worksheet {
  var sheet = Worksheet(puzzle)
  for frog, size in sizes { sheet.choose(frog, size) }
  sheet.line_up(line_up)
  sheet
}
