// Reads a puzzle that's drawn in text, with a word for each cell.
//
//     . . . . #
//     . 3 . . . =2      `#` is a rock, `?` is a frog, and a number is a frog whose size is given.
//     . . . . .         A row may end with its total of open water.
//     . . . ? .
//     . . . . .
//     - - - - 4         The last line has the columns' totals.
import ./arrows { Arrow }
import ./clues { Clues, Given, Total }
import ./pond { Pond, Side }
import ./puzzle { Puzzle }
import ./square { Cell, Coordinate, FrogSize }
import ./water { Line }

// Returns none if the sketch is malformed, or can't be solved by deduction.
pub fn read_sketch(sketch: Str, sightings: [Arrow] = []) -> Puzzle? {
  lines = sketch.lines()
  side = try Side.of(lines.size - 1)
  var rocks = List<Cell>(), seats = List<Cell>(), clues = Clues { sightings }
  for row in 0..side {
    (cells, total) = lines[row].cut('=')
    if total is some(water) {
      clues.totals.push(try read_total(Line { direction: :row, index: row }, water))
    }

    for column, word in try words_of(cells, side) {
      cell = Cell { row, column }
      if word == "#" { rocks.push(cell) }
      if word == "#" or word == "." { continue }
      if word != "?" {
        clues.givens.push(Given { frog: seats.size, size: try FrogSize.of(try word.to_int()) })
      }

      seats.push(cell)
    }
  }

  for column, word in try words_of(lines[side], side) {
    if word != "-" {
      clues.totals.push(try read_total(Line { direction: :column, index: column }, word))
    }
  }

  Puzzle.of(try Pond.of(side, rocks, seats), clues)
}

fn words_of(line: Str, count: Int) -> List<Str>? {
  words = line.words().list()
  if words.size == count { words } else { none }
}

fn read_total(line: Line, word: Str) -> Total? { Total { line, water: try word.to_int() } }
