// Goes through wild addresses a thousand at a time. Each has to load, give the pond that it always
// has, keep its difficulty's promises, and be won by following the hints.
import codec
import parallel
import sha256 { Sha256 }
import /site/src/rules/difficulty { Difficulty }
import /site/src/rules/level { Level }
import /site/src/rules/puzzle { Puzzle }
import /site/src/rules/square { Cell }
import /site/src/rules/water { Line }
import ./hinted_play { trouble_with_hints }
import ./promises { broken_promise }

const batch_size = 1000

// Links and saved work depend on these. If one no longer matches, mend the code and not the record.
const recorded: Str = embed "fingerprints.txt"

// Each argument is a batch, so that 20 stands for the seeds from 20,000 to 20,999.
fn main() -> u8 {
  batches = Env.args().map(word => word.to_int() else panic("{word} isn't a number"))
  var problems = 0
  for batch in batches {
    for difficulty in Difficulty.all {
      for problem in problems_in(difficulty, batch * batch_size) {
        Console.print(problem)
        problems += 1
      }
    }
  }

  ponds = batches.size * batch_size * Difficulty.all.size
  Console.print("{problems} problems in {ponds} wild ponds")
  if problems == 0 { 0 } else { 1 }
}

fn problems_in(difficulty: Difficulty, first_seed: Int) -> List<Text> {
  addresses = List.filled_by(batch_size, at => "{difficulty.name}-{first_seed + at}")
  puzzles = parallel.map(addresses, address => load(address))
  faults = parallel.filled_by(batch_size, at => {
    broken_promise(difficulty, puzzles[at]) else trouble_with_hints(puzzles[at], first_seed + at)
  })

  var problems = List<Text>()
  for at, fault in faults {
    if fault is some(why) { problems.push("{addresses[at]}: {why}") }
  }

  found = "{addresses[0]} {fingerprint(puzzles)}"
  if not recorded.lines().has(found) {
    problems.push("{found}: a pond in this thousand has changed")
  }

  problems
}

fn load(address: Str) -> Puzzle {
  (Level.from_id(address) else panic("{address} isn't an address")).puzzle()
}

fn fingerprint(puzzles: [Puzzle]) -> Text {
  var hash = Sha256()
  for puzzle in puzzles { hash.add(picture_of(puzzle)) }
  codec.hex(hash.digest()[..8])
}

// All that a player is shown, cell by cell. Each frog has its number, which saved work goes by.
fn picture_of(puzzle: Puzzle) -> Text {
  var picture = ""
  for row in 0..puzzle.pond.side {
    for column in 0..puzzle.pond.side { picture.add("{word_for(puzzle, Cell { row, column })} ") }
    across = total_of(puzzle, Line { direction: :row, index: row })
    down = total_of(puzzle, Line { direction: :column, index: row })
    picture.add("{across} {down}\n")
  }

  for sighting in puzzle.clues.sightings { picture.add("{sighting.from} before {sighting.to}\n") }
  picture
}

fn word_for(puzzle: Puzzle, cell: Cell) -> Text {
  if puzzle.pond.rocks.has(cell) { return "#" }
  frog = puzzle.pond.seats.find(cell) else return "."
  if puzzle.clues.given_size(frog) is some(size) { "{frog}={size}" } else { "{frog}=?" }
}

fn total_of(puzzle: Puzzle, line: Line) -> Text {
  total = puzzle.clues.totals.first_where(total => total.line == line) else return "-"
  "{total.water}"
}
