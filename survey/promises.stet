// What a player can count on in a wild pond. The numbers are written out again here, so that a slip
// in the generator's table doesn't change them too.
import /site/src/rules/difficulty { Difficulty }
import /site/src/rules/puzzle { Puzzle }
import /site/src/rules/verdict { judge }
import /site/src/rules/worksheet { Worksheet }

data Promise { side: Int, frogs: Int, most_rocks: Int, totals: Int, most_givens: Int }

table promise_of(difficulty: Difficulty) -> Promise {
  :gentle   => Promise { side: 10, frogs: 6, most_rocks: 2, totals: 2, most_givens: 2 }
  :tricky   => Promise { side: 13, frogs: 9, most_rocks: 2, totals: 3, most_givens: 3 }
  :fiendish => Promise { side: 15, frogs: 13, most_rocks: 3, totals: 4, most_givens: 4 }
  :watched  => Promise { side: 13, frogs: 9, most_rocks: 2, totals: 2, most_givens: 2 }
}

pub fn broken_promise(difficulty: Difficulty, puzzle: Puzzle) -> Text? {
  (pond, clues, promise) = (puzzle.pond, puzzle.clues, promise_of(difficulty))
  is_watched = difficulty == :watched
  fewest_givens = if is_watched { 0 } else { 2 }
  sightings = Set.of(clues.sightings).size
  rocks = pond.rocks.size
  givens = Set.of(clues.givens.map(given => given.frog)).size
  lines = Set.of(clues.totals.map(total => total.line).filter(line => line.index < pond.side)).size

  if pond.side != promise.side { return "it's {pond.side} cells wide" }
  if pond.frog_count() != promise.frogs { return "it has {pond.frog_count()} frogs" }
  if not (1 <= rocks <= promise.most_rocks) { return "it has {rocks} rocks" }
  if not (fewest_givens <= givens <= promise.most_givens) { return "it gives {givens} sizes" }
  if not (if is_watched { 2 <= sightings <= 4 } else { sightings == 0 }) {
    return "it has {sightings} sightings"
  }

  if is_watched and biggest_first_wins(puzzle) { return "lining up biggest first wins it" }
  if not (lines == clues.totals.size == promise.totals) { return "its totals are wrong" }
  if pond.frogs().any(frog => not (3 <= pond.room(frog) <= 9)) {
    return "a frog has no choice of sizes, or one that can't be typed"
  }

  if pond.seats != pond.seats.sorted_by(seat => (seat.row, seat.column)) {
    return "its frogs aren't named in reading order"
  }

  none
}

fn biggest_first_wins(puzzle: Puzzle) -> Bool {
  var sheet = Worksheet(puzzle), frogs = List<Size>()
  for size in [9, 7, 5, 3, 1] {
    frogs.extend(puzzle.pond.frogs().filter(frog => puzzle.sizes[frog] == size))
  }

  for frog, size in puzzle.sizes { sheet.choose(frog, size) }
  sheet.line_up(frogs)
  judge(sheet) == :solved
}
