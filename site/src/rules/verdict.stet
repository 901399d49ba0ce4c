// Judges a worksheet by letting its frogs puff. Arrows are the player's notes, and aren't judged.
import ./arrows { Arrow }
import ./puffing { puff }
import ./square { FrogSize }
import ./water { open_cells }
import ./worksheet { Worksheet, a_given_size_never_changes }

pub type Verdict =
  | unfinished
  // The first frog in the line-up that didn't end up the size that it was marked.
  | strayed(frog: Size, marked: FrogSize, puffed: FrogSize)
  | misses_a_total
  // The first listed sighting that the line-up goes against, when nothing else shows it's wrong.
  | not_as_seen(sighting: Arrow)
  | solved

pub fn judge(sheet: Worksheet) -> Verdict {
  spec outcome = puff(sheet.puzzle.pond, sheet.order)

  // The right sizes are accepted with any order that produces them, and nothing else is.
  claim (result == :solved)
    == (outcome == sheet.puzzle.sizes
      and every frog, size in sheet.puzzle.sizes { sheet.options()[frog] == [size] })
  claim (result == :unfinished) == any sizes in sheet.options() { sizes.size > 1 }

  // A frog is blamed only if it's the first that goes wrong, and a total only if it's missed.
  claim if result is :strayed(frog, marked, puffed) {
    sheet.options()[frog] == [marked]
      and outcome[frog] == puffed
      and puffed != marked
      and every earlier in sheet.order.frogs[..sheet.order.turn_of(frog)] {
        sheet.options()[earlier] == [outcome[earlier]]
      }
  }

  claim if result == :misses_a_total {
    outcome == sheet.sizes() and any total in sheet.puzzle.clues.totals {
      open_cells(sheet.puzzle.pond, outcome, total.line, sheet.puzzle.pond.side) != total.water
    }
  }

  // A sighting is blamed only if nothing else can be, and only if it's the first that's disobeyed.
  claim if result is :not_as_seen(sighting) {
    outcome == sheet.sizes()
      and sheet.puzzle.clues.describe(sheet.puzzle.pond, outcome)
      and sheet.sightings().first_where(seen => not seen.is_obeyed(sheet.order)) == sighting
  }

  if not sheet.is_complete() { return :unfinished }
  marked = sheet.sizes()
  puffed = puff(sheet.puzzle.pond, sheet.order)
  if puffed != marked {
    frog = sheet.order.frogs.first_where(frog => puffed[frog] != marked[frog])
      else panic("no frog strayed")
    return :strayed(frog, marked[frog], puffed[frog])
  }

  // The givens are always met, so only a total can be missed.
  prove every given in sheet.puzzle.clues.givens { marked.get(given.frog) == given.size } by {
    a_given_size_never_changes(sheet, given)
  }

  if not sheet.puzzle.clues.are_met(sheet.puzzle.pond, puffed) { return :misses_a_total }
  if puffed == sheet.puzzle.sizes { return :solved }
  sighting = sheet.sightings().first_where(seen => not seen.is_obeyed(sheet.order))
  :not_as_seen(sighting else panic("the puzzle has a second solution"))
}
