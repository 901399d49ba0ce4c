// Judges a worksheet by letting its frogs puff. Arrows are the player's notes, and aren't judged.
import ./puffing { puff }
import ./square { FrogSize }
import ./worksheet { Worksheet }

pub type Verdict =
  | unfinished
  // The first frog in the line-up that didn't end up the size that it was marked.
  | strayed(frog: Size, marked: FrogSize, puffed: FrogSize)
  | misses_a_total
  | solved

pub fn judge(sheet: Worksheet) -> Verdict {
  // The right sizes are accepted with any order that produces them, and nothing else is.
  claim (result == :solved)
    == (sheet.is_complete()
      and sheet.sizes() == sheet.puzzle.sizes
      and puff(sheet.puzzle.pond, sheet.order) == sheet.puzzle.sizes)

  if not sheet.is_complete() { return :unfinished }
  marked = sheet.sizes()
  puffed = puff(sheet.puzzle.pond, sheet.order)
  if puffed != marked {
    frog = sheet.order.frogs.first_where(frog => puffed[frog] != marked[frog])
      else panic("no frog strayed")
    return :strayed(frog, marked[frog], puffed[frog])
  }

  if sheet.puzzle.clues.are_met(sheet.puzzle.pond, puffed) { :solved } else { :misses_a_total }
}
