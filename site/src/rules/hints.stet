// Finds one next move, starting from whatever the player has done.
import ./arrows { Arrow, circled }
import ./deduction { Skill, next_step }
import ./reasons { Step }
import ./verdict { judge }
import ./worksheet { Worksheet }

pub type Hint =
  | reopen(frog: Size)
  | cross_out(step: Step)
  | draw(arrow: Arrow)
  | erase(arrow: Arrow)
  | ready

pub fn hint_for(sheet: Worksheet) -> Hint {
  puzzle = sheet.puzzle
  for frog, size in puzzle.sizes {
    if not sheet.options[frog].has(size) { return :reopen(frog) }
  }

  if next_step(puzzle.pond, puzzle.clues, sheet.options, Skill.all) is some(step) {
    return :cross_out(step)
  }

  match judge(sheet) {
    :strayed(frog, _, _) => hint_to_stop(sheet, frog)
    :solved => :ready
    else => panic("deduction didn't reach the solution")
  }
}

// The hints all lead toward the puzzle's own order, so that one never undoes another.
fn hint_to_stop(sheet: Worksheet, frog: Size) -> Hint {
  (pond, sizes, order) = (sheet.puzzle.pond, sheet.puzzle.sizes, sheet.puzzle.order)
  stopper =
    order.frogs.first_where(other => sizes[frog] + sizes[other] == pond.shared_room(frog, other))
  arrow = Arrow { from: stopper else panic("nothing stops this frog"), to: frog }
  contrary = circled(sheet.arrows + [arrow]).first_where(drawn => not drawn.is_obeyed(order))
  if contrary is some(drawn) { :erase(drawn) } else { :draw(arrow) }
}

pub fn Hint.apply(self, edit sheet: Worksheet) {
  match self {
    :reopen(frog) => sheet.reopen(frog)
    :cross_out(step) => sheet.toggle_option(step.frog, step.size)
    :draw(arrow) => sheet.draw_arrow(arrow)
    :erase(arrow) => sheet.erase_arrow(arrow)
    :ready => {}
  }
}
