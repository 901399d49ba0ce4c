// Finds one next move, starting from whatever the player has done.
import ./arrows { Arrow, circled, obeys_all }
import ./deduction { Answer, Skill, is_possible, next_step }
import ./order { Order }
import ./puffing { puff, was_stopped }
import ./reasons { Step }
import ./verdict { judge }
import ./worksheet { Marks, Worksheet }

part hints_proofs

pub type Hint =
  | reopen(frog: Size)
  | cross_out(step: Step)
  | draw(arrow: Arrow)
  | erase(arrow: Arrow)
  | ready

pub fn hint_for(sheet: Worksheet) -> Hint {
  claim result.is_truthful(sheet)

  // The ox never goes back on what he saw.
  claim if result is :erase(arrow) { not sheet.sightings().has(arrow) }
  claim if result is :draw(arrow) {
    any order: Order {
      obeys_all(order, sheet.sightings()) and arrow.is_obeyed(order)
    }
  }

  puzzle = sheet.puzzle
  for frog, size in puzzle.sizes {
    if not sheet.options()[frog].has(size) { return :reopen(frog) }
  }

  if next_step(puzzle.pond, puzzle.clues, sheet.options(), Skill.all) is some(step) {
    prove is_possible(puzzle.pond, puzzle.clues, Answer {
      sizes: puzzle.sizes,
      order: puzzle.order,
    })

    return :cross_out(step)
  }

  match judge(sheet) {
    :strayed(frog, _, _) => {
      proof first_stray_was_not_stopped(sheet, frog)
      hint_to_stop(sheet, frog)
    }
    :solved => :ready
    else => panic("deduction didn't reach the solution")
  }
}

// The hints all lead toward the puzzle's own order, so that one never undoes another.
fn hint_to_stop(sheet: Worksheet, frog: Size) -> Hint {
  proved require has_right_sizes(sheet) and needs_stopping(sheet, frog)
  claim result.is_truthful(sheet)

  (pond, sizes, order) = (sheet.puzzle.pond, sheet.puzzle.sizes, sheet.puzzle.order)
  stopper =
    order.frogs.first_where(other => sizes[frog] + sizes[other] == pond.shared_room(frog, other))
  arrow = Arrow { from: stopper else panic("nothing stops this frog"), to: frog }
  prove was_stopped(pond, order, sizes, order.turn_of(frog))
  prove arrow.is_obeyed(order)
  contrary =
    circled(sheet.arrows_and_sightings() + [arrow]).first_where(drawn => not drawn.is_obeyed(order))
  if contrary is some(drawn) { :erase(drawn) } else { :draw(arrow) }
}

// Each arm is headed by what the ox says.
pub spec fn Hint.is_truthful(self, sheet: Worksheet) -> Bool {
  (pond, sizes) = (sheet.puzzle.pond, sheet.puzzle.sizes)
  match self {
    // "I'd look again at Ada. You've ruled out the right size."
    :reopen(frog) => frog < sizes.size and not sheet.options()[frog].has(sizes[frog])

    // "Ada can't be 3", and the reason.
    :cross_out(step) => step.frog < sizes.size
      and step.size != sizes[step.frog]
      and sheet.options()[step.frog].has(step.size)
      and step.is_truthful(pond, sheet.puzzle.clues, sheet.options())

    // "The sizes are right. Ada needs stopping, and Bo could do it by going earlier."
    :draw(arrow) => has_right_sizes(sheet)
      and arrow.joins_two_of(sizes.size)
      and needs_stopping(sheet, arrow.to)
      and sizes[arrow.from] + sizes[arrow.to] == pond.shared_room(arrow.to, arrow.from)
      and arrow.is_obeyed(sheet.puzzle.order)

    // "The sizes are right. Try doing without your arrow from Ada to Bo."
    :erase(arrow) =>
      has_right_sizes(sheet) and sheet.arrows.has(arrow) and not arrow.is_obeyed(sheet.puzzle.order)

    // "The sizes and the line-up are both right."
    :ready => judge(sheet) == :solved
  }
}

pub spec fn has_right_sizes(sheet: Worksheet) -> Bool {
  every frog, size in sheet.puzzle.sizes { sheet.options()[frog] == [size] }
}

// At its right size, this frog touches no bank, rock or seat, and no frog that's ahead of it.
pub spec fn needs_stopping(sheet: Worksheet, frog: Size) -> Bool {
  (pond, sizes) = (sheet.puzzle.pond, sheet.puzzle.sizes)
  frog < sizes.size
    and sizes[frog] < pond.room(frog)
    and every ahead in sheet.order.frogs[..sheet.order.turn_of(frog)] {
      sizes[frog] + sizes[ahead] < pond.shared_room(frog, ahead)
    }
}

pub fn Hint.apply(self, edit sheet: Worksheet) {
  // "Clear it" drops the choice, and the crossings-out only if the right size is among them.
  claim if self is :reopen(frog) and @is_truthful(old sheet) {
    was_open = (old sheet).marks[frog].open
    sheet.marks[frog] == Marks {
      open: if was_open.has(sheet.puzzle.sizes[frog]) { was_open } else { sheet.choices(frog) },
    }
  }

  match self {
    :reopen(frog) => if sheet.marks[frog].open.has(sheet.puzzle.sizes[frog]) {
      sheet.clear(frog)
    } else {
      sheet.reopen(frog)
    }
    :cross_out(step) => sheet.toggle_open(step.frog, step.size)
    :draw(arrow) => sheet.draw_arrow(arrow)
    :erase(arrow) => sheet.erase_arrow(arrow)
    :ready => {}
  }
}
