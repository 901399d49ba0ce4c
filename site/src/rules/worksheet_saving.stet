// Turns a worksheet into the saved work of saved_formats.stet, and back.
part of worksheet

pub fn Worksheet.saved(self) -> SavedWork {
  SavedWork {
    options: @options().map(sizes => sizes.map(size => Int(size))),
    marks: @marks.map(marks => marks.saved()),
    arrows: @arrows,
    order: @order.frogs,
  }
}

fn Marks.saved(self) -> SavedMarks {
  SavedMarks { open: @open.map(size => Int(size)), chosen: @chosen.map(size => Int(size)) }
}

// Leaves out whatever doesn't suit this puzzle, since saved text may have come from anywhere.
pub fn Worksheet.restore(puzzle: Puzzle, work: SavedWork) -> Worksheet {
  claim result.puzzle == puzzle

  // It leaves out nothing else, and adds nothing.
  claim every frog in 0..result.marks.size { result.has_marks(frog, work.marks_of(frog)) }
  claim every arrow: Arrow {
    result.arrows.has(arrow)
      == (work.arrows.has(arrow)
        and arrow.joins_two_of(result.marks.size)
        and not puzzle.clues.sightings.has(arrow))
  }

  claim every order: Order {
    if order.frogs == work.order and order.frogs.size == result.marks.size { result.order == order }
  }

  var sheet = Worksheet(puzzle)
  for frog in 0..sheet.marks.size { sheet.restore_marks(frog, work.marks_of(frog)) }
  for arrow in work.arrows { sheet.draw_arrow(arrow) }
  sheet.line_up(work.order)
  sheet
}

fn Worksheet.restore_marks(edit self, frog: Size, saved: SavedMarks) {
  claim @differs_only_at(frog, old self) and @has_marks(frog, saved)

  choices = @choices(frog)
  open = choices.filter(size => saved.open.has(size))
  @marks[frog] = Marks { open: if open.is_empty() { choices } else { open } }
  chosen = @marks[frog].open.first_where(size => saved.chosen == Int(size)) else return
  @choose(frog, chosen)
}

// Its open sizes are the saved ones that are among its choices, or all its choices if none is. It
// has the saved choice if that's open, and it has sizes to choose between.
spec fn Worksheet.has_marks(self, frog: Size, saved: SavedMarks) -> Bool {
  Marks { open, chosen } = @marks[frog]
  is_blank = every size in @choices(frog) { not saved.open.has(size) }
  every size: FrogSize {
    open.has(size) == (@puzzle.offers(frog, size) and (is_blank or saved.open.has(size)))
      and (chosen == size)
        == (saved.chosen == Int(size) and open.has(size) and @choices(frog).size > 1)
  }
}

// Every move is saved and then restored, so the page shows no more of it than this keeps.
pub proof fn saved_work_comes_back(sheet: Worksheet) {
  claim if Worksheet.restore(sheet.puzzle, sheet.saved()) returns restored {
    restored.order == sheet.order
      and (every arrow: Arrow { restored.arrows.has(arrow) == sheet.arrows.has(arrow) })
      and every frog, marks in sheet.marks {
        restored.marks[frog].chosen == marks.chosen
          and every size: FrogSize { restored.marks[frog].open.has(size) == marks.open.has(size) }
      }
  }

  prove every frog, marks in sheet.marks {
    every size: FrogSize {
      (sheet.saved().marks_of(frog).chosen == Int(size)) == (marks.chosen == size)
    }
  }

  // No frog is saved with nothing open.
  prove every frog, marks in sheet.marks {
    sheet.choices(frog).has(marks.open[0]) and sheet.saved().marks_of(frog).open.has(marks.open[0])
  }

  prove if Worksheet.restore(sheet.puzzle, sheet.saved()) returns restored {
    every frog, marks in sheet.marks {
      every size: FrogSize {
        (restored.marks[frog].chosen == size) == (marks.chosen == size)
      }
    }
  }
}
