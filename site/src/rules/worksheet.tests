import ./level { Level }

// Frogs 0 and 2 have room to be 5, and frogs 1 and 3 are given as 3.
fn first_pond() -> Worksheet { Worksheet(Level.lesson(1).puzzle()) }

test "choosing the next size goes round" {
  var sheet = first_pond(), seen = List<FrogSize?>()
  for _ in 0..4 {
    sheet.choose_next(0)
    seen.push(sheet.size_of(0))
  }

  expect seen == [1, 3, 5, none] and sheet == first_pond()
}

test "crossing out all but one size chooses it, and that one can't be crossed out" {
  var sheet = first_pond()
  sheet.toggle_option(0, 1)
  expect sheet.options[0] == [3, 5] and sheet.size_of(0) is none
  sheet.toggle_option(0, 5)
  sheet.toggle_option(0, 3)
  expect sheet.size_of(0) == 3
  sheet.toggle_option(0, 1)
  expect sheet.options[0] == [1, 3]
}

type Frog = Int where 0 <= it < 4

type Change =
  | choose(Frog, FrogSize)
  | toggle(Frog, FrogSize)
  | next(Frog)
  | reopen(Frog)
  | draw(Frog, Frog)
  | reverse

test "no change alters a given size, and all of them are saved" (changes: List<Change>) {
  var sheet = first_pond()
  for change in changes {
    match change {
      :choose(frog, size) => sheet.choose(frog, size)
      :toggle(frog, size) => sheet.toggle_option(frog, size)
      :next(frog) => sheet.choose_next(frog)
      :reopen(frog) => sheet.reopen(frog)
      :draw(from, to) => sheet.draw_arrow(Arrow { from, to })
      :reverse => sheet.line_up(sheet.order.frogs.reversed())
    }
  }

  expect sheet.options[1] == [3] and sheet.options[3] == [3]
  expect Worksheet.restore(sheet.puzzle, sheet.saved()) == sheet
}

test "any saved work gives a worksheet that can be played" (work: SavedWork) {
  sheet = Worksheet.restore(first_pond().puzzle, work)
  for frog, sizes in sheet.options {
    expect not sizes.is_empty() and sizes.all(size => sheet.choices(frog).has(size))
  }
}
