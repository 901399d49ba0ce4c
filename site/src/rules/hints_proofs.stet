part of hints

// The frogs before it came out right, so none of them can have been in its way. It must have grown
// too large, and so none of them touches it at its right size.
proof fn first_stray_was_not_stopped(sheet: Worksheet, frog: Size) {
  require judge(sheet) is :strayed(stray, _, _) and stray == frog and has_right_sizes(sheet)
  claim needs_stopping(sheet, frog)

  (pond, sizes) = (sheet.puzzle.pond, sheet.puzzle.sizes)
  outcome = puff(pond, sheet.order)
  turn = sheet.order.turn_of(frog)
  prove every earlier in 0..turn {
    outcome[sheet.order.frogs[earlier]] == sizes[sheet.order.frogs[earlier]]
  }

  prove was_stopped(pond, sheet.order, outcome, turn)
  prove pond.fits(sizes, frog, sizes[frog]) and pond.fits(outcome, frog, outcome[frog])
  prove outcome[frog] > sizes[frog]
}
