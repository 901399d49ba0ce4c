// Crosses out the sizes that would overlap a frog that has one, going by the player's marks alone.
import ./reasons { allows }
import ./square { FrogSize }
import ./worksheet { Worksheet }

// Returns how many sizes it crossed out.
pub fn cross_out_overlaps(edit sheet: Worksheet) -> Int {
  claim has_lost_only_overlaps(sheet, old sheet) and has_no_overlaps_left(sheet)
  claim result
    == (old sheet).marks.sum(was => was.open.size) - sheet.marks.sum(marks => marks.open.size)

  // Right marks stay right. Nor does it rule out any other sizes that fit in the pond together.
  claim if allows((old sheet).options(), sheet.puzzle.sizes) {
    allows(sheet.options(), sheet.puzzle.sizes)
  }

  claim keeps_what_fits(sheet, old sheet)

  open_before = open_count(sheet)
  while next_overlap(sheet) is some((frog, size)) {
    invariant has_lost_only_overlaps(sheet, old sheet)
    invariant keeps_what_fits(sheet, old sheet)

    cross_out(edit sheet, frog, size)
  }

  open_before - open_count(sheet)
}

fn open_count(sheet: Worksheet) -> Int { sheet.marks.sum(marks => marks.open.size) }

// A frog's largest size goes first, so one whose sizes all overlap is left with its smallest.
fn next_overlap(sheet: Worksheet) -> (Size, FrogSize)? {
  claim if result is some((frog, size)) {
    may_cross_out(sheet, frog, size)
  } else {
    has_no_overlaps_left(sheet)
  }

  pond = sheet.puzzle.pond
  for frog, marks in sheet.marks {
    if sheet.size_of(frog) is not none { continue }
    largest = marks.open[marks.open.size - 1]
    for other in 0..sheet.marks.size {
      other_size = sheet.size_of(other) else continue
      if largest + other_size > pond.shared_room(frog, other) { return (frog, largest) }
    }
  }

  none
}

fn cross_out(edit sheet: Worksheet, frog: Size, size: FrogSize) {
  proved require may_cross_out(sheet, frog, size)
  claim has_lost_only_overlaps(sheet, old sheet)
  claim keeps_what_fits(sheet, old sheet)

  spec earlier = sheet
  sheet.toggle_open(frog, size)
  prove every sizes: List<FrogSize> {
    if earlier.puzzle.pond.holds(sizes) and allows(earlier.options(), sizes) { sizes[frog] != size }
  } by {
    prove earlier.puzzle.pond.fits(sizes, frog, sizes[frog])
  }
}

// At this size, the frog would share a cell with another that has a size.
spec fn would_overlap(sheet: Worksheet, frog: Size, size: FrogSize) -> Bool {
  pond = sheet.puzzle.pond
  any other in 0..sheet.marks.size {
    other != frog
      and sheet.size_of(other) is some(other_size)
      and pond.body(frog, size).overlaps(pond.body(other, other_size))
  }
}

spec fn may_cross_out(sheet: Worksheet, frog: Size, size: FrogSize) -> Bool {
  frog < sheet.marks.size
    and sheet.size_of(frog) is none
    and sheet.marks[frog].open.has(size)
    and size != sheet.marks[frog].open[0]
    and would_overlap(sheet, frog, size)
}

// Nothing has changed, except that frogs that had no size have lost sizes that would overlap. None
// has lost its smallest.
spec fn has_lost_only_overlaps(sheet: Worksheet, earlier: Worksheet) -> Bool {
  sheet.puzzle == earlier.puzzle
    and sheet.arrows == earlier.arrows
    and sheet.order == earlier.order
    and every frog, marks in sheet.marks {
      was = earlier.marks[frog]
      (earlier.size_of(frog) is none or marks == was)
        and marks.chosen == was.chosen
        and marks.open.has(was.open[0])
        and (every size in marks.open { was.open.has(size) })
        and every size in was.open { marks.open.has(size) or would_overlap(sheet, frog, size) }
    }
}

// No frog that's still without a size has one open that would overlap.
spec fn has_no_overlaps_left(sheet: Worksheet) -> Bool {
  every frog, marks in sheet.marks {
    every size in marks.open {
      sheet.size_of(frog) is not none or not would_overlap(sheet, frog, size)
    }
  }
}

// Any sizes that fit in the pond together, and that the earlier marks allowed, are still allowed.
spec fn keeps_what_fits(sheet: Worksheet, earlier: Worksheet) -> Bool {
  every sizes: List<FrogSize> {
    if sheet.puzzle.pond.holds(sizes) and allows(earlier.options(), sizes) {
      allows(sheet.options(), sizes)
    }
  }
}
