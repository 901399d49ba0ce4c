// A player's work on one puzzle: the sizes that are still open, the arrows and the line-up.
import json { Json }
import ./arrows { Arrow, circled, follow_arrows }
import ./deduction { first_options, is_ascending }
import ./order { Order }
import ./puzzle { Puzzle }
import ./reasons { Options }
import ./square { FrogSize }

// A frog is sized once it has just one option left.
pub type Worksheet {
  pub readonly puzzle: Puzzle,
  pub readonly options: Options,
  pub readonly arrows: List<Arrow>,
  pub readonly order: Order,
}
  claim @options.size == @order.frogs.size == @puzzle.pond.frog_count()
  // Every frog keeps at least one size, and only those among its own choices.
  claim every frog, sizes in @options {
    not sizes.is_empty()
      and is_ascending(sizes)
      and every size in sizes { @puzzle.offers(frog, size) }
  }
  // A given size never changes.
  claim every given in @puzzle.clues.givens { @options[given.frog] == [given.size] }
  claim every arrow in @arrows { arrow.joins_two_of(@options.size) }

pub fn Worksheet.new(puzzle: Puzzle) -> Worksheet {
  claim result.puzzle == puzzle and result.arrows.is_empty()
  claim every frog, sizes in result.options { sizes == result.choices(frog) }

  count = puzzle.pond.frog_count()
  options = List.filled_by(count, frog => first_options(puzzle.pond, puzzle.clues, frog))
  order = Order.of(puzzle.pond.frogs()) else panic("the frogs aren't numbered from 0")
  Worksheet { puzzle, options, arrows: [], order }
}

// The sizes that a player may give this frog.
pub fn Worksheet.choices(self, frog: Size) -> List<FrogSize> {
  claim every size: FrogSize { result.has(size) == @puzzle.offers(frog, size) }
  claim result.has(@puzzle.sizes[frog]) and is_ascending(result)

  first_options(@puzzle.pond, @puzzle.clues, frog)
}

pub fn Worksheet.is_given(self, frog: Size) -> Bool { @puzzle.clues.given_size(frog) is not none }

pub fn Worksheet.size_of(self, frog: Size) -> FrogSize? {
  claim every size: FrogSize { (result == size) == (@options[frog] == [size]) }

  if @options[frog] is [size] { size } else { none }
}

// The sizes as they're drawn, where a frog that has none yet fills its own cell.
pub fn Worksheet.sizes(self) -> List<FrogSize> {
  claim result.size == @options.size
  claim every frog, size in result {
    if @options[frog].size == 1 { @options[frog] == [size] } else { size == 1 }
  }

  List.filled_by(@options.size, frog => @size_of(frog) else 1)
}

pub fn Worksheet.is_complete(self) -> Bool {
  claim result != any sizes in @options { sizes.size > 1 }

  @options.all(sizes => sizes.size == 1)
}

pub fn Worksheet.choose(edit self, frog: Size, size: FrogSize) {
  claim @differs_only_at(frog, old self)
  claim @options[frog] == if @puzzle.offers(frog, size) { [size] } else { old @options[frog] }

  if @choices(frog).has(size) { @options[frog] = [size] }
}

pub fn Worksheet.reopen(edit self, frog: Size) {
  claim @differs_only_at(frog, old self) and @options[frog] == @choices(frog)

  @options[frog] = @choices(frog)
}

// Goes up through the frog's sizes, and then back to having none.
pub fn Worksheet.choose_next(edit self, frog: Size) {
  claim @differs_only_at(frog, old self)
  claim @options[frog] == match (old self).size_of(frog) {
    none => [old @options[frog][0]]
    some(size) if any larger in @choices(frog) { larger > size } => [size + 2]
    some(_) => @choices(frog)
  }

  match @size_of(frog) {
    none => @choose(frog, @options[frog][0])
    some(size) if @choices(frog).last() == size => @reopen(frog)
    some(size) => @choose(frog, size + 2)
  }
}

// Crosses a size out, or brings it back. A frog's last size can't be crossed out.
pub fn Worksheet.toggle_option(edit self, frog: Size, size: FrogSize) {
  spec was = old @options[frog]
  spec is_allowed = (old @puzzle).offers(frog, size) and was != [size]
  claim @differs_only_at(frog, old self)
  claim every other: FrogSize {
    @options[frog].has(other) == (was.has(other) != (is_allowed and other == size))
  }

  left = @choices(frog).filter(choice => @options[frog].has(choice) != (choice == size))
  prove every other in was { other == size or left.has(other) }
  prove was.size == 1 or was[0] != was[1]
  prove left.is_empty() == (was == [size])
  if not left.is_empty() { @options[frog] = left }
}

// Nothing has changed but this frog's options.
pub spec fn Worksheet.differs_only_at(self, frog: Size, earlier: Worksheet) -> Bool {
  @puzzle == earlier.puzzle
    and @arrows == earlier.arrows
    and @order == earlier.order
    and every other, sizes in @options { other == frog or sizes == earlier.options[other] }
}

pub fn Worksheet.draw_arrow(edit self, arrow: Arrow) {
  claim @puzzle == old @puzzle and @options == old @options
  claim if arrow.joins_two_of(@options.size) {
    @has_followed_its_arrows(old @order) and every other: Arrow {
      @arrows.has(other) == (other == arrow or (old @arrows).has(other))
    }
  } else {
    self == old self
  }

  if not arrow.joins_two_of(@options.size) { return }
  if not @arrows.has(arrow) { @arrows.push(arrow) }
  @line_up(follow_arrows(@order, @arrows).frogs)
}

pub fn Worksheet.erase_arrow(edit self, arrow: Arrow) {
  claim @puzzle == old @puzzle and @options == old @options
  claim @arrows == (old @arrows).filter(other => other != arrow)
  claim if circled(old @arrows).has(arrow) {
    @has_followed_its_arrows(old @order)
  } else {
    @order == old @order
  }

  was_in_circle = circled(@arrows).has(arrow)
  @arrows.retain(other => other != arrow)

  // The rest of its circle may be possible to follow now.
  if was_in_circle { @line_up(follow_arrows(@order, @arrows).frogs) }
}

pub spec fn Worksheet.has_followed_its_arrows(self, earlier: Order) -> Bool {
  @order == follow_arrows(earlier, @arrows)
    and every arrow in @arrows { arrow.is_obeyed(@order) or circled(@arrows).has(arrow) }
}

// Does nothing unless each frog is there once.
pub fn Worksheet.line_up(edit self, frogs: [Size]) {
  claim identical(self, Worksheet { ..old self, order: @order })
  claim every order: Order {
    if order.frogs == frogs and frogs.size == @options.size { @order == order }
  }

  if frogs.size == @options.size and Order.of(frogs) is some(order) { @order = order }
}

// What the browser keeps of a worksheet.
pub data SavedWork { options: List<List<Int>>, arrows: List<Arrow>, order: List<Size> }
pub SavedWork is Json

pub fn Worksheet.saved(self) -> SavedWork {
  SavedWork {
    options: @options.map(sizes => sizes.map(size => Int(size))),
    arrows: @arrows,
    order: @order.frogs,
  }
}

// Leaves out whatever doesn't suit this puzzle, since saved text may have come from anywhere.
pub fn Worksheet.restore(puzzle: Puzzle, work: SavedWork) -> Worksheet {
  claim result.puzzle == puzzle

  // It leaves out nothing else, and adds nothing.
  claim every frog in 0..min(work.options.size, result.options.size) {
    result.has_marks_of(work, frog)
  }

  claim every arrow: Arrow {
    result.arrows.has(arrow) == (work.arrows.has(arrow) and arrow.joins_two_of(result.options.size))
  }

  claim every order: Order {
    if order.frogs == work.order and order.frogs.size == result.options.size {
      result.order == order
    }
  }

  var sheet = Worksheet(puzzle)
  for frog in 0..min(work.options.size, sheet.options.size) {
    left = sheet.choices(frog).filter(size => work.options[frog].has(size))
    if not left.is_empty() { sheet.options[frog] = left }
  }

  for arrow in work.arrows { sheet.draw_arrow(arrow) }
  sheet.line_up(work.order)
  sheet
}

// If any saved size is among the frog's choices, it has just those that are.
spec fn Worksheet.has_marks_of(self, work: SavedWork, frog: Size) -> Bool {
  (every size: FrogSize {
    not (work.options[frog].has(size) and @puzzle.offers(frog, size))
  })
    or every size: FrogSize {
      @options[frog].has(size) == (work.options[frog].has(size) and @puzzle.offers(frog, size))
    }
}

// Every move is saved and then restored, so the page shows no more of it than this keeps.
pub proof fn saved_work_comes_back(sheet: Worksheet) {
  claim if Worksheet.restore(sheet.puzzle, sheet.saved()) returns restored {
    restored.order == sheet.order
      and (every arrow: Arrow { restored.arrows.has(arrow) == sheet.arrows.has(arrow) })
      and every frog, sizes in sheet.options {
        every size: FrogSize { restored.options[frog].has(size) == sizes.has(size) }
      }
  }
}
