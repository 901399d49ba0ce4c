// A player's work on one puzzle: the marks on each frog, the arrows and the line-up.
//
// There are three lists of a frog's sizes, each within the one before:
// - Its choices are all the sizes that a player may give it.
// - Its open sizes are the choices that aren't crossed out.
// - Its options are its chosen size alone, or all its open sizes if none is chosen.
import ./arrows { Arrow, circled, follow_arrows, obeys_all }
import ./clues { Given }
import ./deduction { first_options, is_ascending }
import ./order { Order }
import ./puzzle { Puzzle }
import ./reasons { Options }
import ./saved_formats { SavedMarks, SavedWork }
import ./square { FrogSize }

part worksheet_saving

// What the player has noted on one frog: the sizes that aren't crossed out, and any that's chosen.
pub data Marks { open: List<FrogSize>, chosen: FrogSize? = none }

// The sizes that hints, totals and the verdict go by. A frog is sized once it has just one.
pub fn Marks.options(self) -> List<FrogSize> {
  if @chosen is some(size) { [size] } else { @open }
}

pub type Worksheet {
  pub readonly puzzle: Puzzle,
  pub readonly marks: List<Marks>,
  // The player's own. Sightings belong to the puzzle, so no move can erase one.
  pub readonly arrows: List<Arrow>,
  pub readonly order: Order,
}
  claim @marks.size == @order.frogs.size == @puzzle.pond.frog_count()
  // Every frog keeps at least one size, and only those among its own choices.
  claim every frog, marks in @marks {
    not marks.open.is_empty()
      and is_ascending(marks.open)
      and every size in marks.open { @puzzle.offers(frog, size) }
  }
  // A chosen size is never crossed out, and its frog has others to choose from.
  claim every frog, marks in @marks {
    if marks.chosen is some(size) {
      marks.open.has(size) and first_options(@puzzle.pond, @puzzle.clues, frog).size > 1
    }
  }
  claim every arrow in @arrows {
    arrow.joins_two_of(@marks.size) and not @puzzle.clues.sightings.has(arrow)
  }

pub proof fn a_given_size_never_changes(sheet: Worksheet, given: Given) {
  require sheet.puzzle.clues.givens.has(given)
  claim sheet.marks[given.frog] == Marks { open: [given.size] }

  open = sheet.marks[given.frog].open
  choices = sheet.choices(given.frog)
  prove open.size == 1 or open[0] != open[1]
  prove choices.size == 1 or choices[0] != choices[1]
}

pub fn Worksheet.new(puzzle: Puzzle) -> Worksheet {
  claim result.puzzle == puzzle and result.arrows.is_empty()
  claim every frog, marks in result.marks { marks == Marks { open: result.choices(frog) } }
  claim obeys_all(result.order, puzzle.clues.sightings)

  count = puzzle.pond.frog_count()
  marks =
    List.filled_by(count, frog => Marks { open: first_options(puzzle.pond, puzzle.clues, frog) })
  by_name = Order.of(puzzle.pond.frogs()) else panic("the frogs aren't numbered from 0")
  order = follow_arrows(by_name, puzzle.clues.sightings, fixed: puzzle.clues.sightings)
  Worksheet { puzzle, marks, arrows: [], order }
}

// The sizes that a player may give this frog.
pub fn Worksheet.choices(self, frog: Size) -> List<FrogSize> {
  claim every size: FrogSize { result.has(size) == @puzzle.offers(frog, size) }
  claim result.has(@puzzle.sizes[frog]) and is_ascending(result)

  first_options(@puzzle.pond, @puzzle.clues, frog)
}

pub fn Worksheet.is_given(self, frog: Size) -> Bool { @puzzle.clues.given_size(frog) is not none }

pub fn Worksheet.options(self) -> Options { @marks.map(marks => marks.options()) }

// The claims on hints and the verdict all rest on this.
pub proof fn a_chosen_size_is_the_only_option(sheet: Worksheet, size: FrogSize) {
  claim every frog, marks in sheet.marks {
    sheet.options()[frog].has(size)
      == (marks.chosen == size or (marks.chosen is none and marks.open.has(size)))
  }
}

pub fn Worksheet.size_of(self, frog: Size) -> FrogSize? {
  claim every size: FrogSize { (result == size) == (@marks[frog].options() == [size]) }

  if @marks[frog].options() is [size] { size } else { none }
}

// The sizes as they're drawn, where a frog that has none yet fills its own cell.
pub fn Worksheet.sizes(self) -> List<FrogSize> {
  claim result.size == @marks.size
  claim every frog, size in result {
    if @options()[frog].size == 1 { @options()[frog] == [size] } else { size == 1 }
  }

  List.filled_by(@marks.size, frog => @size_of(frog) else 1)
}

pub fn Worksheet.is_complete(self) -> Bool {
  claim result != any sizes in @options() { sizes.size > 1 }

  @options().all(sizes => sizes.size == 1)
}

// If this size was crossed out, it alone comes back.
pub fn Worksheet.choose(edit self, frog: Size, size: FrogSize) {
  spec was = old @marks[frog]
  claim @differs_only_at(frog, old self)
  claim if @puzzle.offers(frog, size) and @choices(frog).size > 1 {
    @marks[frog].chosen == size and every other: FrogSize {
      @marks[frog].open.has(other) == (was.open.has(other) or other == size)
    }
  } else {
    @marks[frog] == was
  }

  choices = @choices(frog)
  if choices.size == 1 or not choices.has(size) { return }
  if not @marks[frog].open.has(size) { @toggle_open(frog, size) }
  @marks[frog].chosen = size
}

// Drops the choice. A frog with one size open would still have that size, so it gets them all back.
pub fn Worksheet.clear(edit self, frog: Size) {
  spec was = old @marks[frog]
  claim @differs_only_at(frog, old self)
  claim @marks[frog] == Marks { open: if was.open.size > 1 { was.open } else { @choices(frog) } }

  if @marks[frog].open.size == 1 { @reopen(frog) } else { @marks[frog].chosen = none }
}

// Drops both the choice and the crossings-out.
pub fn Worksheet.reopen(edit self, frog: Size) {
  claim @differs_only_at(frog, old self) and @marks[frog] == Marks { open: @choices(frog) }

  @marks[frog] = Marks { open: @choices(frog) }
}

// Goes up through the sizes that aren't crossed out, and then back to having no choice.
pub fn Worksheet.choose_next(edit self, frog: Size) {
  spec was = old @marks[frog]
  spec tried = if was.chosen is some(size) { Int(size) } else { 0 }
  claim @differs_only_at(frog, old self) and @marks[frog].open == was.open
  claim if was.open.size == 1 {
    @marks[frog] == was
  } else if @marks[frog].chosen is some(next) {
    next > tried and every size in was.open { size <= tried or size >= next }
  } else {
    every size in was.open { size <= tried }
  }

  Marks { open, chosen } = @marks[frog]
  if open.size == 1 { return }
  prove open[0] != open[1] and @choices(frog).has(open[0]) and @choices(frog).has(open[1])
  prove @choices(frog).size > 1  // Only a frog with sizes to choose between may have one chosen.
  @marks[frog].chosen = if chosen is some(size) {
    open.first_where(other => other > size)
  } else {
    open[0]
  }
}

// Crosses a size out, or brings it back. The size that a frog has can't be crossed out, whether it
// was chosen or is the last one.
pub fn Worksheet.toggle_open(edit self, frog: Size, size: FrogSize) {
  spec was = old @marks[frog]
  spec is_allowed = (old @puzzle).offers(frog, size) and was.open != [size] and was.chosen != size
  claim @differs_only_at(frog, old self) and @marks[frog].chosen == was.chosen
  claim every other: FrogSize {
    @marks[frog].open.has(other) == (was.open.has(other) != (is_allowed and other == size))
  }

  if @marks[frog].chosen == size { return }
  open = @choices(frog).filter(choice => @marks[frog].open.has(choice) != (choice == size))
  prove every other in was.open { other == size or open.has(other) }
  prove was.open.size == 1 or was.open[0] != was.open[1]
  prove open.is_empty() == (was.open == [size])
  if not open.is_empty() { @marks[frog].open = open }
}

// Trying an open size and clearing it again never changes what was crossed out, on any frog.
pub proof fn trying_a_size_loses_nothing(sheet: Worksheet, frog: Size, size: FrogSize) {
  require frog < sheet.marks.size
  require sheet.marks[frog].open.has(size) and sheet.marks[frog].open.size > 1
  claim every other, marks in sheet.marks {
    tried_and_cleared(sheet, frog, size).marks[other].open == marks.open
  }
}

fn tried_and_cleared(take sheet: Worksheet, frog: Size, size: FrogSize) -> Worksheet {
  sheet.choose(frog, size)
  sheet.clear(frog)
  sheet
}

// Nothing has changed but this frog's marks.
pub spec fn Worksheet.differs_only_at(self, frog: Size, earlier: Worksheet) -> Bool {
  @puzzle == earlier.puzzle
    and @arrows == earlier.arrows
    and @order == earlier.order
    and every other, marks in @marks { other == frog or marks == earlier.marks[other] }
}

pub fn Worksheet.sightings(self) -> [Arrow] { @puzzle.clues.sightings }

pub fn Worksheet.arrows_and_sightings(self) -> List<Arrow> {
  claim every arrow: Arrow {
    result.has(arrow) == (@arrows.has(arrow) or @sightings().has(arrow))
  }

  @arrows + @sightings()
}

// The player's own arrows that are in a circle. `circled` has the circle's sightings too.
pub fn Worksheet.red_arrows(self) -> List<Arrow> {
  claim every arrow: Arrow {
    result.has(arrow)
      == (circled(@arrows_and_sightings()).has(arrow) and not @sightings().has(arrow))
  }

  circled(@arrows_and_sightings()).filter(arrow => @arrows.has(arrow))
}

// One that's already a sighting isn't added, but the line-up still follows.
pub fn Worksheet.draw_arrow(edit self, arrow: Arrow) {
  claim @puzzle == old @puzzle and @marks == old @marks
  claim if arrow.joins_two_of(@marks.size) {
    @has_followed_its_arrows(old @order) and every other: Arrow {
      @arrows.has(other)
        == ((other == arrow and not @sightings().has(arrow)) or (old @arrows).has(other))
    }
  } else {
    self == old self
  }

  if not arrow.joins_two_of(@marks.size) { return }
  if not @arrows_and_sightings().has(arrow) { @arrows.push(arrow) }
  @follow_its_arrows()
}

pub fn Worksheet.erase_arrow(edit self, arrow: Arrow) {
  claim @puzzle == old @puzzle and @marks == old @marks
  claim @arrows == (old @arrows).filter(other => other != arrow)
  claim if (old self).red_arrows().has(arrow) {
    @has_followed_its_arrows(old @order)
  } else {
    @order == old @order
  }

  was_red = @red_arrows().has(arrow)
  @arrows.retain(other => other != arrow)

  // The rest of its circle may be possible to follow now.
  if was_red { @follow_its_arrows() }
}

fn Worksheet.follow_its_arrows(edit self) {
  claim identical(self, Worksheet { ..old self, order: @order })
  claim @has_followed_its_arrows(old @order)

  @order = follow_arrows(@order, @arrows_and_sightings(), fixed: @sightings())
}

pub spec fn Worksheet.has_followed_its_arrows(self, earlier: Order) -> Bool {
  @order == follow_arrows(earlier, @arrows_and_sightings(), fixed: @sightings())
    and obeys_all(@order, @sightings())
    and every arrow in @arrows { arrow.is_obeyed(@order) or @red_arrows().has(arrow) }
}

// Does nothing unless each frog is there once.
pub fn Worksheet.line_up(edit self, frogs: [Size]) {
  claim identical(self, Worksheet { ..old self, order: @order })
  claim every order: Order {
    if order.frogs == frogs and frogs.size == @marks.size { @order == order }
  }

  if frogs.size == @marks.size and Order.of(frogs) is some(order) { @order = order }
}
