// A pond with clues that are known to have just one solution.
import ./clues { Clues }
import ./deduction { Answer, Skill, deduce, is_possible }
import ./order { Order }
import ./pond { Pond }
import ./puffing { puff }
import ./square { FrogSize }

pub type Puzzle {
  pub readonly pond: Pond,
  pub readonly clues: Clues,
  pub readonly sizes: List<FrogSize>,
  // One of the orders that produce those sizes. There are usually many.
  pub readonly order: Order,
}
  // There's a solution.
  claim @order.frogs.size == @pond.frog_count()
  claim puff(@pond, @order) == @sizes and @clues.describe(@pond, @sizes)
  // No order leads to other sizes that meet the clues.
  claim every order: Order {
    if order.frogs.size == @pond.frog_count() and @clues.describe(@pond, puff(@pond, order)) {
      puff(@pond, order) == @sizes
    }
  }

// Returns none unless deduction leads to a solution.
pub fn Puzzle.of(pond: Pond, clues: Clues) -> Puzzle? {
  claim if result is some(puzzle) { puzzle.pond == pond and puzzle.clues == clues }

  options = deduce(pond, clues, Skill.all)
  if options.any(left => left.size != 1) { return none }
  sizes = options.map(left => left[0])
  order = try propose_order(pond, sizes)
  if order.frogs.size != sizes.size or puff(pond, order) != sizes { return none }
  if not clues.are_met(pond, sizes) { return none }

  // Whatever another order leads to is a possible answer, and deduction has left only one of those.
  prove every other: Order {
    if other.frogs.size == sizes.size and clues.describe(pond, puff(pond, other)) {
      puff(pond, other) == sizes
    }
  } by {
    prove is_possible(pond, clues, Answer { sizes: puff(pond, other), order: other })
  }

  Puzzle { pond, clues, sizes, order }
}

// Whether a player may mark the frog with this size: it has the room, and no clue gives another.
pub spec fn Puzzle.offers(self, frog: Size, size: FrogSize) -> Bool {
  @pond.has_room(frog, size)
    and every given in @clues.givens { given.frog != frog or given.size == size }
}

// Lets each frog go as soon as there's something to stop it at its size.
fn propose_order(pond: Pond, sizes: [FrogSize]) -> Order? {
  var gone = List<Size>(), waiting = pond.frogs()
  while not waiting.is_empty() {
    next = try waiting.find_where(frog => {
      sizes[frog] == pond.room(frog)
        or gone.any(other => sizes[frog] + sizes[other] == pond.shared_room(frog, other))
    })

    gone.push(waiting.remove(next))
  }

  Order.of(gone)
}
