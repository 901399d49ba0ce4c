// A pond with clues that are known to have just one solution.
import ./arrows { Arrow, obeys_all }
import ./clues { Clues }
import ./deduction { Answer, Skill, deduce, is_possible }
import ./order { Order }
import ./pond { Pond }
import ./puffing { puff }
import ./square { FrogSize }

pub type Puzzle {
  pub readonly pond: Pond,
  pub readonly clues: Clues,
  pub readonly sizes: List<FrogSize>,
  // One of the orders that produce those sizes and obey the sightings. There are usually many.
  pub readonly order: Order,
}
  // There's a solution.
  claim fits_the_clues(@pond, @clues, @order) and puff(@pond, @order) == @sizes
  // No order that obeys the sightings leads to other sizes that meet the clues.
  claim every order: Order {
    if fits_the_clues(@pond, @clues, order) { puff(@pond, order) == @sizes }
  }
  claim are_listed(@clues.sightings, @pond.frog_count())

// The order obeys every sighting, and produces sizes that meet the givens and totals.
pub spec fn fits_the_clues(pond: Pond, clues: Clues, order: Order) -> Bool {
  order.frogs.size == pond.frog_count()
    and obeys_all(order, clues.sightings)
    and clues.describe(pond, puff(pond, order))
}

// Each sighting is of two frogs, and they're sorted by the earlier frog and then by the later.
fn are_listed(sightings: [Arrow], frog_count: Size) -> Bool {
  sightings.all(sighting => sighting.joins_two_of(frog_count)) and sightings == sightings.sorted()
}

// Returns none unless deduction leads to a solution.
pub fn Puzzle.of(pond: Pond, clues: Clues) -> Puzzle? {
  claim if result is some(puzzle) { puzzle.pond == pond and puzzle.clues == clues }

  if not are_listed(clues.sightings, pond.frog_count()) { return none }
  options = deduce(pond, clues, Skill.all)
  if options.any(left => left.size != 1) { return none }
  sizes = options.map(left => left[0])
  order = try order_for(pond, clues, sizes)

  // Whatever another order leads to is a possible answer, and deduction has left only one of those.
  prove every other: Order {
    if fits_the_clues(pond, clues, other) { puff(pond, other) == sizes }
  } by {
    prove is_possible(pond, clues, Answer { sizes: puff(pond, other), order: other })
  }

  Puzzle { pond, clues, sizes, order }
}

// Whether a player may mark the frog with this size: it has the room, and no clue gives another.
pub spec fn Puzzle.offers(self, frog: Size, size: FrogSize) -> Bool {
  @pond.has_room(frog, size)
    and every given in @clues.givens { given.frog != frog or given.size == size }
}

fn order_for(pond: Pond, clues: Clues, sizes: [FrogSize]) -> Order? {
  require sizes.size == pond.frog_count()
  claim if result is some(order) {
    fits_the_clues(pond, clues, order) and puff(pond, order) == sizes
  }

  order = try propose_order(pond, clues.sightings, sizes)
  if order.frogs.size != sizes.size or puff(pond, order) != sizes { return none }
  if not clues.sightings.all(sighting => sighting.is_obeyed(order)) { return none }
  if clues.are_met(pond, sizes) { order } else { none }
}

// Lets each frog go as soon as there's something to stop it at its size, and those that were seen
// to go before it have gone.
fn propose_order(pond: Pond, sightings: [Arrow], sizes: [FrogSize]) -> Order? {
  var gone = List<Size>(), waiting = pond.frogs()
  while not waiting.is_empty() {
    next = try waiting.find_where(frog => {
      is_stopped = sizes[frog] == pond.room(frog)
        or gone.any(other => sizes[frog] + sizes[other] == pond.shared_room(frog, other))
      is_stopped and sightings.all(sighting => sighting.to != frog or gone.has(sighting.from))
    })

    gone.push(waiting.remove(next))
  }

  Order.of(gone)
}
