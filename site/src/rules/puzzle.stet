// A pond with clues that are known to have just one solution.
import ./arrows { Arrow, obeys_all }
import ./clues { Clues }
import ./deduction { Answer, Skill, deduce, is_possible, narrowed }
import ./order { Order }
import ./pond { Pond }
import ./puffing { puff }
import ./reasons { Options }
import ./square { FrogSize }

pub type Puzzle {
  pub readonly pond: Pond,
  pub readonly clues: Clues,
  pub readonly sizes: List<FrogSize>,
  // One of the orders that produce those sizes and obey the sightings. There are usually many.
  pub readonly order: Order,
}
  // There's a solution.
  claim fits_the_clues(@pond, @clues, @order) and puff(@pond, @order) == @sizes
  // No order that obeys the sightings leads to other sizes that meet the clues.
  claim every order: Order {
    if fits_the_clues(@pond, @clues, order) { puff(@pond, order) == @sizes }
  }
  // Without any one of the sightings, other sizes would fit too.
  claim every sighting in @clues.sightings {
    has_other_sizes(@pond, @clues.without(sighting), @sizes)
  }
  claim are_listed(@clues.sightings, @pond.frog_count())

// The order obeys every sighting, and produces sizes that meet the givens and totals.
pub spec fn fits_the_clues(pond: Pond, clues: Clues, order: Order) -> Bool {
  order.frogs.size == pond.frog_count()
    and obeys_all(order, clues.sightings)
    and clues.describe(pond, puff(pond, order))
}

spec fn has_other_sizes(pond: Pond, clues: Clues, sizes: [FrogSize]) -> Bool {
  any order: Order {
    fits_the_clues(pond, clues, order) and puff(pond, order) != sizes
  }
}

// Each sighting is of two frogs, and they're sorted by the earlier frog and then by the later.
fn are_listed(sightings: [Arrow], frog_count: Size) -> Bool {
  sightings.all(sighting => sighting.joins_two_of(frog_count)) and sightings == sightings.sorted()
}

// Returns none unless deduction leads to a solution, and that needs every sighting.
pub fn Puzzle.of(pond: Pond, clues: Clues) -> Puzzle? {
  claim if result is some(puzzle) { puzzle.pond == pond and puzzle.clues == clues }

  if not are_listed(clues.sightings, pond.frog_count()) { return none }
  options = deduce(pond, clues, Skill.all)
  if options.any(left => left.size != 1) { return none }
  sizes = options.map(left => left[0])
  order = try order_for(pond, clues, sizes)
  for sighting in clues.sightings {
    fewer = clues.without(sighting)
    if not finds_other_sizes(pond, fewer, deduce(pond, fewer, Skill.all), sizes) { return none }
  }

  // Whatever another order leads to is a possible answer, and deduction has left only one of those.
  prove every other: Order {
    if fits_the_clues(pond, clues, other) { puff(pond, other) == sizes }
  } by {
    prove is_possible(pond, clues, Answer { sizes: puff(pond, other), order: other })
  }

  Puzzle { pond, clues, sizes, order }
}

// Whether a player may mark the frog with this size: it has the room, and no clue gives another.
pub spec fn Puzzle.offers(self, frog: Size, size: FrogSize) -> Bool {
  @pond.has_room(frog, size)
    and every given in @clues.givens { given.frog != frog or given.size == size }
}

// Deduction can stall though only one set of sizes fits, so this tries each option that's left.
fn finds_other_sizes(pond: Pond, clues: Clues, options: Options, sizes: [FrogSize]) -> Bool {
  require options.size == pond.frog_count()
  claim if result { has_other_sizes(pond, clues, sizes) }

  frog = options.find_where(left => left.size != 1) else {
    others = options.map(left => left[0])
    return others != sizes and order_for(pond, clues, others) is not none
  }

  for size in options[frog] {
    var guess = copy options
    guess[frog] = [size]
    if finds_other_sizes(pond, clues, narrowed(pond, clues, guess, Skill.all), sizes) {
      return true
    }
  }

  false
}

fn order_for(pond: Pond, clues: Clues, sizes: [FrogSize]) -> Order? {
  require sizes.size == pond.frog_count()
  claim if result is some(order) {
    fits_the_clues(pond, clues, order) and puff(pond, order) == sizes
  }

  order = try propose_order(pond, clues.sightings, sizes)
  if order.frogs.size != sizes.size or puff(pond, order) != sizes { return none }
  if not clues.sightings.all(sighting => sighting.is_obeyed(order)) { return none }
  if clues.are_met(pond, sizes) { order } else { none }
}

// Lets each frog go as soon as there's something to stop it at its size, and those that were seen
// to go before it have gone.
fn propose_order(pond: Pond, sightings: [Arrow], sizes: [FrogSize]) -> Order? {
  var gone = List<Size>(), waiting = pond.frogs()
  while not waiting.is_empty() {
    next = try waiting.find_where(frog => {
      is_stopped = sizes[frog] == pond.room(frog)
        or gone.any(other => sizes[frog] + sizes[other] == pond.shared_room(frog, other))
      is_stopped and sightings.all(sighting => sighting.to != frog or gone.has(sighting.from))
    })

    gone.push(waiting.remove(next))
  }

  Order.of(gone)
}
