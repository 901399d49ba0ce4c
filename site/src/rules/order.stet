// An order in which the frogs puff.

// It gives every frog just one turn.
pub type Order { pub readonly frogs: List<Size> }
  claim every frog in @frogs { frog < @frogs.size }
  claim every frog in 0..@frogs.size { @frogs.has(frog) }
  claim every turn, frog in @frogs {
    every earlier in 0..turn { @frogs[earlier] != frog }
  }

pub fn Order.of(frogs: [Size]) -> Order? {
  claim if result is some(order) { order.frogs == frogs }

  for turn, frog in frogs {
    if frog >= frogs.size or frogs[..turn].has(frog) or not frogs.has(turn) { return none }
  }

  Order { frogs }
}

// Turns count from 0. A frog that isn't in this order comes after all that are.
pub fn Order.turn_of(self, frog: Size) -> Size { @frogs.find(frog) else @frogs.size }

pub proof fn turns_are_places_in_the_line_up(order: Order) {
  claim every turn, frog in order.frogs { order.turn_of(frog) == turn }
}
