// Arrows record who must have puffed before whom.
import json { Json }
import ./order { Order }

pub data Arrow { from: Size, to: Size }
pub Arrow is Json

pub fn Arrow.joins_two_of(self, frog_count: Size) -> Bool {
  @from != @to and @from < frog_count and @to < frog_count
}

pub fn Arrow.is_obeyed(self, order: Order) -> Bool { order.turn_of(@from) < order.turn_of(@to) }

// The arrows that are part of a circle.
pub fn circled(arrows: [Arrow]) -> List<Arrow> {
  // No circle is missed, however long it is.
  claim every trail: List<Arrow> {
    if is_trail(arrows, trail) and trail[trail.size - 1].to == trail[0].from {
      result.has(trail[0])
    }
  } by {
    trail_stays_within(arrows, trail, followers(arrows, trail[0].to), trail.size - 1)
  }

  // There's no false alarm about arrows that the frogs could obey.
  claim every order: Order {
    if obeys_all(order, arrows) { result.is_empty() }
  }

  arrows.filter(arrow => followers(arrows, arrow.to).has(arrow.from))
}

// This frog, and all those that arrows lead to from it.
fn followers(arrows: [Arrow], frog: Size) -> List<Size> {
  claim result.has(frog) and is_closed(arrows, result)
  claim are_never_earlier(arrows, result, frog)

  var found: List<Size> = [frog]
  loop {
    leaving = arrows.first_where(arrow => found.has(arrow.from) and not found.has(arrow.to))
      else return found
    found.push(leaving.to)
  }
}

// Holds each frog back until those with arrows to it have gone, and otherwise keeps the order.
// Arrows in a circle can't all be obeyed, so they're left out.
pub fn follow_arrows(order: Order, arrows: [Arrow]) -> Order {
  in_circles = circled(arrows)
  sound = arrows.filter(arrow => not in_circles.has(arrow))
  var gone = List<Size>(), waiting = copy order.frogs
  while not waiting.is_empty() {
    next = waiting.find_where(
      frog => not sound.any(arrow => arrow.to == frog and waiting.has(arrow.from))
    )
    gone.push(waiting.remove(next else panic("a circle was missed")))
  }

  Order.of(gone) else panic("a frog was lost")
}

// Each arrow of a trail starts where the one before it ended.
pub spec fn is_trail(arrows: [Arrow], trail: [Arrow]) -> Bool {
  trail.size > 0
    and (every arrow in trail { arrows.has(arrow) })
    and every at in 1..trail.size { trail[at - 1].to == trail[at].from }
}

pub spec fn obeys_all(order: Order, arrows: [Arrow]) -> Bool {
  every arrow in arrows { arrow.is_obeyed(order) }
}

spec fn is_closed(arrows: [Arrow], frogs: [Size]) -> Bool {
  every arrow in arrows {
    if frogs.has(arrow.from) { frogs.has(arrow.to) }
  }
}

spec fn are_never_earlier(arrows: [Arrow], frogs: [Size], first: Size) -> Bool {
  every order: Order {
    if obeys_all(order, arrows) {
      every frog in frogs { order.turn_of(first) <= order.turn_of(frog) }
    }
  }
}

proof fn trail_stays_within(arrows: [Arrow], trail: [Arrow], frogs: [Size], at: Int) {
  require is_trail(arrows, trail) and is_closed(arrows, frogs) and frogs.has(trail[0].to)
  require 0 <= at < trail.size
  claim frogs.has(trail[at].to)

  if at > 0 { trail_stays_within(arrows, trail, frogs, at - 1) }
}
