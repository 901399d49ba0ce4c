// Arrows record who must have puffed before whom.
import json { Json }
import ./order { Order }

part arrows_proofs

pub data Arrow { from: Size, to: Size }
pub Arrow is Json
pub Arrow is Ordered

pub fn Arrow.joins_two_of(self, frog_count: Size) -> Bool {
  @from != @to and @from < frog_count and @to < frog_count
}

pub fn Arrow.is_obeyed(self, order: Order) -> Bool { order.turn_of(@from) < order.turn_of(@to) }

// The arrows that are part of a circle.
pub fn circled(arrows: [Arrow]) -> List<Arrow> {
  // No circle is missed, however long it is.
  claim every trail: List<Arrow> {
    if is_trail(arrows, trail) and trail[trail.size - 1].to == trail[0].from {
      result.has(trail[0])
    }
  } by {
    trail_stays_within(arrows, trail, followers(arrows, trail[0].to), trail.size - 1)
  }

  // No other arrow is flagged, even one that's next to a circle.
  claim every arrow in result { is_in_circle(arrows, arrow) }

  // There's no false alarm about arrows that the frogs could obey.
  claim every order: Order {
    if obeys_all(order, arrows) { result.is_empty() }
  }

  arrows.filter(arrow => followers(arrows, arrow.to).has(arrow.from))
}

// This frog, and all those that arrows lead to from it.
pub fn followers(arrows: [Arrow], frog: Size) -> List<Size> {
  claim result.has(frog) and is_closed(arrows, result)
  claim are_never_earlier(arrows, result, frog)
  claim are_led_to(arrows, result, frog)

  prove every first in arrows { leads_to(arrows, first, first.to) } by {
    trail_leads_to_its_end(arrows, Trail { arrows: [first] })
  }

  var found: List<Size> = [frog]
  loop {
    invariant are_led_to(arrows, found, frog)

    leaving = arrows.first_where(arrow => found.has(arrow.from) and not found.has(arrow.to))
      else return found
    prove every first in arrows {
      if first.to == frog { leads_to(arrows, first, leaving.to) }
    } by {
      trail_goes_on(arrows, first, leaving)
    }

    found.push(leaving.to)
  }
}

// Holds each frog back until those with arrows to it have gone, and otherwise keeps the order.
// Arrows in a circle can't all be obeyed, so they're left out, apart from any that are `fixed`.
// Those mustn't make a circle by themselves.
pub fn follow_arrows(order: Order, arrows: [Arrow], fixed: [Arrow] = []) -> Order {
  claim result.frogs.size == order.frogs.size
  claim every arrow in arrows {
    if arrow.joins_two_of(order.frogs.size) {
      arrow.is_obeyed(result) or (circled(arrows).has(arrow) and not fixed.has(arrow))
    }
  }

  claim if obeys_all(order, arrows) { result == order }

  // A frog is overtaken only while it's waiting for one that has an arrow to it.
  claim every turn, frog in result.frogs {
    passes_only_the_held(order, arrows, result.frogs[..turn], frog)
  }

  in_circles = circled(arrows)
  sound = arrows.filter(arrow => fixed.has(arrow) or not in_circles.has(arrow))
  var gone = List<Size>(), waiting = copy order.frogs
  while not waiting.is_empty() {
    invariant gone.size + waiting.size == order.frogs.size
    invariant every arrow in sound {
      every turn, frog in gone {
        if frog == arrow.to and order.frogs.has(arrow.from) { gone[..turn].has(arrow.from) }
      }
    }

    invariant every frog in order.frogs { gone.has(frog) or waiting.has(frog) }
    invariant if obeys_all(order, arrows) { gone + waiting == order.frogs }
    invariant every at, frog in waiting {
      order.frogs.has(frog)
        and every earlier in 0..at { order.turn_of(waiting[earlier]) < order.turn_of(frog) }
    }

    invariant every frog in gone { order.frogs.has(frog) and not waiting.has(frog) }
    invariant every turn, frog in gone { passes_only_the_held(order, arrows, gone[..turn], frog) }

    next = waiting.find_where(
      frog => not sound.any(arrow => arrow.to == frog and waiting.has(arrow.from))
    )
    frog = waiting.remove(next else panic("a circle was missed"))
    prove passes_only_the_held(order, arrows, gone, frog)
    gone.push(frog)
  }

  Order.of(gone) else panic("a frog was lost")
}

// Each arrow of a trail starts where the one before it ended.
pub spec fn is_trail(arrows: [Arrow], trail: [Arrow]) -> Bool {
  trail.size > 0
    and (every arrow in trail { arrows.has(arrow) })
    and every at in 1..trail.size { trail[at - 1].to == trail[at].from }
}

pub spec data Trail { arrows: [Arrow] }

// Some trail starts with this arrow, and ends at this frog.
pub spec fn leads_to(arrows: [Arrow], first: Arrow, frog: Size) -> Bool {
  any trail: Trail {
    is_trail(arrows, trail.arrows)
      and trail.arrows[0] == first
      and trail.arrows[trail.arrows.size - 1].to == frog
  }
}

pub spec fn is_in_circle(arrows: [Arrow], arrow: Arrow) -> Bool {
  leads_to(arrows, arrow, arrow.from)
}

pub spec fn obeys_all(order: Order, arrows: [Arrow]) -> Bool {
  every arrow in arrows { arrow.is_obeyed(order) }
}

// Each frog that was ahead of this one has gone, or has an arrow to it from one that hasn't.
pub spec fn passes_only_the_held(order: Order, arrows: [Arrow], gone: [Size], frog: Size) -> Bool {
  every ahead in order.frogs[..order.turn_of(frog)] {
    gone.has(ahead) or any arrow in arrows {
      arrow.to == ahead and order.frogs.has(arrow.from) and not gone.has(arrow.from)
    }
  }
}

spec fn is_closed(arrows: [Arrow], frogs: [Size]) -> Bool {
  every arrow in arrows {
    if frogs.has(arrow.from) { frogs.has(arrow.to) }
  }
}

pub spec fn are_never_earlier(arrows: [Arrow], frogs: [Size], first: Size) -> Bool {
  every order: Order {
    if obeys_all(order, arrows) {
      every frog in frogs { order.turn_of(first) <= order.turn_of(frog) }
    }
  }
}

spec fn are_led_to(arrows: [Arrow], frogs: [Size], start: Size) -> Bool {
  every first in arrows {
    if first.to == start {
      every frog in frogs { leads_to(arrows, first, frog) }
    }
  }
}
