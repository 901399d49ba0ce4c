part of arrows

proof fn trail_leads_to_its_end(arrows: [Arrow], trail: Trail) {
  require is_trail(arrows, trail.arrows)
  claim leads_to(arrows, trail.arrows[0], trail.arrows[trail.arrows.size - 1].to)
}

proof fn trail_goes_on(arrows: [Arrow], first: Arrow, next: Arrow) {
  require leads_to(arrows, first, next.from) and arrows.has(next)
  claim leads_to(arrows, first, next.to)

  prove every trail: Trail {
    if is_trail(arrows, trail.arrows)
        and trail.arrows[0] == first
        and trail.arrows[trail.arrows.size - 1].to == next.from {
      leads_to(arrows, first, next.to)
    }
  } by {
    trail_leads_to_its_end(arrows, Trail { arrows: trail.arrows + [next] })
  }
}

proof fn trail_stays_within(arrows: [Arrow], trail: [Arrow], frogs: [Size], at: Int) {
  require is_trail(arrows, trail) and is_closed(arrows, frogs) and frogs.has(trail[0].to)
  require 0 <= at < trail.size
  claim frogs.has(trail[at].to)

  if at > 0 { trail_stays_within(arrows, trail, frogs, at - 1) }
}
