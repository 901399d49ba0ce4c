// The routes of all the arrows on a pond, with each sighting's head kept clear of the others.
import ./arrow_route { Footprint, Route, detours_for, route_for }
import ./geometry { Disc }
import ./label_layout { Perch }
import ./layout { Drawing }
import ./rules/arrows { Arrow }

// The room to leave around a sighting's head.
const wanted_gap = 5.0

// The routes of the player's arrows, and then those of the sightings.
pub fn routes_for(perches: [Perch], arrows: [Arrow], sightings: [Arrow]) -> List<Route> {
  labels = perches.flat_map(perch => perch.labels)
  seen = spread_out(perches, labels, sightings)
  var drawn = List<Route>()
  for at, arrow in arrows {
    // One that's drawn against a sighting or an earlier arrow bows as that does, so that neither is
    // hidden beneath the other.
    opposite = Arrow { from: arrow.to, to: arrow.from }
    wanted = sightings.find(opposite).map(other => seen[other].bow)
      else arrows[..at].find(opposite).map(other => drawn[other].bow)
    drawn.push(route_for(perches[arrow.from], perches[arrow.to], labels, false, wanted: wanted))
  }

  drawn + seen
}

// One sighting's detour can make room for another's, so each gets a second turn.
fn spread_out(perches: [Perch], labels: [Disc<Drawing>], sightings: [Arrow]) -> List<Route> {
  ends = sightings.map(seen => (perches[seen.from], perches[seen.to]))
  var routes = ends.map(((from, to)) => route_for(from, to, labels, true))
  for _ in 0..2 {
    for at, (from, to) in ends {
      var others = List<Footprint>()
      for other, (start, end) in ends {
        if other != at {
          others.push(routes[other].footprint(start.center, end.center))
        }
      }

      routes[at] = roomiest(routes[at], from, to, labels, others)
    }
  }

  routes
}

// A route that has room is kept. Otherwise it's the first detour that has, or else the best of
// them.
fn roomiest(
  route: Route,
  from: Perch,
  to: Perch,
  labels: [Disc<Drawing>],
  others: [Footprint],
) -> Route {
  var best = route, best_gap = gap_around(route.footprint(from.center, to.center), others)
  if best_gap >= wanted_gap { return best }
  for detour in detours_for(from, to, labels) {
    gap = gap_around(detour.footprint(from.center, to.center), others)
    if gap > best_gap { (best, best_gap) = (detour, gap) }
  }

  best
}

// More room than is wanted is no better.
fn gap_around(footprint: Footprint, others: [Footprint]) -> F64 {
  var gap = wanted_gap
  for other in others { gap = min(gap, footprint.gap_to(other)) }
  gap
}
