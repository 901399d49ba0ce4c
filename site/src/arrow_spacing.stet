// The routes of all the arrows on a pond, with each sighting's head kept clear of the others.
import ./arrow_curve { Route, mark_radius }
import ./arrow_route { detours_for, route_for }
import ./geometry { Disc }
import ./label_layout { Perch }
import ./layout { Drawing }
import ./rules/arrows { Arrow }

// The room to leave around a sighting's head.
const wanted_gap = 5.0

// Half the width of the casing in arrow_art.css.
const shaft_radius = 3.0

pub data RoutedArrow { arrow: Arrow, route: Route }

// The sightings come last, so that they're drawn over the player's arrows.
pub fn route_all(perches: [Perch], arrows: [Arrow], sightings: [Arrow]) -> List<RoutedArrow> {
  labels = perches.flat_map(perch => perch.labels)
  seen = spread_out(perches, labels, sightings)
  var drawn = List<RoutedArrow>()
  for arrow in arrows {
    // One that's drawn against a sighting or an earlier arrow bows as that does, so that neither is
    // hidden beneath the other.
    wanted = (opposite_of(arrow, seen) else opposite_of(arrow, drawn))?.bow
    route = route_for(perches[arrow.from], perches[arrow.to], labels, :arrow, wanted: wanted)
    drawn.push(RoutedArrow { arrow, route })
  }

  drawn + seen
}

fn opposite_of(arrow: Arrow, others: [RoutedArrow]) -> Route? {
  others.first_where(other => other.arrow == Arrow { from: arrow.to, to: arrow.from })?.route
}

// One sighting's detour can make room for another's, so each gets a second turn.
fn spread_out(perches: [Perch], labels: [Disc<Drawing>], sightings: [Arrow]) -> List<RoutedArrow> {
  var seen = sightings.map(arrow => RoutedArrow {
    arrow,
    route: route_for(perches[arrow.from], perches[arrow.to], labels, :sighting),
  })

  for _ in 0..2 {
    for at, sighting in sightings {
      others = seen.filter(other => other.arrow != sighting).map(other => Footprint(other.route))
      (from, to) = (perches[sighting.from], perches[sighting.to])
      seen[at].route = roomiest(seen[at].route, from, to, labels, others)
    }
  }

  seen
}

// A route that has room is kept. Otherwise it's the first detour that has, or else the best of
// them.
fn roomiest(
  route: Route,
  from: Perch,
  to: Perch,
  labels: [Disc<Drawing>],
  others: [Footprint],
) -> Route {
  var best = route, best_gap = gap_around(Footprint(route), others)
  if best_gap >= wanted_gap { return best }
  for detour in detours_for(from, to, labels) {
    gap = gap_around(Footprint(detour), others)
    if gap > best_gap { (best, best_gap) = (detour, gap) }
  }

  best
}

// More room than is wanted is no better.
fn gap_around(footprint: Footprint, others: [Footprint]) -> F64 {
  var gap = wanted_gap
  for other in others { gap = min(gap, footprint.gap_to(other)) }
  gap
}

// What an arrow covers.
type Footprint { head: Disc<Drawing>, rest: List<Disc<Drawing>> }

fn Footprint.new(route: Route) -> Footprint {
  axis = route.axis
  head = Disc { center: axis.in_drawing(route.middle_of_head()), radius: mark_radius }
  var rest = route.shares()
    .map(share => Disc { center: axis.in_drawing(route.point_at(share)), radius: shaft_radius })
  if route.eye is some(eye) {
    rest.push(Disc { center: axis.in_drawing(eye), radius: mark_radius })
  }

  Footprint { head, rest }
}

// The least room between either arrow's head and any part of the other.
fn Footprint.gap_to(self, other: Footprint) -> F64 {
  var gap = @head.gap_to(other.head)
  for disc in other.rest { gap = min(gap, @head.gap_to(disc)) }
  for disc in @rest { gap = min(gap, other.head.gap_to(disc)) }
  gap
}
