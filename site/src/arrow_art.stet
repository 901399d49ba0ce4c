// The arrows that are drawn over the pond.
import ./arrow_route { Disc, Perch, degrees_toward, route_for }
import ./game { Standing }
import ./hand
import ./layout { Point }

pub view Arrows(perches: [Perch]) {
  labels = perches.flat_map(perch => perch.labels)

  <g class="arrows" aria-hidden="true">
    for arrow in game.sheet.arrows_and_sightings() key (arrow.from, arrow.to) {
      <ArrowArt
        from={perches[arrow.from]}
        to={perches[arrow.to].center}
        standing={game.standing_of(arrow)}
        labels={labels}
        is_sighting={game.sheet.sightings().has(arrow)}
      />
    }
    if hand.selected is some(frog) and hand.arrow_tip is some(tip) {
      <ArrowArt from={perches[frog]} to={tip} standing={:ignored} labels={[]}/>
    }
  </g>
}

// It's drawn along the x axis and then turned. A sighting's eye is turned back, so that it's level.
view ArrowArt(
  from: Perch,
  to: Point,
  standing: Standing,
  labels: [Disc],
  is_sighting: Bool = false,
) {
  route = route_for(from, to, labels, is_sighting)
  heading = degrees_toward(from.center, to)
  shaft = "M{pair(route.tail)}Q{pair(route.control)} {pair(route.behind_tip(6.0))}"

  <g
    class="arrow"
    class.sighting={is_sighting}
    data-standing={standing.name}
    transform={placed(from.center, heading)}
  >
    <path class="casing" d={shaft}/>
    <path
      class="head"
      d="M0 0L-13 -7L-10 0L-13 7Z"
      transform={placed(route.tip, degrees_toward(route.control, route.tip))}
    />
    <path class="shaft" d={shaft}/>
    if route.eye is some(eye) {
      <g class="eye" transform={placed(eye, -heading)}>
        <path d="M-11 0Q0 -13 11 0Q0 13 -11 0Z"/>
        <circle r="3.6"/>
      </g>
    }
  </g>
}

fn pair(point: Point) -> Text { "{point.x.to_fixed(0)} {point.y.to_fixed(0)}" }

fn placed(point: Point, degrees: F64) -> Text {
  "translate({pair(point)}) rotate({degrees.to_fixed(0)})"
}
