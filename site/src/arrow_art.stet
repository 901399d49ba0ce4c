// The arrows that are drawn over the pond.
import ./arrow_route { Route, route_for }
import ./arrow_spacing { routes_for }
import ./game { Standing }
import ./geometry { degrees_toward }
import ./hand
import ./label_layout { Perch }
import ./layout { Point }

pub view Arrows(perches: [Perch]) {
  live routes = routes_for(perches, game.sheet.arrows, game.sheet.sightings())

  <g class="arrows" aria-hidden="true">
    for at, arrow in game.sheet.arrows_and_sightings() key (arrow.from, arrow.to) {
      <ArrowArt
        from={perches[arrow.from].center}
        to={perches[arrow.to].center}
        route={@routes[at]}
        standing={game.standing_of(arrow)}
      />
    }
    if hand.selected is some(frog) and hand.arrow_tip is some(tip) {
      route = route_for(perches[frog], Perch { center: tip }, [], false)
      <ArrowArt from={perches[frog].center} to={tip} route={route} standing={:ignored}/>
    }
  </g>
}

// It's drawn along the x axis and then turned. A sighting's eye is turned back, so that it's level.
view ArrowArt(from: Point, to: Point, route: Route, standing: Standing) {
  heading = degrees_toward(from, to)
  shaft = "M{pair(route.tail)}Q{pair(route.control)} {pair(route.behind_tip(6.0))}"

  <g
    class="arrow"
    class.sighting={route.eye is not none}
    data-standing={standing.name}
    transform={placed(from, heading)}
  >
    <path class="casing" d={shaft}/>
    <path
      class="head"
      d="M0 0L-13 -7L-10 0L-13 7Z"
      transform={placed(route.tip, degrees_toward(route.control, route.tip).round())}
    />
    <path class="shaft" d={shaft}/>
    if route.eye is some(eye) {
      <g class="eye" transform={placed(eye, -heading)}>
        <path d="M-11 0Q0 -13 11 0Q0 13 -11 0Z"/>
        <circle r="3.6"/>
      </g>
    }
  </g>
}

fn pair(point: Point) -> Text { "{point.x.to_fixed(0)} {point.y.to_fixed(0)}" }

// Half a degree would move the tip of a long arrow by a sixth of a cell.
fn placed(point: Point, degrees: F64) -> Text {
  "translate({pair(point)}) rotate({(degrees * 100.0).round() / 100.0})"
}
