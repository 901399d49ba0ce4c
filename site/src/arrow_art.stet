// The arrows that are drawn over the pond.
import ./arrow_curve { Route, head_length }
import ./arrow_route { route_for }
import ./arrow_spacing { route_all }
import ./game { Standing }
import ./geometry { Place, degrees_toward }
import ./hand
import ./label_layout { Perch }

// The shaft ends this far short of the tip, inside the head, so that it doesn't blunt the point.
const shaft_inset = 6.0

pub view Arrows(perches: [Perch]) {
  live routed = route_all(perches, game.sheet.arrows, game.sheet.sightings())

  <g class="arrows" aria-hidden="true">
    for one in @routed key (one.arrow.from, one.arrow.to) {
      <ArrowArt route={one.route} standing={game.standing_of(one.arrow)}/>
    }
    if hand.selected is some(frog) and hand.arrow_tip is some(tip) {
      route = route_for(perches[frog], Perch { center: tip }, [], :arrow)
      <ArrowArt route={route} standing={:ignored}/>
    }
  </g>
}

// It's drawn in its own frame and then turned. A sighting's eye is turned back, so that it's level.
view ArrowArt(route: Route, standing: Standing) {
  heading = route.axis.degrees
  shaft = "M{pair(route.tail)}Q{pair(route.control)} {pair(route.behind_tip(shaft_inset))}"

  <g
    class="arrow"
    class.sighting={route.eye is not none}
    data-standing={standing.name}
    transform={placed(route.axis.origin, heading)}
  >
    <path class="casing" d={shaft}/>
    <path
      class="head"
      d="M0 0L-{head_length} -7L-10 0L-{head_length} 7Z"
      transform={placed(route.tip, degrees_toward(route.control, route.tip).round())}
    />
    <path class="shaft" d={shaft}/>
    if route.eye is some(eye) {
      <g class="eye" transform={placed(eye, -heading)}>
        <path d="M-11 0Q0 -13 11 0Q0 13 -11 0Z"/>
        <circle r="3.6"/>
      </g>
    }
  </g>
}

fn pair<Frame>(point: Place<Frame>) -> Text { "{point.x.to_fixed(0)} {point.y.to_fixed(0)}" }

// Half a degree would move the tip of a long arrow by a sixth of a cell.
fn placed<Frame>(point: Place<Frame>, degrees: F64) -> Text {
  "translate({pair(point)}) rotate({(degrees * 100.0).round() / 100.0})"
}
