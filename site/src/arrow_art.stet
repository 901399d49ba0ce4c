// The arrows that are drawn over the pond.
import ./game { Standing }
import ./hand
import ./layout { Point, center_of }

// How far an arrow stops short of the center of a frog.
const clearance = 16.0

pub view Arrows() {
  seats = game.puzzle.pond.seats

  <g class="arrows" aria-hidden="true">
    for arrow in game.sheet.arrows_and_sightings() key (arrow.from, arrow.to) {
      <ArrowArt
        from={center_of(seats[arrow.from])}
        to={center_of(seats[arrow.to])}
        standing={game.standing_of(arrow)}
        is_sighting={game.sheet.sightings().has(arrow)}
      />
    }
    if hand.selected is some(frog) and hand.arrow_tip is some(tip) {
      <ArrowArt from={center_of(seats[frog])} to={tip} standing={:ignored}/>
    }
  </g>
}

// It's drawn along the x axis and then turned. It bows to its left, so that two arrows between the
// same frogs don't hide each other.
view ArrowArt(from: Point, to: Point, standing: Standing, is_sighting: Bool = false) {
  (across, down) = (to.x - from.x, to.y - from.y)
  length = across.hypot(down)
  tip = max(length - clearance, clearance + 1.0)
  bow = (tip - clearance) / 6.0
  shaft = "M{clearance} -4Q{length / 2.0} {-4.0 - bow} {tip - 6.0} -6"

  <g
    class="arrow"
    class.sighting={is_sighting}
    data-standing={standing.name}
    transform="translate({from.x.to_fixed(0)} {from.y.to_fixed(0)}) rotate({down.atan2(across).to_degrees().to_fixed(0)})"
  >
    <path class="casing" d={shaft}/>
    <path
      class="head"
      d="M0 0L-13 -7L-10 0L-13 7Z"
      transform="translate({tip.to_fixed(0)} -4) rotate(18)"
    />
    <path class="shaft" d={shaft}/>
    if is_sighting {
      <g class="eye" transform="translate({length / 2.0 - 4.0} {-4.5 - bow / 2.0})">
        <path d="M-11 0Q0 -13 11 0Q0 13 -11 0Z"/>
        <circle r="3.6"/>
      </g>
    }
  </g>
}
