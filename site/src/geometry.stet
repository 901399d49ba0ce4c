// Plain geometry. What a place is measured from is part of its type, so two frames can't be mixed.

pub data Place<Frame> { x: F64, y: F64 }

pub fn distance<Frame>(a: Place<Frame>, b: Place<Frame>) -> F64 { (b.x - a.x).hypot(b.y - a.y) }

// The place that's this share of the way from a to b.
pub fn between<Frame>(a: Place<Frame>, b: Place<Frame>, share: F64) -> Place<Frame> {
  Place { x: a.x + share * (b.x - a.x), y: a.y + share * (b.y - a.y) }
}

// Degrees go clockwise from the x axis, as they do in SVG.
pub fn degrees_toward<Frame>(from: Place<Frame>, to: Place<Frame>) -> F64 {
  (to.y - from.y).atan2(to.x - from.x).to_degrees()
}

pub fn turned<Frame>(place: Place<Frame>, center: Place<Frame>, degrees: F64) -> Place<Frame> {
  (cos, sin) = (degrees.to_radians().cos(), degrees.to_radians().sin())
  (x, y) = (place.x - center.x, place.y - center.y)
  Place { x: center.x + x * cos - y * sin, y: center.y + x * sin + y * cos }
}

pub data Disc<Frame> { center: Place<Frame>, radius: F64 }

pub fn Disc.covers(self, place: Place<Frame>) -> Bool { distance(place, @center) < @radius }

// It's negative if they overlap.
pub fn Disc.gap_to(self, other: Disc<Frame>) -> F64 {
  distance(@center, other.center) - @radius - other.radius
}
