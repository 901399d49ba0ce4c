// The search for one arrow's route. It ends at its own frog, pointing at it. The frogs' labels are
// drawn over it, so it keeps its head, and a sighting's eye, out from under them.
import ./arrow_curve {
  Along, ArrowPoint, Axis, Bow, Route, bowed_route, clearance, head_length, mark_radius,
}
import ./geometry { Disc, distance }
import ./label_layout { Perch }
import ./layout { Drawing, cell_width }

// How far a tip may be from its frog. It's half a cell, less the margin around a frog's body and
// what's lost in rounding.
const widest_miss = 17.0

// An arrow that was any shorter would be mostly head, with too little shaft to show where it's
// from.
const shortest_length = 24.0

// An eye's middle is at least this far from the tip, which leaves a sliver between it and the head.
const eye_to_tip = head_length + mark_radius + 1.0

// The shares of the way along at which an eye may sit, from the middle outward.
const eye_shares: List<F64> = [0.5, 0.4, 0.6, 0.3, 0.7, 0.2, 0.8]

// The last cell of an arrow, up to its tip.
const neck_length = F64(cell_width)

// How far a tip backs away from its frog between one try and the next.
const backing_step = 4.0

// How many degrees an arrow may go round its frog, to come in from another side.
const swerves: List<F64> = [0.0, 10.0, 20.0, 30.0, 45.0, 60.0, 75.0]

// A sighting needs a clear place for its eye too.
pub type Kind = arrow | sighting

// The straightest and longest route that's clear of the labels, on the `wanted` side if there's one
// there. If none is clear, it's the plain one.
pub fn route_for(
  from: Perch,
  to: Perch,
  labels: [Disc<Drawing>],
  kind: Kind,
  wanted: Bow? = none,
) -> Route {
  search = Search(from, to, labels, kind)
  for bows in [Bow.all.filter(bow => bow == wanted), Bow.all.filter(bow => bow != wanted)] {
    for swerve in swerves {
      for bow in bows {
        if search.longest_route(bow, swerve) is some(route) { return route }
      }
    }
  }

  search.plain_route(wanted else :left)
}

// The other routes that a sighting could take, with the straightest first. Those that stop a head's
// length short leave room on a crowded frog.
pub fn detours_for(from: Perch, to: Perch, labels: [Disc<Drawing>]) -> List<Route> {
  search = Search(from, to, labels, :sighting)
  var detours = List<Route>()
  for swerve in swerves {
    for short_by in [0.0, head_length] {
      detours += Bow.all.filter_map(bow => search.longest_route(bow, swerve, short_by: short_by))
    }
  }

  detours
}

// What stays the same while one arrow's routes are tried.
type Search {
  kind: Kind,
  axis: Axis,
  target: Perch,
  all_labels: List<Disc<Along>>,
  // Those of the frog that it starts from, and those of the other frogs.
  own_labels: List<Disc<Along>>,
  other_labels: List<Disc<Along>>,
}

fn Search.new(from: Perch, to: Perch, labels: [Disc<Drawing>], kind: Kind) -> Search {
  axis = Axis(from.center, to.center)
  (all_labels, own_labels) = (axis.along(labels), axis.along(from.labels))
  other_labels = all_labels.filter(label => not own_labels.has(label))
  Search { kind, axis, target: to, all_labels, own_labels, other_labels }
}

// It backs away from the frog until it's clear, and gives up once it no longer reaches the frog.
fn Search.longest_route(self, bow: Bow, swerve: F64, short_by: F64 = 0.0) -> Route? {
  var reach = @axis.length - clearance - short_by
  while reach >= clearance + shortest_length {
    var route = bowed_route(@axis, reach, bow).swerved(swerve)
    reach -= backing_step
    if not @target.is_within(widest_miss, @axis.in_drawing(route.tip)) { break }
    if @hides(route.middle_of_head()) or @cuts_short(route) { continue }
    if @kind == :sighting {
      eye = @place_for_eye(route) else continue
      route.eye = eye
    }

    return starting_beyond(route, @own_labels)
  }

  none
}

// It reaches the frog, whatever covers it. One that's only just being dragged out gets a little
// length, so that its head has a way to point.
fn Search.plain_route(self, bow: Bow) -> Route {
  route = bowed_route(@axis, max(@axis.length - clearance, clearance + 1.0), bow)
  Route { ..route, eye: if @kind == :sighting { route.point_at(eye_shares[0]) } else { none } }
}

// Whether a label would lie on a head or an eye that had its middle here.
fn Search.hides(self, middle: ArrowPoint) -> Bool {
  @all_labels.any(label => distance(middle, label.center) < label.radius + mark_radius)
}

// A shaft that went under a label just before its head would seem to end there.
fn Search.cuts_short(self, route: Route) -> Bool {
  points = route.shares().map(share => route.point_at(share))
  neck = points.filter(point => distance(point, route.tip) < neck_length)
  @other_labels.any(label => neck.any(point => label.covers(point)))
}

fn Search.place_for_eye(self, route: Route) -> ArrowPoint? {
  places = eye_shares.map(share => route.point_at(share))
  places.first_where(eye => { not @hides(eye) and distance(eye, route.tip) >= eye_to_tip })
}

// Leaves off the part that runs under these labels, and any speck that would show before them. The
// head and the eye stay where they are.
fn starting_beyond(route: Route, labels: [Disc<Along>]) -> Route {
  first_mark = route.eye else route.behind_tip(head_length)
  start = route.shares().last_where(share => {
    point = route.point_at(share)
    point.x < first_mark.x and labels.any(label => label.covers(point))
  }) else return route

  route.starting_at(start)
}
