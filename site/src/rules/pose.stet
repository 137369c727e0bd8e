// Where the paper is in space, at rest or partway through a move, and what a viewer sees of it.
// The hexagon's radius is 1. Its triangles stay rigid, and bend only at the creases.
import math { pi }
import ./hexagon { Hexagon, Pinch, Place }
import ./ladybugs { Move }
import ./plane { Outline, Point, polar }
import ./strip { Panel }

const eye_distance = 5.0

// Seen from straight above, a pinched hexagon is just three lines, so it leans back as it closes.
const most_lean = 48.0
const most_spin = 18.0

// A mirror under the paper shows each panel of the underside right below the panel that covers it.
pub type Viewpoint = above | mirror

// A panel that's in view. `shade` is 0 where the paper lies flat, and below 0 where it's brighter.
pub data Facet { place: Place, panel: Panel, outline: Outline, shade: F64 }

// A point in space, where `height` is toward the viewer.
data Spot { point: Point, height: F64 }

// The center and the six corners.
data Frame { center: Spot, corners: List<Spot> }

fn Frame.moved(self, move: fn(Spot) -> Spot) -> Frame {
  Frame { center: move(@center), corners: @corners.map(corner => move(corner)) }
}

pub fn corner_point(corner: Int) -> Point { polar(1.0, 60.0 * F64(corner)) }

fn flat_frame() -> Frame {
  corners = List.filled_by(6, corner => Spot { point: corner_point(corner), height: 0.0 })
  Frame { center: Spot { point: Point { x: 0.0, y: 0.0 }, height: 0.0 }, corners }
}

// The hexagon with its center raised, from flat at 0 to three closed blades at 1.
fn pinched_frame(pinch: Pinch, closed: F64) -> Frame {
  // These are the creases' angles from straight down. The ridges' angle is the one that keeps each
  // ridge 60° from the valleys beside it. The valleys stop just short, as paper has a thickness.
  valley = (90.0 - 88.5 * closed).to_radians()
  (out, down) = (valley.sin() / 2.0, valley.cos())
  ridge = out.atan2(down) + min(0.5 / out.hypot(down), 1.0).acos()

  corners = List.filled_by(6, corner => {
    angle = if pinch.raises(corner) { ridge } else { valley }
    Spot { point: corner_point(corner).times(angle.sin()), height: ridge.cos() - angle.cos() }
  })

  Frame { center: Spot { point: Point { x: 0.0, y: 0.0 }, height: ridge.cos() }, corners }
}

// A flex closes the old hexagon into blades, and opens the new one by the same motion upside down.
fn flexing_frame(pinch: Pinch, progress: F64) -> Frame {
  if progress < 0.5 { return pinched_frame(pinch, 2.0 * progress) }
  pinched_frame(pinch, 2.0 - 2.0 * progress).moved(upside_down)
}

fn upside_down(spot: Spot) -> Spot { Spot { ..spot, height: -spot.height } }

fn leaned_back(spot: Spot, share: F64) -> Spot {
  spun = spot.point.rotated(most_spin * share)
  side_view = Point { x: spun.y, y: spot.height }.rotated(most_lean * share)
  Spot { point: Point { x: spun.x, y: side_view.x }, height: side_view.y }
}

// Swings the paper about its upright axis, so that the left edge rises and crosses to the right.
fn swung(spot: Spot, degrees: F64) -> Spot {
  top_view = Point { x: spot.point.x, y: spot.height }.rotated(-degrees)
  Spot { point: Point { x: top_view.x, y: spot.point.y }, height: top_view.y }
}

pub fn at_rest(hexagon: Hexagon, viewpoint: Viewpoint) -> List<Facet> {
  facets(hexagon, flat_frame(), viewpoint)
}

// Whether the paper has taken its new form. A flex does so halfway, when the blades are closed.
pub fn has_refolded(move: Move, progress: F64) -> Bool { move is :pinch(_) and progress >= 0.5 }

// What's seen partway through a move, given the hexagon as it's folded at that moment. Turning over
// goes the other way when `progress` is negative.
pub fn in_motion(hexagon: Hexagon, move: Move, progress: F64, viewpoint: Viewpoint) -> List<Facet> {
  frame = match move {
    :pinch(pinch) => flexing_frame(pinch, progress)
    :turn_over => flat_frame().moved(spot => swung(spot, 180.0 * progress))
  }

  seen = if viewpoint == :mirror { frame.moved(upside_down) } else { frame }
  lean = if move is :pinch(_) { (pi * progress).sin() } else { 0.0 }
  facets(hexagon, seen.moved(spot => leaned_back(spot, lean)), viewpoint)
}

// The six panels that face the viewer, with the farthest first.
fn facets(hexagon: Hexagon, frame: Frame, viewpoint: Viewpoint) -> List<Facet> {
  places = [0, 1, 2, 3, 4, 5].sorted_by(
    place => frame.corners[place].height + frame.corners[(place + 1) % 6].height
  )
  places.map(place => facet(hexagon, frame, place, viewpoint))
}

fn facet(hexagon: Hexagon, frame: Frame, place: Place, viewpoint: Viewpoint) -> Facet {
  (center, left, right) = (frame.center, frame.corners[place], frame.corners[(place + 1) % 6])
  var tips = [project(center); 3]
  tips[Int(hexagon.tip_at(place))] = project(left)
  tips[Int(hexagon.tip_at(place + 1))] = project(right)

  is_clockwise =
    cross(project(left).minus(project(center)), project(right).minus(project(center))) > 0.0
  pat = hexagon.pats[place]
  panel = if is_clockwise == (viewpoint == :above) { pat.top() } else { pat.bottom() }
  shade = if is_clockwise { shading(center, left, right) } else { shading(center, right, left) }
  Facet { place, panel, outline: Outline { tips }, shade }
}

fn project(spot: Spot) -> Point {
  spot.point.times(eye_distance / (eye_distance - spot.height))
}

fn cross(one: Point, another: Point) -> F64 { one.x * another.y - one.y * another.x }

// How much less light a clockwise triangle gets than a flat one, from a lamp at the upper left.
fn shading(a: Spot, b: Spot, c: Spot) -> F64 {
  (u, v) = (b.point.minus(a.point), c.point.minus(a.point))
  (u_rise, v_rise) = (b.height - a.height, c.height - a.height)
  tilt = Point { x: u.y * v_rise - u_rise * v.y, y: u_rise * v.x - u.x * v_rise }
  light = -0.45 * tilt.x - 0.35 * tilt.y + 0.8 * cross(u, v)
  0.8 - light / 0.75.sqrt()
}
