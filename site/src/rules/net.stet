// The strip laid flat for printing. Its front is above a fold line and its back is mirrored below,
// so that folding the sheet in half puts the two sides of each triangle together.
import ./plane { Outline, Point, first_outline }
import ./strip { Face, Panel, Side, Strip }

// The gap between the strip and the fold line or the sheet's edge, where a triangle's side is 1.
const margin = 0.2

pub type Ink = panel(Panel, Face) | glue

pub data Cell { outline: Outline, ink: Ink }

// The fold line runs across the middle, and each side's last cell is the tab that closes the loop.
pub data Net { front: List<Cell>, back: List<Cell>, width: F64, height: F64 }

// Whether the cell is printed with this panel of the model.
spec fn shows(cell: Cell, strip: Strip, triangle: Int, side: Side) -> Bool {
  panel = Panel { triangle, side }
  cell.ink == :panel(panel, strip.face_on(panel))
}

pub fn lay_flat(strip: Strip) -> Net {
  require strip.triangles.size > 0
  spec tab = strip.triangles.size
  claim result.front.size == tab + 1 and result.back.size == tab + 1

  // Each triangle is printed in its place along the strip, with the faces that the model gives it.
  claim every triangle in 1..tab {
    shows(result.front[triangle], strip, triangle, :front)
      and shows(result.back[triangle], strip, triangle, :back)
  }

  // The tab is glued over the first triangle's front, and so carries that panel for it.
  claim result.front[0].ink == :glue and shows(result.back[0], strip, 0, :back)
  claim (shows(result.front[tab], strip, 0, :front) and result.back[tab].ink == :glue)
    or (shows(result.back[tab], strip, 0, :front) and result.front[tab].ink == :glue)

  outlines = level(unroll(strip))
  (corner, size) = bounds(outlines)
  shift = Point { x: margin, y: margin }.minus(corner)
  height = 2.0 * size.y + 4.0 * margin
  var front = List<Cell>(), back = List<Cell>()
  for index, outline in outlines {
    above = outline.moved(point => point.plus(shift))
    below = above.moved(point => Point { x: point.x, y: height - point.y })
    front.push(Cell { outline: above, ink: ink_for(strip, index, :front) })
    back.push(Cell { outline: below, ink: ink_for(strip, index, :back) })
  }

  Net { front, back, width: size.x + 2.0 * margin, height }
}

fn ink_for(strip: Strip, index: Int, side: Side) -> Ink {
  if index == 0 and side == :front { return :glue }
  own = Panel { triangle: index, side }
  if index < strip.triangles.size { return :panel(own, strip.face_on(own)) }

  // After an odd number of triangles, it's the back of the tab that comes round facing up.
  if (index % 2 == 0) != (side == :front) { return :glue }
  covered = Panel { triangle: 0, side: :front }
  :panel(covered, strip.face_on(covered))
}

// The outline of each triangle, and then of the tab.
fn unroll(strip: Strip) -> List<Outline> {
  var outlines: List<Outline> = [first_outline]
  for triangle in strip.triangles {
    outlines.push(outlines[outlines.size - 1].unfolded(triangle.loose_tip))
  }

  outlines
}

// Turns the strip to lie as flat across the page as it can.
fn level(outlines: [Outline]) -> List<Outline> {
  var best = 0.0
  for step in 1..6 {
    degrees = F64(step) * 30.0
    if bounds(rotate(outlines, degrees)).1.y < bounds(rotate(outlines, best)).1.y { best = degrees }
  }

  rotate(outlines, best)
}

fn rotate(outlines: [Outline], degrees: F64) -> List<Outline> {
  outlines.map(outline => outline.moved(point => point.rotated(degrees)))
}

// The top left corner and the size of the box round these outlines.
fn bounds(outlines: [Outline]) -> (Point, Point) {
  var low = outlines[0].middle(), high = outlines[0].middle()
  for outline in outlines {
    for point in outline.tips {
      low = Point { x: min(low.x, point.x), y: min(low.y, point.y) }
      high = Point { x: max(high.x, point.x), y: max(high.y, point.y) }
    }
  }

  (low, high.minus(low))
}

// The faces to fold shut, in order, to make the hexagon. Inner pockets have the higher numbers.
pub fn folding_order(strip: Strip) -> List<Face> {
  Face.all[2..strip.triangles.size / 3].reversed()
}

// Where the workshop draws each panel, and the size of the whole drawing. It has no tab, and runs
// from left to right, or if it's upright, downward with the fronts on the left.
pub fn spread_out(strip: Strip, is_upright: Bool) -> (List<(Panel, Outline)>, Point) {
  (net, count) = (lay_flat(strip), strip.triangles.size)
  is_backward = net.front[count - 1].outline.middle().x < net.front[0].outline.middle().x
  outlines = (net.front[..count] + net.back[..count]).map(cell => cell.outline.moved(point => {
    along = if is_backward { -point.x } else { point.x }
    if is_upright { Point { x: point.y, y: along } } else { Point { x: along, y: point.y } }
  }))

  (corner, size) = bounds(outlines)
  panels = List.filled_by(
    2 * count,
    i => (
      Panel { triangle: i % count, side: Side.all[i / count] },
      outlines[i].moved(point => point.minus(corner)),
    ),
  )
  (panels, size)
}
