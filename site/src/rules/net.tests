// These tests make the printout up as a person would: they fold the sheet in half, cut it out, fold
// the faces shut in the order that it gives, and glue the tab. Only the cells' shapes guide them.
import ./design { six_faces }
import ./helpers { layers }
import ./hexagon { fold }
import ./puzzles { puzzles }
import ./strip { Tip }

// Some paper on the table. `inks` has both sides of each sheet, from the top down.
data Pile { outline: Outline, inks: List<Ink> }

fn is_near(one: Point, another: Point) -> Bool { one.distance(another) < 0.001 }

fn cut_out(net: Net) -> List<Pile> {
  var piles = List<Pile>()
  for cell in net.front {
    behind = net.back.filter(other => Tip.all.all(tip => is_near(cell.outline.at(tip), Point {
      x: other.outline.at(tip).x,
      y: net.height - other.outline.at(tip).y,
    })))

    expect behind.size == 1
    piles.push(Pile { outline: cell.outline, inks: [cell.ink, behind[0].ink] })
  }

  piles
}

fn has_face(ink: Ink?, face: Face) -> Bool { ink is some(:panel(_, shown)) and shown == face }

// Mirrors a point in the crease between two triangles.
fn reflect(point: Point, one: Outline, another: Outline) -> Point {
  (from, to) = (one.middle(), another.middle())
  across = to.minus(from).times(1.0 / from.distance(to))
  offset = point.minus(from.toward(to, 0.5))
  point.minus(across.times(2.0 * (offset.x * across.x + offset.y * across.y)))
}

// Folds the rest of the strip over or under this pile, if that shuts the face.
fn fold_after(edit piles: List<Pile>, at: Int, face: Face) {
  (here, next) = (copy piles[at], copy piles[at + 1])
  goes_over = has_face(here.inks.first(), face) and has_face(next.inks.first(), face)
  goes_under = has_face(here.inks.last(), face) and has_face(next.inks.last(), face)
  if not goes_over and not goes_under { return }
  for i in at + 1..piles.size {
    piles[i].outline = piles[i].outline.moved(point => reflect(point, here.outline, next.outline))
    piles[i].inks.reverse()
  }

  folded = piles.remove(at + 1)
  piles[at].inks = if goes_over { folded.inks + here.inks } else { here.inks + folded.inks }
}

fn make_up(strip: Strip) -> List<Pile> {
  var piles = cut_out(lay_flat(strip))
  for face in folding_order(strip) {
    var at = 0
    while at + 1 < piles.size {
      fold_after(edit piles, at, face)
      at += 1
    }
  }

  tab = piles.pop() else panic("there's no tab")
  expect Tip.all.all(tip => is_near(tab.outline.at(tip), piles[0].outline.at(tip)))
  expect tab.inks[1] == :glue and piles[0].inks[0] == :glue
  piles[0].inks[0] = tab.inks[0]
  piles
}

test "each puzzle's printout folds up into the hexagon on screen, layer for layer" {
  for puzzle in puzzles {
    (strip, hexagon) = fold(puzzle.design)
    piles = make_up(strip)
    expect piles.size == 6

    center = piles[0].outline.at(hexagon.center_tip)
    top = piles[0].outline.at(hexagon.tip_at(0)).minus(center)
    for place, pile in piles {
      panels = layers(hexagon.pats[place]).flat_map(panel => [panel, panel.reverse()])
      expect pile.inks == panels.map(panel => Ink.panel(panel, strip.face_on(panel)))

      // The pats go round clockwise, so the paper isn't the model's mirror image.
      expect is_near(pile.outline.at(hexagon.center_tip), center)
      for corner in place..=place + 1 {
        expected = center.plus(top.rotated(60.0 * F64(corner)))
        expect is_near(pile.outline.at(hexagon.tip_at(corner)), expected)
      }
    }
  }
}

test "each puzzle's strip fits its half of the sheet, and doesn't overlap itself" {
  for puzzle in puzzles {
    net = lay_flat(puzzle.strip())
    for cell in net.front {
      expect cell.outline.tips.all(
        tip => 0.0 < tip.x < net.width and 0.0 < tip.y < net.height / 2.0
      )
      expect net.front.count(other => is_near(other.outline.middle(), cell.outline.middle())) == 1
    }
  }
}

// The well-known strip is straight, with three faces in rotation on one side and three in pairs on
// the other.
test "six faces make Arthur Stone's strip" {
  strip = fold(six_faces).0
  expect lay_flat(strip).height.is_near(0.75.sqrt() * 2.0 + 4.0 * margin, 0.001)
  expect strip.triangles[..6].map(triangle => triangle.front.number()) == [1, 4, 3, 1, 4, 3]
  expect strip.triangles[..6].map(triangle => triangle.back.number()) == [2, 6, 6, 5, 5, 2]
}
