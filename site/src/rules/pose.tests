import ./design { five_faces }
import ./helpers { every_folding }
import ./hexagon { fold }
import ./strip { Tip }

fn length(one: Spot, another: Spot) -> F64 {
  one.point.distance(another.point).hypot(one.height - another.height)
}

test "no triangle stretches during a flex" {
  for step in 0..=40 {
    frame = flexing_frame(:up, F64(step) / 40.0)
    for i, corner in frame.corners {
      expect length(corner, frame.center).is_near(1.0, 0.0001)
      expect length(corner, frame.corners[(i + 1) % 6]).is_near(1.0, 0.0001)
    }
  }
}

fn is_among(facet: Facet, others: [Facet], tolerance: F64) -> Bool {
  others.any(
    other => other.panel == facet.panel
      and Tip.all.all(tip => other.outline.at(tip).distance(facet.outline.at(tip)) < tolerance)
  )
}

fn look_alike(one: [Facet], another: [Facet]) -> Bool {
  one.all(facet => is_among(facet, another, 0.0001))
}

test "a move starts and ends with the paper as it lies at rest" (viewpoint: Viewpoint) {
  for hexagon in every_folding(fold(five_faces).1)[..12] {
    rest = at_rest(hexagon, viewpoint)
    expect look_alike(in_motion(hexagon, :turn_over, 0.0, viewpoint), rest)
    for end in [1.0, -1.0] {
      expect look_alike(
        in_motion(hexagon, :turn_over, end, viewpoint),
        at_rest(hexagon.turned(), viewpoint),
      )
    }

    for pinch in Pinch.all {
      after = hexagon.flexed(pinch) else continue
      expect look_alike(in_motion(hexagon, :pinch(pinch), 0.0, viewpoint), rest)
      expect look_alike(in_motion(after, :pinch(pinch), 1.0, viewpoint), at_rest(after, viewpoint))
    }
  }
}

test "the blades' outsides don't jump when they become the new hexagon" {
  for hexagon in every_folding(fold(five_faces).1) {
    for pinch in Pinch.all {
      after = hexagon.flexed(pinch) else continue
      closing = in_motion(hexagon, :pinch(pinch), 0.499, :above)
      opening = in_motion(after, :pinch(pinch), 0.5, :above)

      // The other facets are the blades' insides, which are covered.
      outside = closing.filter(facet => facet.panel == hexagon.pats[facet.place].top())
      expect outside.has(closing[5]) and outside.all(facet => is_among(facet, opening, 0.08))
    }
  }
}
