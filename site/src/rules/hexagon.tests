import ./design { three_faces }
import ./helpers { every_design, every_folding, layers }
import ./strip { Face }

fn faces_shown(strip: Strip, hexagon: Hexagon) -> (Face, Face) {
  (strip.face_on(hexagon.pats[0].top()), strip.face_on(hexagon.pats[0].bottom()))
}

test "three faces come round in turn, and the old top goes underneath" {
  (strip, start) = fold(three_faces)
  second = start.flexed(:up) else panic("it should open")
  third = second.flexed(:down) else panic("it should open")
  fourth = third.flexed(:up) else panic("it should open")
  expect faces_shown(strip, start) == (:daisy, :clover)
  expect faces_shown(strip, second) == (:rose, :daisy)
  expect faces_shown(strip, third) == (:clover, :rose)
  expect faces_shown(strip, fourth) == (:daisy, :clover)
}

test "a single sheet has no pocket to open" {
  (_, start) = fold(three_faces)
  expect start.flexed(:down) is none
}

test "turning it over swaps the faces, and doing so again puts it back" {
  (strip, start) = fold(three_faces)
  expect faces_shown(strip, start.turned()) == (:clover, :daisy)
  expect start.turned().turned() == start
}

// The tests below know nothing of pockets. They see only stacks of triangles, and the creases that
// join each triangle to the next, as someone holding the paper would.
data Crease { one: Int, another: Int, loose_tip: Tip }

fn creases(strip: Strip) -> List<Crease> {
  count = strip.triangles.size
  List.filled_by(count, one => Crease {
    one,
    another: (one + 1) % count,
    loose_tip: strip.triangles[one].loose_tip,
  })
}

fn stack(hexagon: Hexagon, place: Int) -> List<Int> {
  layers(hexagon.pats[place % 6]).map(panel => panel.triangle)
}

// The creases that hold the first `gap` triangles of a stack to the rest of it.
fn creases_across(strip: Strip, triangles: [Int], gap: Int) -> List<Crease> {
  (above, below) = (triangles[..gap], triangles[gap..])
  creases(strip).filter(
    crease => (above.has(crease.one) and below.has(crease.another))
      or (above.has(crease.another) and below.has(crease.one))
  )
}

// A blade opens like a book wherever all the creases across it lie along the rim.
fn blade_opens(strip: Strip, hexagon: Hexagon, ridge: Int) -> Bool {
  blade = stack(hexagon, ridge + 5) + stack(hexagon, ridge).reversed()
  for gap in 1..blade.size {
    if creases_across(strip, blade, gap).all(crease => crease.loose_tip == hexagon.center_tip) {
      return true
    }
  }

  false
}

test "a flex is offered just where real paper would open" {
  for design in every_design() {
    (strip, start) = fold(design)
    for hexagon in every_folding(start) {
      for ridge in 0..6 {
        pinch = if ridge % 2 == 0 { Pinch.up } else { Pinch.down }
        expect (hexagon.flexed(pinch) is not none) == blade_opens(strip, hexagon, ridge)
      }
    }
  }
}

fn place_of(hexagon: Hexagon, triangle: Int) -> Int {
  [0, 1, 2, 3, 4, 5].first_where(place => stack(hexagon, place).has(triangle))
    else panic("a triangle is lost")
}

test "no crease is ever torn" {
  for design in every_design() {
    (strip, start) = fold(design)
    for hexagon in every_folding(start) {
      for crease in creases(strip) {
        (here, there) = (place_of(hexagon, crease.one), place_of(hexagon, crease.another))
        if here == there { continue }

        // A crease between two pats has to lie along the edge that they share.
        expect there == (here + 1) % 6 or here == (there + 1) % 6
        far_corner = if there == (here + 1) % 6 { here } else { here + 1 }
        expect crease.loose_tip == hexagon.tip_at(far_corner)
      }
    }
  }
}

// Whether one crease leads from inside the other's fold to outside it, along the same edge.
fn cuts_through(crease: Crease, wrapper: Crease, triangles: [Int]) -> Bool {
  (some(one), some(another)) =
    (triangles.find(wrapper.one), triangles.find(wrapper.another)) else return false
  inside = triangles[min(one, another) + 1..max(one, another)]
  crease.loose_tip == wrapper.loose_tip and inside.has(crease.one) != inside.has(crease.another)
}

test "the paper never passes through itself" {
  for design in every_design() {
    (strip, start) = fold(design)
    all = creases(strip)
    for hexagon in every_folding(start) {
      for wrapper in all {
        triangles = stack(hexagon, place_of(hexagon, wrapper.one))
        expect not all.any(crease => cuts_through(crease, wrapper, triangles))
      }
    }
  }
}

test "each side of the hexagon always shows one whole face, and every face can be reached" {
  for design in every_design() {
    (strip, start) = fold(design)
    var seen = Set<Face>()
    for hexagon in every_folding(start) {
      (top, bottom) = faces_shown(strip, hexagon)
      expect hexagon.pats.all(
        pat => strip.face_on(pat.top()) == top and strip.face_on(pat.bottom()) == bottom
      )
      seen.add(top)
    }

    expect seen.size * 3 == strip.triangles.size
  }
}

// The map relies on this, since a player plans a ride by seeing which panels are side by side.
test "a face's panels are listed in the order that they go round it, one way or the other" {
  for design in every_design() {
    (strip, start) = fold(design)
    for hexagon in every_folding(start) {
      listed = strip.panels_of(faces_shown(strip, hexagon).0)
      places = hexagon.pats.map(pat => listed.find(pat.top()) else panic("a panel isn't listed"))
      expect listed.size == 6
      for i, place in places { expect (places[(i + 1) % 6] - place).floor_mod(6) is 1 | 5 }
    }
  }
}
