// The ladybugs, and how a fold carries them from one triangle to another.
//
// A pinch flex only ever presses a face against itself, so a ladybug that kept to one side of the
// paper could never change faces. Instead she sits in a hole in her triangle, and is on both sides.
import json { Json }
import ./hexagon { Hexagon, Pinch, Place, flex_presses_underside, touch_in }
import ./strip { Panel }

pub table Ladybug | title: Str | leaf: Str {
  ruby            | "Ruby"     | "red maple"
  sunny           | "Sunny"    | "yellow ginkgo"
  skye            | "Skye"     | "blue oak"
  plum            | "Plum"     | "purple ivy"
}

// A leaf is printed on one panel, and matches one ladybug.
pub data Leaf { ladybug: Ladybug, panel: Panel }

pub data Perch { ladybug: Ladybug, triangle: Int }

pub type Move = pinch(Pinch) | turn_over
pub Move is Json

pub const every_move: List<Move> = [:pinch(:up), :pinch(:down), :turn_over]

claim every move: Move { every_move.has(move) }

pub data Position { hexagon: Hexagon, perches: List<Perch> }

// Whether the ladybug's triangle is touching a leaf of hers on that other triangle.
pub spec fn touches_her_leaf(
  hexagon: Hexagon,
  leaves: [Leaf],
  perch: Perch,
  triangle: Int,
) -> Bool {
  any leaf in leaves {
    leaf.ladybug == perch.ladybug and leaf.panel.triangle == triangle and any own: Panel {
      own.triangle == perch.triangle and touch_in(hexagon, own, leaf.panel)
    }
  }
}

// Whether the ladybug is under this pat, and the pinch presses her against a leaf of hers.
spec fn meets_her_leaf(
  hexagon: Hexagon,
  pinch: Pinch,
  leaves: [Leaf],
  perch: Perch,
  place: Place,
) -> Bool {
  hexagon.pats[place].bottom().triangle == perch.triangle
    and leaves.has(Leaf { ladybug: perch.ladybug, panel: hexagon.pressed_against(place, pinch) })
}

// Whether she ends on a leaf that the pinch pressed her against, or stays put if there was none.
spec fn took_her_ride(
  hexagon: Hexagon,
  pinch: Pinch,
  leaves: [Leaf],
  perch: Perch,
  triangle: Int,
) -> Bool {
  (every place in 0..6 { not meets_her_leaf(hexagon, pinch, leaves, perch, place) }
      and triangle == perch.triangle)
    or any place in 0..6 {
      meets_her_leaf(hexagon, pinch, leaves, perch, place)
        and triangle == hexagon.pressed_against(place, pinch).triangle
    }
}

// The position after a move, or none if the layers don't allow it.
pub fn Position.after(self, move: Move, leaves: [Leaf]) -> Position? {
  claim (result is none) == (move is :pinch(asked) and @hexagon.flexed(asked) is none)
  claim if result is some(after) {
    match move {
      :pinch(asked) => @hexagon.flexed(asked) == some(after.hexagon)
      :turn_over => after.hexagon == @hexagon.turned() and after.perches == @perches
    }
  }

  // No ladybug is lost, and none moves except onto a leaf of hers that her triangle is touching.
  claim if result is some(after) {
    after.perches.size == @perches.size and every i, perch in @perches {
      after.perches[i] == perch
        or (after.perches[i].ladybug == perch.ladybug
          and touches_her_leaf(after.hexagon, leaves, perch, after.perches[i].triangle))
    }
  }

  // And she never misses such a leaf when a pinch presses her against it.
  claim if result is some(after) and move is :pinch(asked) {
    every i, perch in @perches {
      took_her_ride(@hexagon, asked, leaves, perch, after.perches[i].triangle)
    }
  }

  :pinch(pinch) = move else return Position { ..self, hexagon: @hexagon.turned() }
  hexagon = try @hexagon.flexed(pinch)
  Position { hexagon, perches: @perches.map(perch => carried(@hexagon, pinch, perch, leaves)) }
}

// Where this pinch leaves the ladybug.
pub fn carried(hexagon: Hexagon, pinch: Pinch, perch: Perch, leaves: [Leaf]) -> Perch {
  claim result.ladybug == perch.ladybug
  claim took_her_ride(hexagon, pinch, leaves, perch, result.triangle)
  claim if hexagon.flexed(pinch) is some(after) and result != perch {
    touches_her_leaf(after, leaves, perch, result.triangle)
  }

  place = crossing(hexagon, pinch, perch, leaves) else return perch
  panel = hexagon.pressed_against(place, pinch)
  prove if hexagon.flexed(pinch) is some(after) {
    touch_in(after, hexagon.pats[place].bottom(), panel)
  } by {
    flex_presses_underside(hexagon, pinch)
  }

  Perch { ..perch, triangle: panel.triangle }
}

// The pat that the ladybug is underneath, if this pinch would press her against a leaf of hers.
pub fn crossing(hexagon: Hexagon, pinch: Pinch, perch: Perch, leaves: [Leaf]) -> Place? {
  for place in 0..6 {
    if hexagon.pats[place].bottom().triangle != perch.triangle { continue }
    leaf = Leaf { ladybug: perch.ladybug, panel: hexagon.pressed_against(place, pinch) }
    if leaves.has(leaf) { return place }
  }

  none
}

pub fn Position.is_on_top(self, perch: Perch) -> Bool {
  @hexagon.pats.any(pat => pat.top().triangle == perch.triangle)
}

pub fn Position.is_underneath(self, perch: Perch) -> Bool {
  @hexagon.pats.any(pat => pat.bottom().triangle == perch.triangle)
}

// The puzzle is solved once every ladybug shows on the top face.
pub fn Position.is_gathered(self) -> Bool { @perches.all(perch => @is_on_top(perch)) }
