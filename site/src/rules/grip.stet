// What a press on the paper takes hold of, and how far dragging it has carried the move.
// Points are measured from the hexagon's center, in radii.
import ./game { Game }
import ./hexagon { Pinch }
import ./ladybugs { Move }
import ./plane { Point, origin }
import ./pose { corner_point }

pub const handle_radius = 0.24

// A drag that gets this far finishes by itself, and a shorter one springs back.
const tipping_point = 0.2

// A corner that can be pinched.
pub data Handle { key corner: Int, pinch: Pinch }

pub fn handles(game: Game) -> List<Handle> {
  spec hexagon = game.position.hexagon
  claim if game.is_won() { result.is_empty() }
  claim every handle in result { hexagon.flexed(handle.pinch) is not none }

  // Each is on a ridge of its own pinch, and a pinch that opens has one on all three.
  claim every handle in result {
    0 <= handle.corner < 6 and handle.pinch.raises(handle.corner)
  }

  claim every pinch: Pinch {
    every corner in 0..6 {
      if not game.is_won() and pinch.raises(corner) and hexagon.flexed(pinch) is not none {
        result.has(Handle { corner, pinch })
      }
    }
  }

  [0, 1, 2, 3, 4, 5]
    .map(corner => Handle { corner, pinch: if Pinch.up.raises(corner) { :up } else { :down } })
    .filter(handle => game.preview(:pinch(handle.pinch)) is not none)
}

// `sweep` is the drag that would make the whole move, and a press that stays within `slack` is a
// tap.
pub type Grip {
  pub readonly move: Move,
  pub readonly progress: F64 = 0.0,
  pub readonly has_strayed: Bool = false,
  start: Point,
  sweep: Point,
  slack: F64,
}
  claim every method { @move == old @move }

// A handle is pushed toward the center to pinch, and the rest of the paper is swiped to turn it
// over.
pub fn grip_at(start: Point, slack: F64, game: Game) -> Grip? {
  claim if game.is_won() { result is none }
  claim if result is some(grip) and grip.move is :pinch(pinch) {
    game.position.hexagon.flexed(pinch) is not none
  }

  if game.is_won() { return none }
  for handle in handles(game) {
    corner = corner_point(handle.corner)
    if start.distance(corner) <= handle_radius {
      return Grip { move: :pinch(handle.pinch), start, sweep: corner.times(-1.7), slack }
    }
  }

  if start.distance(origin) > 1.0 { return none }
  Grip { move: :turn_over, start, sweep: Point { x: 2.0, y: 0.0 }, slack }
}

pub fn Grip.drag_to(edit self, point: Point) {
  @has_strayed = @has_strayed or point.distance(@start) > @slack
  share = point.minus(@start).dot(@sweep) / @sweep.dot(@sweep)
  @progress = share.clamp(if @move == :turn_over { -1.0 } else { 0.0 }, 1.0)
}

// Whether letting go now makes the move. Tapping a handle does, but tapping the paper doesn't.
pub fn Grip.would_finish(self) -> Bool {
  if @has_strayed { @progress.abs() >= tipping_point } else { @move != :turn_over }
}
