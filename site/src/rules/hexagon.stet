// The folded hexagon, and the two things that can be done to it: a pinch flex, and turning it over.
//
// Corners are numbered clockwise from 0 at the top, and pat n lies between corners n and n + 1.
import json { Json }
import ./design { Design, Slot }
import ./pat { Pat, are_touching, pierced, reading }
import ./ring { is_whole_loop, once_round, spinning_keeps_the_loop }
import ./strip { Face, Panel, Strip, Tip, third_tip }

pub type Place = Int where 0 <= it < 6

// A pinch raises every other corner into a ridge. Those three make a triangle, which points either
// up or down.
pub type Pinch = up | down
pub Pinch is Json

pub fn Pinch.mark(self) -> Str {
  if self == :up { "▲" } else { "▼" }
}

pub fn Pinch.raises(self, corner: Int) -> Bool { (corner % 2 == 0) == (self == :up) }

// The pat on the other side of the ridge from this one. The pinch folds the two back to back.
pub fn Pinch.partner(self, place: Place) -> Place {
  if @raises(place) { (place + 5) % 6 } else { (place + 1) % 6 }
}

pub type Hexagon {
  pub readonly pats: [Pat; 6],
  pub readonly triangle_count: Int,
  is_clockwise: Bool,
  pub readonly center_tip: Tip,
  top_tip: Tip,
}
  // Every triangle keeps its place along the strip, whatever is done to the hexagon.
  claim is_whole_loop(once_round(@pats, @is_clockwise))
  claim once_round(@pats, @is_clockwise).size == @triangle_count

// The faces that show, when it's folded from this strip.
pub fn Hexagon.top_face(self, strip: Strip) -> Face { strip.face_on(@pats[0].top()) }

pub fn Hexagon.bottom_face(self, strip: Strip) -> Face { strip.face_on(@pats[0].bottom()) }

// Makes the design's strip, and the hexagon that it folds into.
pub fn fold(design: Design) -> (Strip, Hexagon) {
  claim result.1.triangle_count == result.0.triangles.size

  var strip = Strip { triangles: [] }
  pats = [
    Design.sheet.fold(first_slot(0), edit strip),
    design.fold(first_slot(1), edit strip),
    Design.sheet.fold(first_slot(2), edit strip),
    design.fold(first_slot(3), edit strip),
    Design.sheet.fold(first_slot(4), edit strip),
    design.fold(first_slot(5), edit strip),
  ]
  triangle_count = strip.triangles.size
  (
    strip,
    Hexagon { pats, triangle_count, is_clockwise: true, center_tip: :petals, top_tip: :seeds },
  )
}

fn first_slot(place: Int) -> Slot {
  (entry, exit) = if place % 2 == 0 { (Tip.rings, Tip.seeds) } else { (Tip.seeds, Tip.rings) }
  Slot { place, top: :daisy, bottom: :clover, entry, exit, is_clockwise: true }
}

pub fn Hexagon.tip_at(self, corner: Int) -> Tip {
  if corner % 2 == 0 { @top_tip } else { third_tip(@center_tip, @top_tip) }
}

// Whether two panels lie against each other anywhere in the hexagon.
pub spec fn touch_in(hexagon: Hexagon, one: Panel, another: Panel) -> Bool {
  any place in 0..6 { are_touching(hexagon.pats[place], one, another) }
}

// The panel that a pinch brings against the underside of this pat.
pub fn Hexagon.pressed_against(self, place: Place, pinch: Pinch) -> Panel {
  @pats[pinch.partner(place)].bottom()
}

// A flex presses each panel of the underside against the one that `pressed_against` names, and
// brings no other panels together.
pub proof fn flex_presses_underside(before: Hexagon, pinch: Pinch) {
  claim if before.flexed(pinch) is some(after) {
    every place in 0..6 {
      touch_in(after, before.pats[place].bottom(), before.pressed_against(place, pinch))
    }
  }

  claim if before.flexed(pinch) is some(after) {
    every one: Panel {
      every another: Panel {
        not touch_in(after, one, another) or touch_in(before, one, another) or any place in 0..6 {
          one == before.pats[place].bottom() and another == before.pressed_against(place, pinch)
        }
      }
    }
  }
}

// The hexagon turned over from left to right.
pub fn Hexagon.turned(self) -> Hexagon {
  claim every place in 0..6 {
    pierced(result.pats[place]) == pierced(@pats[5 - place]).reversed()
  }

  claim result.triangle_count == @triangle_count

  [a, b, c, d, e, f] = @pats
  pats = [f.turned(), e.turned(), d.turned(), c.turned(), b.turned(), a.turned()]
  Hexagon { ..self, pats, is_clockwise: not @is_clockwise }
}

// The hexagon after a pinch flex, or none if the layers won't open there.
pub fn Hexagon.flexed(self, pinch: Pinch) -> Hexagon? {
  // It opens just when the pat before each of the three ridges has a pocket.
  claim (result is not none)
    == every place in 0..6 { pinch.raises(place) or @pats[place] is :pocket(_, _) }
  claim if result is some(after) { after.triangle_count == @triangle_count }

  // Each panel of the top goes underneath, without changing its place.
  claim if result is some(after) {
    every place in 0..6 { after.pats[place].bottom() == @pats[place].top() }
  }

  if pinch == :down { return @flexed_at_odd_corners() }
  (try @rotated_left().flexed_at_odd_corners()).rotated_right()
}

fn Hexagon.flexed_at_odd_corners(self) -> Hexagon? {
  [a, b, c, d, e, f] = @pats
  (new_a, new_b) = try open_blade(a, b)
  (new_c, new_d) = try open_blade(c, d)
  (new_e, new_f) = try open_blade(e, f)
  pats = [new_a, new_b, new_c, new_d, new_e, new_f]
  prove once_round(pats, @is_clockwise) == once_round(@pats, @is_clockwise)

  // The three corners that were pushed down meet, and become the new center.
  Hexagon { ..self, pats, center_tip: @top_tip, top_tip: @center_tip }
}

// The hexagon spun a sixth of a turn, counterclockwise.
fn Hexagon.rotated_left(self) -> Hexagon {
  [a, b, c, d, e, f] = @pats
  pats = [b, c, d, e, f, a]
  proof spinning_keeps_the_loop(@pats, pats, @is_clockwise)
  Hexagon { ..self, pats, top_tip: @tip_at(1) }
}

fn Hexagon.rotated_right(self) -> Hexagon {
  [a, b, c, d, e, f] = @pats
  pats = [f, a, b, c, d, e]
  proof spinning_keeps_the_loop(pats, @pats, @is_clockwise)
  Hexagon { ..self, pats, top_tip: @tip_at(1) }
}

// A pinch folds two pats back to back into a blade, which then opens at the first one's pocket.
// The pocket's upper half falls open by itself, and its lower half stays with the second pat.
fn open_blade(first: Pat, second: Pat) -> (Pat, Pat)? {
  claim (result is none) == (first is :sheet(_))
  claim if result is some((new_first, new_second)) {
    reading(new_first, true) + reading(new_second, true)
        == reading(first, true) + reading(second, true)
      and reading(new_second, false) + reading(new_first, false)
        == reading(second, false) + reading(first, false)
  }

  :pocket(upper, lower) = first else return none
  (upper.turned(), Pat.pocket(lower, second.turned()))
}
