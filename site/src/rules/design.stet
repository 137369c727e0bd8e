// A design says where a flexagon's hidden faces lie. Its strip and its pats both follow from that.
import ./pat { Pat, reading }
import ./strip { Face, Panel, Side, Strip, Tip, Triangle, third_tip }

// Every flexagon starts with Daisy on top and Clover underneath. Three of its pats are single
// sheets, and the design describes the other three: each pocket is lined with one hidden face.
pub type Design = sheet | pocket(lining: Face, upper: Design, lower: Design)

pub const three_faces = Design.pocket(:rose, :sheet, :sheet)

// Where a pat, or a part of one, lies in the hexagon. The strip comes in by the edge opposite
// `entry`, and leaves by the edge opposite `exit`.
pub data Slot { place: Int, top: Face, bottom: Face, entry: Tip, exit: Tip, is_clockwise: Bool }

// Adds the triangles that this design needs to the end of the strip, and folds them into a pat.
pub fn Design.fold(self, slot: Slot, edit strip: Strip) -> Pat {
  spec first = old strip.triangles.size
  claim strip.triangles.size > first
  claim reading(result, slot.is_clockwise) == range_list(first, strip.triangles.size)

  :pocket(lining, upper, lower) = self else return add_sheet(slot, edit strip)
  rim = third_tip(slot.entry, slot.exit)
  above = Slot { ..slot, bottom: lining, is_clockwise: not slot.is_clockwise }
  below = Slot { ..slot, top: lining, is_clockwise: not slot.is_clockwise }
  if slot.is_clockwise {
    upper_pat = upper.fold(Slot { ..above, exit: rim }, edit strip)
    :pocket(upper_pat, lower.fold(Slot { ..below, entry: rim }, edit strip))
  } else {
    lower_pat = lower.fold(Slot { ..below, exit: rim }, edit strip)
    :pocket(upper.fold(Slot { ..above, entry: rim }, edit strip), lower_pat)
  }
}

fn add_sheet(slot: Slot, edit strip: Strip) -> Pat {
  triangle = strip.triangles.size

  // The paper turns over at each step along the strip, except where it goes on into the next pat.
  side: Side = if (triangle + slot.place) % 2 == 0 { :front } else { :back }
  (front, back) = if side == :front { (slot.top, slot.bottom) } else { (slot.bottom, slot.top) }
  strip.triangles.push(Triangle { front, back, loose_tip: slot.exit })
  :sheet(Panel { triangle, side })
}
