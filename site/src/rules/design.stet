// A design says where a flexagon's hidden faces lie. Its strip and its pats both follow from that.
import ./pat { Pat, reading }
import ./strip { Face, Panel, Side, Strip, Tip, Triangle, third_tip }

// Every flexagon starts with Daisy on top and Clover underneath. Three of its pats are single
// sheets, and the design describes the other three: each pocket is lined with one hidden face.
pub type Design = sheet | pocket(lining: Face, upper: Design, lower: Design)

// A pocket that has no others inside it.
fn innermost(lining: Face) -> Design { :pocket(lining, :sheet, :sheet) }

// Some other designs have strips that cross over themselves, and so couldn't be printed.
pub const three_faces = innermost(:rose)
pub const four_faces = Design.pocket(:rose, :sheet, innermost(:bluebell))
pub const five_faces = Design.pocket(:rose, innermost(:bluebell), innermost(:marigold))
const cluster = Design.pocket(:bluebell, innermost(:marigold), innermost(:violet))
pub const six_faces = Design.pocket(:rose, cluster, :sheet)
pub const seven_in_a_cluster = Design.pocket(:rose, cluster, innermost(:lotus))
const fan = Design.pocket(:marigold, :pocket(:violet, innermost(:lotus), :sheet), :sheet)
pub const seven_in_a_fan = Design.pocket(:rose, :pocket(:bluebell, fan, :sheet), :sheet)

// Where a pat, or a part of one, lies in the hexagon. The strip comes in by the edge opposite
// `entry`, and leaves by the edge opposite `exit`.
pub data Slot { place: Int, top: Face, bottom: Face, entry: Tip, exit: Tip, is_clockwise: Bool }

// Adds the triangles that this design needs to the end of the strip, and folds them into a pat.
pub fn Design.fold(self, slot: Slot, edit strip: Strip) -> Pat {
  spec first = old strip.triangles.size
  claim strip.triangles.size > first
  claim reading(result, slot.is_clockwise) == range_list(first, strip.triangles.size)

  :pocket(lining, upper, lower) = self else return add_sheet(slot, edit strip)
  rim = third_tip(slot.entry, slot.exit)
  above = Slot { ..slot, bottom: lining, is_clockwise: not slot.is_clockwise }
  below = Slot { ..slot, top: lining, is_clockwise: not slot.is_clockwise }
  if slot.is_clockwise {
    upper_pat = upper.fold(Slot { ..above, exit: rim }, edit strip)
    :pocket(upper_pat, lower.fold(Slot { ..below, entry: rim }, edit strip))
  } else {
    lower_pat = lower.fold(Slot { ..below, exit: rim }, edit strip)
    :pocket(upper.fold(Slot { ..above, entry: rim }, edit strip), lower_pat)
  }
}

fn add_sheet(slot: Slot, edit strip: Strip) -> Pat {
  triangle = strip.triangles.size

  // The paper turns over at each step along the strip, except where it goes on into the next pat.
  side: Side = if (triangle + slot.place) % 2 == 0 { :front } else { :back }
  (front, back) = if side == :front { (slot.top, slot.bottom) } else { (slot.bottom, slot.top) }
  strip.triangles.push(Triangle { front, back, loose_tip: slot.exit })
  :sheet(Panel { triangle, side })
}
