// What the workshop says of a layout: whether it's a puzzle, and which of its leaves can be met.
import ./atlas { Folding, atlas_of }
import ./ladybugs { Ladybug, Leaf, Move, Perch }
import ./layout { Layout }
import ./solver { gathers, is_par, solve }
import ./strip { Panel }

pub type Verdict = empty | gathered | impossible | par(Int)

pub fn judge(layout: Layout) -> Verdict {
  spec start = layout.start()
  claim (result == :empty) == every ladybug: Ladybug { layout.seat_of(ladybug) is none }
  claim match result {
    :empty => true
    :gathered => start.is_gathered()
    :impossible => every moves: List<Move> { not gathers(start, moves, layout.leaves()) }
    :par(par) => par > 0 and is_par(start, layout.leaves(), par)
  }

  if layout.perches().is_empty() { return :empty }
  moves = solve(layout.start(), layout.leaves()) else return :impossible
  if moves.is_empty() { :gathered } else { :par(moves.size) }
}

// For each ladybug, the panels that some run of moves from the start presses her against, as if no
// win ended the game.
pub type Reach { panels: Map<Ladybug, Set<Panel>> }

pub fn Reach.new(layout: Layout) -> Reach {
  start = layout.start()
  atlas = atlas_of(start.hexagon, layout.leaves())
  Reach { panels: Map.of(start.perches, perch => (perch.ladybug, panels_met(atlas, perch))) }
}

pub fn Reach.has(self, ladybug: Ladybug, panel: Panel) -> Bool {
  @panels.get(ladybug) is some(met) and met.has(panel)
}

// Her panels in order along the strip, with the fronts first.
pub fn Reach.panels_of(self, ladybug: Ladybug) -> List<Panel> {
  met = @panels.get(ladybug) else return []
  met.keys().sorted_by(panel => (Int(panel.side), panel.triangle))
}

pub fn Reach.is_idle(self, leaf: Leaf) -> Bool { not @has(leaf.ladybug, leaf.panel) }

// Ladybugs never get in each other's way, so she can be followed by herself.
fn panels_met(atlas: [Folding], start: Perch) -> Set<Panel> {
  var found = Set<(Int, Perch)>(), met = Set<Panel>(), next = 0
  found.add((0, start))
  while next < found.size {
    (folding, perch) = copy found.key_at(next)
    hexagon = atlas[folding].hexagon
    for exit in atlas[folding].exits {
      found.add((exit.to, exit.landing(perch)))
      :pinch(pinch) = exit.move else continue
      for place in 0..6 {
        if hexagon.pats[place].bottom().triangle == perch.triangle {
          met.add(hexagon.pressed_against(place, pinch))
        }
      }
    }

    next += 1
  }

  met
}
