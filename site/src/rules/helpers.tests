import ./design { Design }
import ./hexagon { Hexagon, Pinch }
import ./ladybugs { Ladybug, Leaf, Position, every_move }
import ./layout { Layout, Paper }
import ./pat { Pat }
import ./puzzles { Puzzle }
import ./strip { Face, Panel }

// All 64 designs that have from three to seven faces.
pub fn every_design() -> List<Design> {
  var designs = List<Design>()
  for pockets in 1..=5 { designs.append(designs_lined_with(Face.all[2..2 + pockets])) }
  designs
}

fn designs_lined_with(faces: [Face]) -> List<Design> {
  lining = faces.first() else return [:sheet]
  var designs = List<Design>()
  for split in 1..=faces.size {
    for upper in designs_lined_with(faces[1..split]) {
      for lower in designs_lined_with(faces[split..]) {
        designs.push(:pocket(lining, upper, lower))
      }
    }
  }

  designs
}

// Every way that this hexagon can come to lie.
pub fn every_folding(start: Hexagon) -> List<Hexagon> {
  var found: List<Hexagon> = [start], next = 0
  while next < found.size {
    for after in [some(found[next].turned()), found[next].flexed(:up), found[next].flexed(:down)] {
      if after is some(hexagon) and not found.has(hexagon) { found.push(hexagon) }
    }

    next += 1
  }

  found
}

// Every position that the paper can reach in this puzzle, including those past a win.
pub fn every_position(puzzle: Puzzle) -> List<Position> {
  var found = Set.of([puzzle.start()]), next = 0
  while next < found.size {
    for move in every_move {
      if found.key_at(next).after(move, puzzle.leaves) is some(position) { found.add(position) }
    }

    next += 1
  }

  found.into_list()
}

// The upper panel of each sheet, from the top of the pat down.
pub fn layers(pat: Pat) -> List<Panel> {
  match pat {
    :sheet(up) => [up]
    :pocket(upper, lower) => layers(upper) + layers(lower)
  }
}

// The panel that the ticket and the workshop call by this name, such as "F7".
pub fn panel_named(name: Str) -> Panel {
  number = name[1..].to_int() else panic("{name} has no number")
  Panel { triangle: number - 1, side: if name.starts_with("F") { :front } else { :back } }
}

// A ladybug, her triangle counting from 1, and the names of her leaves' panels.
pub data Placing { ladybug: Ladybug, on: Int, leaves: Text = "" }

pub fn layout_of(paper: Paper, placings: [Placing]) -> Layout {
  var layout = Layout(paper)
  for placing in placings {
    layout.seat(placing.ladybug, placing.on - 1)
    for name in placing.leaves.words() {
      leaf = Leaf { ladybug: placing.ladybug, panel: panel_named(name) }
      layout.add_leaf(leaf) catch _ { panic("{name} was refused") }
    }
  }

  layout
}
