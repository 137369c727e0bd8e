import ./design { Design }
import ./hexagon { Hexagon, Pinch }
import ./ladybugs { Position, every_move }
import ./pat { Pat }
import ./puzzles { Puzzle }
import ./strip { Face, Panel }

// All 64 designs that have from three to seven faces.
pub fn every_design() -> List<Design> {
  var designs = List<Design>()
  for pockets in 1..=5 { designs.append(designs_lined_with(Face.all[2..2 + pockets])) }
  designs
}

fn designs_lined_with(faces: [Face]) -> List<Design> {
  lining = faces.first() else return [:sheet]
  var designs = List<Design>()
  for split in 1..=faces.size {
    for upper in designs_lined_with(faces[1..split]) {
      for lower in designs_lined_with(faces[split..]) {
        designs.push(:pocket(lining, upper, lower))
      }
    }
  }

  designs
}

// Every way that this hexagon can come to lie.
pub fn every_folding(start: Hexagon) -> List<Hexagon> {
  var found: List<Hexagon> = [start], next = 0
  while next < found.size {
    for after in [some(found[next].turned()), found[next].flexed(:up), found[next].flexed(:down)] {
      if after is some(hexagon) and not found.has(hexagon) { found.push(hexagon) }
    }

    next += 1
  }

  found
}

// Every position that the paper can reach in this puzzle, including those past a win.
pub fn every_position(puzzle: Puzzle) -> List<Position> {
  var found = Set.of([puzzle.start()]), next = 0
  while next < found.size {
    for move in every_move {
      if found.key_at(next).after(move, puzzle.leaves) is some(position) { found.add(position) }
    }

    next += 1
  }

  found.into_list()
}

// The upper panel of each sheet, from the top of the pat down.
pub fn layers(pat: Pat) -> List<Panel> {
  match pat {
    :sheet(up) => [up]
    :pocket(upper, lower) => layers(upper) + layers(lower)
  }
}
