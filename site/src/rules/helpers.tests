import random
import ./design { Design }
import ./game { Game, Progress }
import ./hexagon { Hexagon, Pinch }
import ./ladybugs { Ladybug, Leaf, Move, Position, every_move }
import ./layout { Layout, Paper }
import ./pat { Pat }
import ./puzzles { Puzzle, puzzles }
import ./strip { Face, Panel, Side }

// All 64 designs that have from three to seven faces.
pub fn every_design() -> List<Design> {
  var designs = List<Design>()
  for pockets in 1..=5 { designs.append(designs_lined_with(Face.all[2..2 + pockets])) }
  designs
}

fn designs_lined_with(faces: [Face]) -> List<Design> {
  lining = faces.first() else return [:sheet]
  var designs = List<Design>()
  for split in 1..=faces.size {
    for upper in designs_lined_with(faces[1..split]) {
      for lower in designs_lined_with(faces[split..]) {
        designs.push(:pocket(lining, upper, lower))
      }
    }
  }

  designs
}

// Every way that this hexagon can come to lie.
pub fn every_folding(start: Hexagon) -> List<Hexagon> {
  var found: List<Hexagon> = [start], next = 0
  while next < found.size {
    for after in [some(found[next].turned()), found[next].flexed(:up), found[next].flexed(:down)] {
      if after is some(hexagon) and not found.has(hexagon) { found.push(hexagon) }
    }

    next += 1
  }

  found
}

// Every position that the paper can reach in this puzzle, including those past a win.
pub fn every_position(puzzle: Puzzle) -> List<Position> {
  var found = Set.of([puzzle.start()]), next = 0
  while next < found.size {
    for move in every_move {
      if found.key_at(next).after(move, puzzle.leaves) is some(position) { found.add(position) }
    }

    next += 1
  }

  found.into_list()
}

// A game for each position that a player can reach.
pub fn every_game(puzzle: Puzzle) -> List<Game> {
  var games: List<Game> = [Game(puzzle)], seen = Set.of([puzzle.start()]), next = 0
  while next < games.size {
    for move in every_move {
      after = played(games[next], move)
      if seen.add(after.position) { games.push(after) }
    }

    next += 1
  }

  games
}

pub fn played(take game: Game, move: Move) -> Game {
  var after = game
  after.play(move)
  after
}

// The upper panel of each sheet, from the top of the pat down.
pub fn layers(pat: Pat) -> List<Panel> {
  match pat {
    :sheet(up) => [up]
    :pocket(upper, lower) => layers(upper) + layers(lower)
  }
}

// The panel that the workshop calls by this name, such as "F7".
pub fn panel_named(name: Str) -> Panel {
  number = name[1..].to_int() else panic("{name} has no number")
  Panel { triangle: number - 1, side: if name.starts_with("F") { :front } else { :back } }
}

// A ladybug, her triangle counting from 1, and the names of her leaves' panels.
pub data Placing { ladybug: Ladybug, on: Int, leaves: Text = "" }

pub fn layout_of(paper: Paper, placings: [Placing]) -> Layout {
  var layout = Layout(paper)
  for placing in placings {
    layout.seat(placing.ladybug, placing.on - 1)
    for name in placing.leaves.words() {
      leaf = Leaf { ladybug: placing.ladybug, panel: panel_named(name) }
      layout.add_leaf(leaf) catch _ { panic("{name} was refused") }
    }
  }

  layout
}

// Two layouts for the fan, with every ladybug and leaf that the limits allow. The first has a par
// of 25, and the second can't be gathered. test/largest.mjs has longer searches than theirs.
pub const full_with_par: List<Placing> = [
  Placing { ladybug: :ruby, on: 12, leaves: "F6 F10 F11 F17 B13" },
  Placing { ladybug: :sunny, on: 16, leaves: "F4 F8 F9 F14 B7" },
  Placing { ladybug: :skye, on: 15, leaves: "F1 F15 F18 F21 B11" },
  Placing { ladybug: :plum, on: 17, leaves: "F5 F13 F16 F19 F20" },
]

pub const full_without_par: List<Placing> = [
  Placing { ladybug: :ruby, on: 12, leaves: "F19 B9 B13 B16 B17" },
  Placing { ladybug: :sunny, on: 14, leaves: "F8 F9 B2 B7 B11" },
  Placing { ladybug: :skye, on: 8, leaves: "F1 F4 F18 B5 B19" },
  Placing { ladybug: :plum, on: 13, leaves: "F2 F16 B10 B20 B21" },
]

pub fn every_panel(paper: Paper) -> List<Panel> {
  List.filled_by(2 * paper.triangle_count, i => Panel { triangle: i / 2, side: Side.all[i % 2] })
}

// Any ladybugs anywhere, with leaves anywhere.
pub fn random_layout(paper: Paper, seed: u32) -> Layout {
  var dice = random.new(seed), layout = Layout(paper)
  panels = every_panel(paper)
  for ladybug in Ladybug.all {
    if dice.below(3) == 0 { continue }
    layout.seat(ladybug, dice.below(paper.triangle_count))
    for _ in 0..dice.below(8) {
      layout.add_leaf(Leaf { ladybug, panel: panels[dice.below(panels.size)] }) catch _ {}
    }
  }

  layout
}

// A is the ▲ pinch, V is the ▼ pinch, and T turns the paper over.
pub fn moves_spelled(letters: Str) -> List<Move> {
  var moves = List<Move>()
  for letter in letters.chars {
    moves.push(match letter {
      'A' => :pinch(:up)
      'V' => :pinch(:down)
      'T' => :turn_over
      else => panic("{letter} isn't a move")
    })
  }

  moves
}

// The game of one of the twelve, counting from 1, after these moves.
pub fn game_after(number: Int, letters: Str) -> Game {
  Game.resume(puzzles[number - 1], Progress { moves: moves_spelled(letters) })
}
