// One attempt at a puzzle: where things stand, the moves so far, and what's been discovered.
import ./chart { Chart }
import ./hexagon { Hexagon, Pinch }
import ./ladybugs { Move, Position }
import ./puzzles { Puzzle }
import ./strip { Face, Strip }

// A move, and the position that it was made from.
pub data Turn { from: Position, move: Move }

pub type Game {
  pub readonly puzzle: Puzzle,
  pub readonly strip: Strip,
  pub readonly position: Position,
  pub readonly chart: Chart,
  pub readonly turns: List<Turn>,
}

pub fn Game.new(puzzle: Puzzle) -> Game {
  Game {
    puzzle,
    strip: puzzle.strip(),
    position: puzzle.start(),
    chart: Chart(puzzle.design),
    turns: [],
  }
}

pub fn Game.move_count(self) -> Int { @turns.size }

pub fn Game.is_won(self) -> Bool { @position.is_gathered() }

pub fn Game.top_face(self, hexagon: Hexagon) -> Face { @strip.face_on(hexagon.pats[0].top()) }

pub fn Game.bottom_face(self, hexagon: Hexagon) -> Face { @strip.face_on(hexagon.pats[0].bottom()) }

// Where a move would lead, or none if the layers don't allow it.
pub fn Game.preview(self, move: Move) -> Position? { @position.after(move, @puzzle.leaves) }

// The face that a pinch would bring to the top, or none if the layers don't allow it.
pub fn Game.opens(self, pinch: Pinch) -> Face? { @top_face(try @position.hexagon.flexed(pinch)) }

pub fn Game.play(edit self, move: Move) {
  claim match old @preview(move) {
    some(after) =>
      @position == after and @turns == old @turns + [Turn { from: old @position, move }]
    none => identical(self, old self)
  }

  claim @strip == old @strip and @puzzle == old @puzzle

  after = @preview(move) else return
  @chart.visit(@top_face(after.hexagon), @bottom_face(after.hexagon))
  @turns.push(Turn { from: replace(edit @position, after), move })
}

// Undoing and restarting both leave the map as it is, since the player has still seen those faces.
pub fn Game.undo(edit self) {
  turn = @turns.pop() else return
  @position = turn.from
}

pub fn Game.restart(edit self) {
  @position = @puzzle.start()
  @turns.clear()
}

// Par earns three stars, up to twice par earns two, and any solution earns one.
pub fn stars(moves: Int, par: Int) -> Int {
  if moves <= par { 3 } else if moves <= 2 * par { 2 } else { 1 }
}
