// One attempt at a puzzle: where things stand, the moves so far, and what's been discovered.
import json { Json }
import ./chart { Chart }
import ./hexagon { Pinch }
import ./ladybugs { Move, Position, touches_her_leaf }
import ./pat { pierced }
import ./puzzles { Puzzle }
import ./solver { destination, gathers, is_par }
import ./strip { Face, Strip }

// A move, and the position that it was made from.
pub data Turn { from: Position, move: Move }

// A game's turns, and where they led.
pub data Attempt { turns: List<Turn>, position: Position }

// `set_aside` is what Restart took back, which Undo can bring back until the next move.
pub type Game {
  pub readonly puzzle: Puzzle,
  pub readonly strip: Strip,
  pub readonly position: Position,
  pub readonly chart: Chart,
  pub readonly turns: List<Turn>,
  pub readonly set_aside: Attempt?,
}
  // The strip is the puzzle's own, which is the one that gets printed, and it never changes.
  claim @strip == @puzzle.strip()
  claim every method { @puzzle == old @puzzle and @strip == old @strip }
  claim keeps_the_rules(@turns, @position, @puzzle, @strip)
  claim if @set_aside is some(attempt) {
    @turns.is_empty()
      and not attempt.turns.is_empty()
      and keeps_the_rules(attempt.turns, attempt.position, @puzzle, @strip)
  }

// The hexagon is always folded from the whole strip. The position is where the turns lead from the
// puzzle's start, each was allowed, and none was taken after a win.
spec fn keeps_the_rules(turns: [Turn], position: Position, puzzle: Puzzle, strip: Strip) -> Bool {
  position.hexagon.triangle_count == strip.triangles.size
    and (every turn in turns { turn.from.hexagon.triangle_count == strip.triangles.size })
    and position_after(0, turns, position) == puzzle.start()
    and (every turn in turns { not turn.from.is_gathered() })
    and every i, turn in turns {
      turn.from.after(turn.move, puzzle.leaves) == some(position_after(i + 1, turns, position))
    }
}

// Where things stood when this many of the turns had been taken.
spec fn position_after(count: Int, turns: [Turn], latest: Position) -> Position {
  if 0 <= count < turns.size { turns[count].from } else { latest }
}

pub fn Game.new(puzzle: Puzzle) -> Game {
  claim result.puzzle == puzzle and result.turns.is_empty() and result.set_aside is none
  claim every face: Face { result.chart.has_found(face) == (face is :daisy | :clover) }

  Game {
    puzzle,
    strip: puzzle.strip(),
    position: puzzle.start(),
    chart: Chart(puzzle.design),
    turns: [],
    set_aside: none,
  }
}

// What's saved of a game. It has no positions, so nothing that's read back can break the rules.
pub data Progress {
  moves: List<Move> = [],
  walked: List<(Face, Face)> = [],
  set_aside: List<Move> = [],
}

pub Progress is Json { is_saved = true }

pub fn Game.progress(self) -> Progress {
  Progress {
    moves: @turns.map(turn => turn.move),
    walked: @chart.walked,
    set_aside: @set_aside.map(attempt => attempt.turns.map(turn => turn.move)) else [],
  }
}

pub fn Game.resume(puzzle: Puzzle, progress: Progress) -> Game {
  claim result.puzzle == puzzle

  var chart = Chart(puzzle.design)
  for (top, bottom) in progress.walked { chart.visit(top, bottom) }
  var game = Game { ..Game(puzzle), chart }
  for move in progress.set_aside { game.play(move) }
  game.restart()
  for move in progress.moves { game.play(move) }
  game
}

pub fn Game.move_count(self) -> Int { @turns.size }

pub fn Game.can_undo(self) -> Bool { not @turns.is_empty() or @set_aside is not none }

pub fn Game.is_won(self) -> Bool {
  claim result == every perch in @position.perches {
    any pat in @position.hexagon.pats { pierced(pat)[0].triangle == perch.triangle }
  }

  @position.is_gathered()
}

pub fn Game.top_face(self) -> Face { @position.hexagon.top_face(@strip) }

pub fn Game.bottom_face(self) -> Face { @position.hexagon.bottom_face(@strip) }

// Where a move would lead, or none if the game is won or the layers don't allow it.
pub fn Game.preview(self, move: Move) -> Position? {
  claim if @is_won() { result is none } else { result == @position.after(move, @puzzle.leaves) }

  if @is_won() { none } else { @position.after(move, @puzzle.leaves) }
}

// The face that a pinch would bring to the top, or none if it can't be made.
pub fn Game.opens(self, pinch: Pinch) -> Face? {
  claim (result is none) == (@preview(:pinch(pinch)) is none)

  (try @preview(:pinch(pinch))).hexagon.top_face(@strip)
}

pub fn Game.play(edit self, move: Move) {
  claim match old @preview(move) {
    some(after) => @position == after
      and @turns == old @turns + [Turn { from: old @position, move }]
      and @set_aside is none
    none => identical(self, old self)
  }

  // The map gains the two faces that the move shows, and no others.
  claim if old @preview(move) is some(after) {
    every face: Face {
      @chart.has_found(face)
        == ((old @chart).has_found(face)
          or face == after.hexagon.top_face(@strip)
          or face == after.hexagon.bottom_face(@strip))
    }
  }

  after = @preview(move) else return
  @chart.visit(after.hexagon.top_face(@strip), after.hexagon.bottom_face(@strip))
  @set_aside = none
  @turns.push(Turn { from: replace(edit @position, after), move })
}

// Undoing and restarting both leave the map as it is, since the player has still seen those faces.
pub fn Game.undo(edit self) {
  claim match (old @set_aside, (old @turns).last()) {
    (some(attempt), _) => @position == attempt.position and @turns == attempt.turns
    (none, some(last)) => @position == last.from and @turns + [last] == old @turns
    (none, none) => identical(self, old self)
  }

  claim @chart == old @chart and @set_aside is none

  if @set_aside.take() is some(attempt) {
    @turns = attempt.turns
    @position = attempt.position
  } else if @turns.pop() is some(turn) {
    @position = turn.from
  }
}

pub fn Game.restart(edit self) {
  claim @position == @puzzle.start() and @turns.is_empty()
  claim @chart == old @chart
  claim if (old @turns).is_empty() { identical(self, old self) }

  first = copy @turns.first() else return
  @set_aside = Attempt {
    turns: replace(edit @turns, []),
    position: replace(edit @position, first.from),
  }
}

// However often Restart is pressed, one Undo leaves the game and its map exactly as they were.
pub proof fn restart_loses_nothing(game: Game) {
  claim identical(restarted(restarted(game)), restarted(game))
  claim if game.move_count() > 0 { identical(undone(restarted(game)), game) }
}

fn restarted(game: Game) -> Game {
  var after = copy game
  after.restart()
  after
}

fn undone(game: Game) -> Game {
  var after = copy game
  after.undo()
  after
}

// All through any game, each ladybug that the puzzle began with is still there.
pub proof fn no_ladybug_is_lost(game: Game, count: Int) {
  require 0 <= count <= game.turns.size

  spec perches = position_after(count, game.turns, game.position).perches
  spec at_first = position_after(0, game.turns, game.position).perches
  claim perches.size == at_first.size
  claim every i, perch in perches { perch.ladybug == at_first[i].ladybug }

  if count > 0 { no_ladybug_is_lost(game, count - 1) }
}

// In no turn of any game has a ladybug moved, except in a pinch and onto a leaf that she touched.
pub proof fn no_ladybug_jumps(game: Game, index: Int) {
  require 0 <= index < game.turns.size

  spec turn = game.turns[index]
  spec after = position_after(index + 1, game.turns, game.position)
  claim every i, perch in turn.from.perches {
    after.perches[i] == perch
      or (turn.move is :pinch(_)
        and touches_her_leaf(after.hexagon, game.puzzle.leaves, perch, after.perches[i].triangle))
  }
}

// No game of a homemade puzzle is won in fewer moves than its par.
pub proof fn no_game_beats_par(game: Game) {
  claim if game.puzzle.start() returns _ and game.puzzle.recipe is not none and game.is_won() {
    game.move_count() >= game.puzzle.par
  }

  moves = game.progress().moves
  moves_lead_there(game, moves, moves.size)
  prove if game.puzzle.recipe is not none {
    is_par(game.puzzle.start(), game.puzzle.leaves, game.puzzle.par)
  }
}

proof fn moves_lead_there(game: Game, moves: [Move], count: Int) {
  require moves == game.turns.map(turn => turn.move) and 0 <= count <= moves.size
  claim destination(game.puzzle.start(), moves[..count], game.puzzle.leaves)
    == some(position_after(count, game.turns, game.position))

  if count > 0 { moves_lead_there(game, moves, count - 1) }
}

// Par earns three stars, up to twice par earns two, and any solution earns one.
pub fn stars(moves: Int, par: Int) -> Int {
  if moves <= par { 3 } else if moves <= 2 * par { 2 } else { 1 }
}
