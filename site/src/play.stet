// The game that's being played.
import ./motion { Motion }
import ./rules/game { Game }
import ./rules/ladybugs { Move }
import ./rules/puzzles { puzzles }

pub var game = Game(puzzles[0])

pub live top_face = @game.top_face(@game.position.hexagon)
pub live bottom_face = @game.bottom_face(@game.position.hexagon)

// The motion that this move would make from here, or none if the layers don't allow it.
pub fn motion_for(move: Move, progress: F64) -> Motion? {
  Motion { from: @game.position, to: try @game.preview(move), move, progress }
}

// Makes a move. One that has been dragged partway carries on from there.
pub fn make(move: Move, progress: F64 = 0.0) {
  started = motion_for(move, progress) else return
  @game.play(move)
  motion.glide(started, if progress < 0.0 { -1.0 } else { 1.0 })
}

pub fn undo() {
  turn = copy @game.turns.last() else return
  finished = Motion { from: turn.from, to: @game.position, move: turn.move, progress: 1.0 }
  @game.undo()
  motion.glide(finished, 0.0)
}

pub fn restart() {
  @game.restart()
  motion.hold(none)
}
