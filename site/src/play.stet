// The game that's being played.
import ./rules/game { Game }
import ./rules/ladybugs { Move }
import ./rules/puzzles { puzzles }

pub var game = Game(puzzles[0])

pub live top_face = @game.top_face(@game.position.hexagon)
pub live bottom_face = @game.bottom_face(@game.position.hexagon)

pub fn make(move: Move) { @game.play(move) }

pub fn undo() { @game.undo() }

pub fn restart() { @game.restart() }
