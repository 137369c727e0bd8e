// Moves, Undo, Restart and hints, in the game that's open.
import ./games
import ./hand
import ./motion { Motion }
import ./rules/ladybugs { Move }
import ./rules/news
import ./rules/solver { solve }
import ./rules/strip { Face }
import ./rules/trip
import ./saves

pub live game = games.current()
pub live top_face = @game.top_face()
pub live bottom_face = @game.bottom_face()

var message = news.greeting(@game)
pub live status = news.with_offer(@message, @game)

pub var hinted: Move? = none

live solution = solve(@game.position, @game.puzzle.leaves)
pub live is_stranded = @solution is none

pub live ways = trip.ways(@game)

// A win is celebrated once the paper has come to rest.
pub live is_celebrating = @game.is_won() and motion.current is none

// These are tried after every event in every page test.
tested claim if @hinted is some(move) { @solution?.first() == move }

// Paper that's in motion is making an allowed move, to or from the game's position.
tested claim if motion.current is some(moving) {
  moving.from.after(moving.move, @game.puzzle.leaves) == moving.to
    and (moving.from == @game.position or moving.to == @game.position)
}

// Every change to the game ends with this, since a hint or a drag only suits the position it began
// in.
fn announce(text: Str) {
  @message = text
  @hinted = none
  hand.lose_grip()
}

// Lays the paper flat and says where the game stands, when no one move has led there.
pub fn show_afresh() {
  announce(news.greeting(@game))
  motion.hold(none)
}

// The motion that this move would make from here, or none if it can't be made.
pub fn motion_for(move: Move, progress: F64) -> Motion? {
  Motion { from: @game.position, to: try @game.preview(move), move, progress }
}

// Makes a move. One that has been dragged partway carries on from there.
pub fn make(move: Move, progress: F64 = 0.0) {
  started = motion_for(move, progress) else return
  before = copy @game
  games.change(it => it.play(move))
  finish_moves(news.report(before, @game))
  motion.glide(started, if progress < 0.0 { -1.0 } else { 1.0 })
}

// Makes the trip to a face, if it can be chosen. The paper shows just its last move.
pub fn go_to(face: Face) {
  if not @ways.has(face) { return }
  before = copy @game
  games.change(it => trip.travel(edit it, face))
  finish_moves(news.trip_report(before, @game))
  last = @game.turns.last() else panic("a trip has at least one move")
  motion.glide(Motion { from: last.from, to: @game.position, move: last.move, progress: 0.0 }, 1.0)
}

// Announces the moves that have just been made, and scores a win.
fn finish_moves(report: Str) {
  announce(report)
  if @game.is_won() { saves.save_score(@game) }
}

pub fn undo() {
  if @game.set_aside is none { undo_move() } else { undo_restart() }
}

fn undo_move() {
  turn = copy @game.turns.last() else return
  finished = Motion { from: turn.from, to: @game.position, move: turn.move, progress: 1.0 }
  games.change(it => it.undo())
  announce(news.move_undone(@game))
  motion.glide(finished, 0.0)
}

fn undo_restart() {
  games.change(it => it.undo())
  announce(news.restart_undone(@game))
  motion.hold(none)
}

pub fn restart() {
  if @game.move_count() == 0 { return }
  games.change(it => it.restart())
  show_afresh()
}

pub fn hint() {
  moves = @solution else return
  move = moves.first() else return
  @hinted = move
  @message = news.advice(move, moves.size)
}
