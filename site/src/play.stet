// The game that's being played.
import ./homemade
import ./motion { Motion }
import ./rules/game { Game }
import ./rules/grip { Grip, grip_at }
import ./rules/ladybugs { Move }
import ./rules/news { advice, report, trip_report }
import ./rules/plane { Point }
import ./rules/puzzles { Puzzle, puzzles }
import ./rules/recipe { Recipe }
import ./rules/solver { solve }
import ./rules/strip { Face }
import ./rules/trip
import ./saves
import ./scores

fn greeting(opened: Game) -> Text {
  if opened.move_count() > 0 {
    return "{opened.top_face(opened.position.hexagon).title} is on top."
  }

  if opened.set_aside is not none { return "Back at the start." }
  "Tap a glowing corner to pinch, or push it toward the center."
}

fn first_games() -> List<Game> {
  var playable = copy puzzles
  if saves.latest() is some(key) and homemade.find(key) is some(latest) { playable.push(latest) }
  playable.map(puzzle => saves.load_game(puzzle))
}

// The puzzle that was last played, unless it was won.
fn unfinished(among: [Game]) -> Int? {
  among.find_where(it => saves.latest() == it.puzzle.key() and not it.is_won())
}

// Every puzzle has its own game, so looking at another one loses nothing. After the twelve's comes
// that of the homemade puzzle that was opened last, and the others wait in the saves.
var games = first_games()
pub var puzzle_index = unfinished(@games) else scores.first_unsolved() else 0
var message = greeting(@games[@puzzle_index])

pub var hinted: Move? = none

// The pointer that's holding the paper.
var hand: (Int, Grip)? = none

pub live game = @games[@puzzle_index]
pub live top_face = @game.top_face(@game.position.hexagon)
pub live bottom_face = @game.bottom_face(@game.position.hexagon)

// The offer to take back a Restart stands whatever else is said, such as a hint.
pub live status = match @game.set_aside {
  some(attempt) =>
    "{@message} Undo will bring back {attempt.turns.size.with_noun("move", "moves")}."
  none => @message
}

live solution = solve(@game.position, @game.puzzle.leaves)
pub live is_stranded = @solution is none

pub live ways = trip.ways(@game)

// A win is celebrated once the paper has come to rest.
pub live is_celebrating = @game.is_won() and motion.current is none

// These are tried after every event in every page test.
tested claim @games.size == puzzles.size + @games.count(it => it.puzzle.recipe is not none)
  and every i, puzzle in puzzles { @games[i].puzzle == puzzle }

tested claim if @hinted is some(move) { @solution?.first() == move }

// Paper that's in motion is making an allowed move, to or from the game's position.
tested claim if motion.current is some(moving) {
  moving.from.after(moving.move, @game.puzzle.leaves) == moving.to
    and (moving.from == @game.position or moving.to == @game.position)
}

// Every change to the game ends with this, since a hint or a drag only suits the position it began
// in.
fn announce(news: Str) {
  @message = news
  @hinted = none
  @hand = none
}

// The motion that this move would make from here, or none if it can't be made.
fn motion_for(move: Move, progress: F64) -> Motion? {
  Motion { from: @game.position, to: try @game.preview(move), move, progress }
}

// Makes a move. One that has been dragged partway carries on from there.
pub fn make(move: Move, progress: F64 = 0.0) {
  started = motion_for(move, progress) else return
  before = copy @game
  @games[@puzzle_index].play(move)
  keep_moves(report(before, @game))
  motion.glide(started, if progress < 0.0 { -1.0 } else { 1.0 })
}

// Makes the trip to a face, if it can be chosen. The paper shows just its last move.
pub fn go_to(face: Face) {
  if not @ways.has(face) { return }
  before = copy @game
  trip.travel(edit @games[@puzzle_index], face)
  keep_moves(trip_report(before, @game))
  last = @game.turns.last() else panic("a trip has at least one move")
  motion.glide(Motion { from: last.from, to: @game.position, move: last.move, progress: 0.0 }, 1.0)
}

// Saves and announces the moves that have just been made, and scores a win.
fn keep_moves(news: Str) {
  saves.save_game(@game)
  announce(news)
  if @game.is_won() { saves.save_score(@game) }
}

pub fn undo() {
  if @game.set_aside is none { undo_move() } else { undo_restart() }
}

fn undo_move() {
  turn = copy @game.turns.last() else return
  finished = Motion { from: turn.from, to: @game.position, move: turn.move, progress: 1.0 }
  @games[@puzzle_index].undo()
  saves.save_game(@game)
  announce("Back one move. {@top_face.title} is on top.")
  motion.glide(finished, 0.0)
}

fn undo_restart() {
  @games[@puzzle_index].undo()
  saves.save_game(@game)
  announce(
    "Brought back {@game.move_count().with_noun("move", "moves")}. {@top_face.title} is on top."
  )
  motion.hold(none)
}

pub fn restart() {
  if @game.move_count() == 0 { return }
  @games[@puzzle_index].restart()
  saves.save_game(@game)
  open_puzzle(@puzzle_index)
}

pub fn open_puzzle(index: Int) {
  @puzzle_index = index
  announce(greeting(@game))
  motion.hold(none)
}

// Opens a homemade puzzle. Returns false, and changes nothing, if it has no par.
pub fn open_homemade(recipe: Recipe) -> Bool {
  puzzle = Puzzle.homemade(recipe) else return false
  @games.truncate(puzzles.size)
  @games.push(saves.load_game(puzzle))
  open_puzzle(puzzles.size)
  true
}

// The same, but it's also listed, and becomes the one that was last played. Its game isn't saved,
// since that could take back a move that another tab has just made in it.
pub fn add_homemade(recipe: Recipe) -> Bool {
  if not open_homemade(homemade.listed(recipe.layout) else recipe) { return false }
  homemade.add(@game.puzzle)
  saves.make_latest(@game.puzzle)
  true
}

// Leaves a puzzle that has been removed. If this tab missed that, the puzzle may be back already,
// under another name.
pub fn follow_list() {
  showing = copy @game.puzzle.recipe else return
  if homemade.listed(showing.layout) is some(recipe)
      and (recipe == showing or open_homemade(recipe)) {
    return
  }

  open_puzzle(scores.first_unsolved() else 0)
}

// Takes up the games as another tab has left them, so that the next move here doesn't erase its
// own.
pub fn load_games() {
  before = copy @game
  @games = @games.map(it => saves.load_game(it.puzzle))
  if @game != before { open_puzzle(@puzzle_index) }
}

pub fn hint() {
  moves = @solution else return
  move = moves.first() else return
  @hinted = move
  @message = advice(move, moves.size)
}

pub fn take_hold(pointer: Int, point: Point, slack: F64) {
  // A pointer that's pressed again was let go without the page hearing of it.
  drop_paper(pointer)
  if @hand is not none { return }
  @hand = grip_at(point, slack, @game).map(grip => (pointer, grip))
}

fn grip_of(pointer: Int) -> Grip? {
  (holder, grip) = try @hand
  if holder == pointer { grip } else { none }
}

pub fn drag(pointer: Int, point: Point) {
  var grip = grip_of(pointer) else return
  grip.drag_to(point)
  @hand = (pointer, grip)
  if grip.has_strayed { motion.hold(motion_for(grip.move, grip.progress)) }
}

pub fn let_go(pointer: Int) {
  grip = grip_of(pointer) else return
  if grip.would_finish() { make(grip.move, progress: grip.progress) } else { drop_paper(pointer) }
}

// Lets the paper spring back, without making the move.
pub fn drop_paper(pointer: Int) {
  grip = grip_of(pointer) else return
  @hand = none
  if grip.has_strayed and motion_for(grip.move, grip.progress) is some(held) {
    motion.glide(held, 0.0)
  }
}
