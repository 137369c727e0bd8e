// What's about to happen and what just has, for the mirror and the status line.
import ./game { Game }
import ./hexagon { Hexagon, Pinch, Place }
import ./ladybugs { Ladybug, Move, Perch, Position, crossing }

// A step that a pinch would let a ladybug take, between two pats of the underside.
pub data Ride { key ladybug: Ladybug, from: Place, to: Place }

// Whether the ride takes this ladybug from the triangle that she's on to the one that she ends on.
spec fn foretells(ride: Ride, hexagon: Hexagon, perch: Perch, end: Perch) -> Bool {
  ride.ladybug == perch.ladybug
    and hexagon.pats[ride.from].bottom().triangle == perch.triangle
    and hexagon.pats[ride.to].bottom().triangle == end.triangle
}

pub fn rides(game: Game, pinch: Pinch) -> List<Ride> {
  spec now = game.position
  claim if game.preview(:pinch(pinch)) is none { result.is_empty() }

  // Every ladybug that the pinch would move is given a ride, and every ride comes true.
  claim if game.preview(:pinch(pinch)) is some(after) {
    every i, perch in now.perches {
      after.perches[i] == perch
        or any ride in result { foretells(ride, now.hexagon, perch, after.perches[i]) }
    }
  }

  claim if game.preview(:pinch(pinch)) is some(after) {
    every ride in result {
      any i, perch in now.perches { foretells(ride, now.hexagon, perch, after.perches[i]) }
    }
  }

  if game.preview(:pinch(pinch)) is none { return [] }
  hexagon = game.position.hexagon
  game.position.perches.filter_map(perch => {
    from = try crossing(hexagon, pinch, perch, game.puzzle.leaves)
    Ride { ladybug: perch.ladybug, from, to: pinch.partner(from) }
  })
}

// The new perches of the ladybugs that moved between two positions.
pub fn arrivals(before: Position, after: Position) -> List<Perch> {
  after.perches.filter(perch => not before.perches.has(perch))
}

pub fn names(ladybugs: [Ladybug]) -> Text {
  titles = ladybugs.map(ladybug => ladybug.title)
  if titles.size < 2 { return titles.join("") }
  "{titles[..titles.size - 1].join(", ")} and {titles[titles.size - 1]}"
}

expect names([:ruby]) == "Ruby" and names([:ruby, :skye, :plum]) == "Ruby, Skye and Plum"

// The ladybugs who have stepped across since `before`, even those who have stepped back again.
fn travelers(before: Game, after: Game) -> List<Ladybug> {
  on_the_way = after.turns[before.move_count()..].map(turn => turn.from) + [after.position]
  before.position.perches
    .filter(perch => on_the_way.any(position => not position.perches.has(perch)))
    .map(perch => perch.ladybug)
}

fn whats_on_top(game: Game) -> Text { "{game.top_face().title} is on top." }

// Says where a game stands, when it has just been opened or restarted.
pub fn greeting(game: Game) -> Text {
  if game.move_count() > 0 { return whats_on_top(game) }
  if game.set_aside is not none { return "Back at the start." }
  "Tap a glowing corner to pinch, or push it toward the center."
}

// The offer to take back a Restart stands whatever else is said, such as a hint.
pub fn with_offer(message: Str, game: Game) -> Text {
  attempt = game.set_aside else return message
  "{message} Undo will bring back {attempt.turns.size.with_noun("move", "moves")}."
}

pub fn move_undone(game: Game) -> Text { "Back one move. {whats_on_top(game)}" }

pub fn restart_undone(game: Game) -> Text {
  "Brought back {game.move_count().with_noun("move", "moves")}. {whats_on_top(game)}"
}

// Says what the moves since `before` did.
pub fn report(before: Game, after: Game) -> Text {
  top = after.top_face()
  var text = if before.chart.has_found(top) {
    whats_on_top(after)
  } else {
    "You found {top.title}!"
  }

  crossers = travelers(before, after)
  if not crossers.is_empty() { text += " {names(crossers)} stepped across." }
  if not after.is_won()
      and after.position.perches.all(perch => after.position.is_underneath(perch)) {
    text += " They’re all underneath, so turn it over."
  }

  text
}

// The same, after listing those moves.
pub fn trip_report(before: Game, after: Game) -> Text {
  steps = after.turns[before.move_count()..].map(turn => step_name(turn.move))
  "{steps.join(", ")}. {report(before, after)}"
}

fn step_name(move: Move) -> Text {
  if move is :pinch(pinch) { pinch.mark() } else { "Turn over" }
}

pub fn advice(move: Move, moves_left: Int) -> Text {
  step = match move {
    :pinch(pinch) => "Pinch a {pinch.mark()} corner."
    :turn_over => "Turn it over."
  }

  "{step} You can finish in {moves_left.with_noun("move", "moves")}."
}
