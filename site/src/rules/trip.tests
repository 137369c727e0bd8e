import ./game { Progress }
import ./helpers {
  Placing, every_folding, every_game, game_after, layout_of, moves_spelled, played,
}
import ./puzzles { Puzzle, puzzles }
import ./recipe { Recipe }

fn with_every_face_found(game: Game) -> Game {
  walked = game.chart.faces().map(face => (face, Face.daisy))
  Game.resume(game.puzzle, Progress { ..game.progress(), walked })
}

// The first of the shortest ways, by trying every run of one move, then of two, and so on. Runs of
// one length go in the order that settles ties: ▲, then ▼, then turning over.
fn slow_way(game: Game, face: Face) -> List<Move> {
  var runs: List<(List<Move>, Hexagon)> = [([], game.position.hexagon)]
  loop {
    var longer = List<(List<Move>, Hexagon)>()
    for (moves, hexagon) in runs {
      if game.strip.face_on(hexagon.pats[3].top()) == face { return moves }
      if hexagon.flexed(:up) is some(next) { longer.push((moves + moves_spelled("A"), next)) }
      if hexagon.flexed(:down) is some(next) { longer.push((moves + moves_spelled("V"), next)) }
      longer.push((moves + moves_spelled("T"), hexagon.turned()))
    }

    runs = longer
  }
}

test "only a found face that isn't on top has a way, and none has after a win" {
  expect ways(game_after(1, "")).keys() == [:clover]
  expect Set.of(ways(game_after(1, "A")).keys()) == Set.of([Face.daisy, Face.clover])
  expect ways(game_after(1, "AV")).is_empty()
}

test "a tie goes to ▼ before turning over" {
  expect ways(game_after(6, "AA")).get(:clover) == moves_spelled("VAA")
}

test "a trip that gathers the ladybugs on the way stops there" {
  var game = game_after(3, "AVV")
  expect ways(game).get(:daisy) == moves_spelled("AVV")
  travel(edit game, :daisy)
  expect game.is_won() and game == game_after(3, "AVVAV")
}

// A puzzle on each paper. In puzzles 1 and 2, wins bar the way to most foldings.
fn one_of_each_paper() -> List<Puzzle> {
  layout = layout_of(:three, [
    Placing { ladybug: :ruby, on: 3, leaves: "F4 F5 B5" },
    Placing { ladybug: :sunny, on: 4 },
    Placing { ladybug: :skye, on: 9 },
  ])
  smallest = Puzzle.homemade(Recipe { layout, name: "Three faces" }) else panic("it has no par")
  [smallest, puzzles[3], puzzles[5], puzzles[6], puzzles[9], puzzles[10]]
}

test "however any paper lies, the way to each face is the first of the shortest" {
  set_time_limit(120s)
  puzzle = one_of_each_paper()[each(0..6)]
  var tried = Set<Hexagon>()
  for reached in every_game(puzzle) {
    if reached.is_won() or not tried.add(reached.position.hexagon) { continue }
    game = with_every_face_found(reached)
    others = game.chart.faces().filter(face => face != game.top_face())
    expect ways(game) == Map.of(others, face => (face, slow_way(game, face)))
  }

  expect tried.size == every_folding(puzzle.start().hexagon).size
}

test "a trip is the same as making its moves by hand, and Undo takes them back in turn" (
  choice: u8,
  moves: List<Move>,
  face: Face,
) {
  before = Game.resume(puzzles[Int(choice) % puzzles.size], Progress { moves })
  var by_hand: List<Game> = [before]
  if before.chart.has_found(face) {
    for move in slow_way(before, face) {
      if by_hand[by_hand.size - 1].is_won() { break }
      by_hand.push(played(by_hand[by_hand.size - 1], move))
    }
  }

  var game = copy before
  travel(edit game, face)
  expect by_hand.last() == game
  for expected in by_hand.reversed() {
    expect game.position == expected.position and game.turns == expected.turns
    game.undo()
  }
}
