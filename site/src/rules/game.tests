import ./puzzles { puzzles }

test "a move that the layers refuse isn't counted" {
  var game = Game(puzzles[0])
  game.play(:pinch(:down))
  expect game == Game(puzzles[0])
}

test "undoing every move brings back the start" (moves: List<Move>) {
  var game = Game(puzzles[5])
  for move in moves { game.play(move) }
  for _ in moves { game.undo() }
  expect game.position == puzzles[5].start() and game.move_count() == 0
}

type Step = play(Move) | undo | restart

test "a game is always where its kept moves lead, and resumes just as it was" (
  choice: u8,
  steps: List<Step>,
) {
  puzzle = puzzles[Int(choice) % puzzles.size]
  var game = Game(puzzle), kept = List<Move>(), offered = List<Move>()
  for step in steps {
    match step {
      :play(move) => {
        game.play(move)
        if replay(puzzle, kept + [move]) is not none {
          kept.push(move)
          offered.clear()
        }
      }
      :undo => {
        game.undo()
        if offered.is_empty() { _ = kept.pop() } else { kept = replace(edit offered, []) }
      }
      :restart => {
        game.restart()
        if not kept.is_empty() { offered = replace(edit kept, []) }
      }
    }

    expect replay(puzzle, kept) == game.position and game.move_count() == kept.size
    expect Game.resume(puzzle, game.progress()) == game
  }
}

fn replay(puzzle: Puzzle, moves: [Move]) -> Position? {
  var position = puzzle.start()
  for move in moves {
    if position.is_gathered() { return none }
    position = try position.after(move, puzzle.leaves)
  }

  position
}

test "a face stays found after a restart" {
  var game = Game(puzzles[0])
  game.play(:pinch(:up))
  game.restart()
  expect game.position == puzzles[0].start() and game.move_count() == 0
  expect game.chart.has_found(:rose)
}

expect [5, 6, 10, 11].map(moves => stars(moves, 5)) == [3, 2, 2, 1]
