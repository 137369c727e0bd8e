import ./puzzles { puzzles }

test "a move that the layers refuse isn't counted" {
  var game = Game(puzzles[0])
  game.play(:pinch(:down))
  expect game == Game(puzzles[0])
}

test "undoing every move brings back the start" (moves: List<Move>) {
  var game = Game(puzzles[5])
  for move in moves { game.play(move) }
  for _ in moves { game.undo() }
  expect game.position == puzzles[5].start() and game.move_count() == 0
}

test "a face stays found after a restart" {
  var game = Game(puzzles[0])
  game.play(:pinch(:up))
  game.restart()
  expect game.position == puzzles[0].start() and game.move_count() == 0
  expect game.chart.has_found(:rose)
}

expect [5, 6, 10, 11].map(moves => stars(moves, 5)) == [3, 2, 2, 1]
