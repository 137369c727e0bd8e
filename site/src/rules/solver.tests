import ./helpers { every_position }
import ./ladybugs { every_move }
import ./puzzles { Puzzle, puzzles }

// The fewest moves to a win from each position that has one. Unlike the solver, this works back
// from the wins, and compares whole positions.
fn distances(puzzle: Puzzle) -> Map<Position, Int> {
  positions = every_position(puzzle)
  var known = Map<Position, Int>(), distance = 0
  var newest = positions.filter(position => position.is_gathered())
  while not newest.is_empty() {
    for position in newest { known[position] = distance }
    distance += 1
    newest = positions.filter(
      position => not known.has(position)
        and every_move.any(
          move => position.after(move, puzzle.leaves) is some(next) and known.has(next)
        )
    )
  }

  known
}

// There are some 19,000 positions, so each puzzle's are dealt into shares that run side by side.
const shares = 4

test "from every position of every puzzle, the solver finds a shortest way, or rightly gives up" {
  set_time_limit(120s)
  (puzzle, share) = (puzzles[each(0..puzzles.size)], each(0..shares))
  (positions, known) = (every_position(puzzle), distances(puzzle))
  expect known.get(puzzle.start()) == puzzle.par
  for i in share..positions.size by shares {
    expect solve(positions[i], puzzle.leaves)?.size == known.get(positions[i])
  }
}
