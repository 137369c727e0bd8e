// Finds the fewest moves that gather the ladybugs, for hints and for spotting a dead end.
import ./ladybugs { Leaf, Move, Position, every_move }
import ./strip { Panel }

// Enough of a position to tell it from any other in its puzzle, since one pat's outer panels fix
// how all the rest of the paper lies. The tests try that on every position.
data Summary { top: Panel, bottom: Panel, triangles: List<Int> }

fn summarize(position: Position) -> Summary {
  pat = position.hexagon.pats[0]
  Summary {
    top: pat.top(),
    bottom: pat.bottom(),
    triangles: position.perches.map(perch => perch.triangle),
  }
}

data Trail { end: Position, moves: List<Move> }

// Where these moves lead, or none if the layers refuse one of them.
spec fn destination(start: Position, moves: [Move], leaves: [Leaf]) -> Position? {
  last = moves.last() else return start
  (try destination(start, moves[..moves.size - 1], leaves)).after(last, leaves)
}

// A shortest solution from this position, or none if there's no solution.
pub fn solve(start: Position, leaves: [Leaf]) -> List<Move>? {
  // Every move is allowed, and together they gather the ladybugs.
  claim if result is some(moves) {
    destination(start, moves, leaves) is some(end) and end.is_gathered()
  }

  var waiting = Deque<Trail>(), seen = Set<Summary>()
  waiting.push_back(Trail { end: start, moves: [] })
  seen.add(summarize(start))
  while waiting.pop_front() is some(trail) {
    invariant every queued in waiting { destination(start, queued.moves, leaves) == queued.end }

    if trail.end.is_gathered() { return trail.moves }
    for move in every_move {
      end = trail.end.after(move, leaves) else continue
      summary = summarize(end)
      if seen.has(summary) { continue }
      seen.add(summary)
      waiting.push_back(Trail { end, moves: trail.moves + [move] })
    }
  }

  none
}
