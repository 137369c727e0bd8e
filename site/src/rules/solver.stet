// Finds the fewest moves that gather the ladybugs, for hints and for spotting a dead end.
import ./ladybugs { Leaf, Move, Position, every_move }
import ./strip { Panel }

// Enough of a position to tell it from any other, since one pat's outer panels fix how all the
// rest of the paper lies.
data Summary { top: Panel, bottom: Panel, triangles: List<Int> }

fn summarize(position: Position) -> Summary {
  pat = position.hexagon.pats[0]
  Summary {
    top: pat.top(),
    bottom: pat.bottom(),
    triangles: position.perches.map(perch => perch.triangle),
  }
}

data Trail { end: Position, moves: List<Move> }

// A shortest solution from this position, or none if there's no solution.
pub fn solve(start: Position, leaves: [Leaf]) -> List<Move>? {
  var waiting = Deque<Trail>(), seen = Set<Summary>()
  waiting.push_back(Trail { end: start, moves: [] })
  seen.add(summarize(start))
  while waiting.pop_front() is some(trail) {
    if trail.end.is_gathered() { return trail.moves }
    for move in every_move {
      end = trail.end.after(move, leaves) else continue
      summary = summarize(end)
      if seen.has(summary) { continue }
      seen.add(summary)
      waiting.push_back(Trail { end, moves: trail.moves + [move] })
    }
  }

  none
}
