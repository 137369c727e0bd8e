// Trips, which go back to a face that's been found by the fewest moves.
import ./game { Game }
import ./hexagon { Hexagon }
import ./ladybugs { Leaf, Move, Position }
import ./solver { destination, routes_from }
import ./strip { Face }

// Whether the layers allow these moves, and they bring the face to the top.
spec fn leads_to(game: Game, moves: [Move], face: Face) -> Bool {
  destination(game.position, moves, game.puzzle.leaves) is some(end)
    and has_on_top(game, end.hexagon, face)
}

spec fn has_on_top(game: Game, hexagon: Hexagon, face: Face) -> Bool {
  panel = hexagon.pats[0].top()
  game.strip.triangles.get(panel.triangle) is some(triangle)
    and face == if panel.side == :front { triangle.front } else { triangle.back }
}

spec fn may_be_chosen(game: Game, face: Face) -> Bool {
  not game.is_won()
    and game.chart.has_found(face)
    and not has_on_top(game, game.position.hexagon, face)
}

// The way to each face that can be chosen.
pub fn ways(game: Game) -> Map<Face, List<Move>> {
  claim every face, way in result { may_be_chosen(game, face) and leads_to(game, way, face) }

  // Whatever moves would bring such a face to the top, it has a way that's no longer.
  claim every face: Face {
    every other: List<Move> {
      if may_be_chosen(game, face) and leads_to(game, other, face) {
        result.get(face) is some(way) and way.size <= other.size
      }
    }
  }

  // The ladybugs have no say in the way, so the search leaves them out.
  bare = Position { hexagon: game.position.hexagon, perches: [] }
  routes = routes_from(bare, [])
  prove every moves: List<Move> {
    destination(game.position, moves, game.puzzle.leaves)?.hexagon
      == destination(bare, moves, [])?.hexagon
  } by {
    ladybugs_dont_steer(game.position, game.puzzle.leaves, bare, moves)
  }

  var found = Map<Face, List<Move>>()
  for tried, route in routes {
    invariant every face, way in found { may_be_chosen(game, face) and leads_to(game, way, face) }
    invariant every face: Face {
      every earlier in routes[..tried] {
        if may_be_chosen(game, face) and has_on_top(game, earlier.end.hexagon, face) {
          found.get(face) is some(way) and way.size <= earlier.moves.size
        }
      }
    }

    invariant every _, way in found {
      every later in routes[tried..] { way.size <= later.moves.size }
    }

    face = route.end.hexagon.top_face(game.strip)
    if can_choose(game, face) and not found.has(face) { found[face] = route.moves }
  }

  found
}

fn can_choose(game: Game, face: Face) -> Bool {
  claim result == may_be_chosen(game, face)

  not game.is_won() and game.chart.has_found(face) and face != game.top_face()
}

// Makes the trip to a face, if it can be chosen. A win on the way ends the game, and so the trip.
pub fn travel(edit game: Game, face: Face) {
  spec before = old game
  claim match ways(before).get(face) {
    some(way) => has_played(before, game, way, game.turns.size - before.turns.size)
      and game.turns.size > before.turns.size
      and (game.is_won() or game.top_face() == face)
    none => identical(game, before)
  }

  // A trip never costs the player more than any other moves that would have got there.
  claim every other: List<Move> {
    not leads_to(before, other, face) or game.turns.size - before.turns.size <= other.size
  }

  way = copy ways(game).get(face) else return
  for tried, move in way {
    invariant has_played(before, game, way, game.turns.size - before.turns.size)
    invariant game.turns.size - before.turns.size == tried
      or (game.is_won() and game.turns.size - before.turns.size < tried)

    proof allowed_all_along(before.position, way, tried + 1, before.puzzle.leaves)
    game.play(move)
  }
}

// Whether the game is `before` with this many of the way's moves made, each as a turn of its own.
spec fn has_played(before: Game, game: Game, way: [Move], count: Int) -> Bool {
  0 <= count <= way.size
    and game.puzzle == before.puzzle
    and game.turns.size == before.turns.size + count
    and before.turns.is_prefix_of(game.turns)
    and (every i in 0..count { game.turns[before.turns.size + i].move == way[i] })
    and destination(before.position, way[..count], before.puzzle.leaves) == some(game.position)
    and if count > 0 {
      game.turns[before.turns.size].from == before.position and game.set_aside is none
    }
}

// One Undo for each move of a trip brings back the position and the moves that it began from.
pub proof fn trips_can_be_undone(game: Game, face: Face) {
  claim if traveled(game, face) returns after {
    back = undone(after, after.turns.size - game.turns.size)
    back.position == game.position and back.turns == game.turns
  }

  after = traveled(game, face)
  if after.turns.size > game.turns.size {
    undo_goes_back(after, after.turns.size - game.turns.size)
  }
}

fn traveled(game: Game, face: Face) -> Game {
  var after = copy game
  travel(edit after, face)
  after
}

spec fn undone(game: Game, count: Int) -> Game {
  decreases max(count, 0)

  if count <= 0 { game } else { undone_once(undone(game, count - 1)) }
}

fn undone_once(game: Game) -> Game {
  var after = copy game
  after.undo()
  after
}

proof fn undo_goes_back(game: Game, count: Int) {
  require 0 < count <= game.turns.size
  claim undone(game, count).turns == game.turns[..game.turns.size - count]
  claim undone(game, count).position == game.turns[game.turns.size - count].from
  decreases count

  if count > 1 { undo_goes_back(game, count - 1) }
}

// If the layers allow some moves, they allow the first few.
proof fn allowed_all_along(start: Position, moves: [Move], count: Int, leaves: [Leaf]) {
  require 0 <= count <= moves.size and destination(start, moves, leaves) is not none
  claim destination(start, moves[..count], leaves) is not none

  if count < moves.size {
    allowed_all_along(start, moves[..moves.size - 1], count, leaves)
  }
}

// The same moves leave the paper lying the same way, whatever ladybugs and leaves are on it.
proof fn ladybugs_dont_steer(start: Position, leaves: [Leaf], bare: Position, moves: [Move]) {
  require bare.hexagon == start.hexagon
  claim destination(start, moves, leaves)?.hexagon == destination(bare, moves, [])?.hexagon

  if moves.size > 0 {
    ladybugs_dont_steer(start, leaves, bare, moves[..moves.size - 1])
  }
}
