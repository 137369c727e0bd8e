// Trips, which go back to a face that's been found by the fewest moves.
import ./game { Game }
import ./ladybugs { Move, Position }
import ./solver { routes_from }
import ./strip { Face }

fn can_choose(game: Game, face: Face) -> Bool {
  not game.is_won() and game.chart.has_found(face) and face != game.top_face(game.position.hexagon)
}

// The way to each face that can be chosen.
pub fn ways(game: Game) -> Map<Face, List<Move>> {
  // The ladybugs have no say in the way, so the search leaves them out.
  routes = routes_from(Position { hexagon: game.position.hexagon, perches: [] }, [])
  var found = Map<Face, List<Move>>()
  for face in Face.all {
    if not can_choose(game, face) { continue }
    route = routes.first_where(it => game.top_face(it.end.hexagon) == face) else continue
    found[face] = route.moves
  }

  found
}

// Makes the trip to a face, if it can be chosen. A win on the way ends the game, and so the trip.
pub fn travel(edit game: Game, face: Face) {
  way = copy ways(game).get(face) else return
  for move in way { game.play(move) }
}
