// Finds the fewest moves that gather the ladybugs, for pars, hints and spotting a dead end.
import ./atlas { Exit, Folding, atlas_of }
import ./ladybugs { Leaf, Move, Perch, Position }

// Where these moves lead, or none if the layers refuse one of them.
spec fn destination(start: Position, moves: [Move], leaves: [Leaf]) -> Position? {
  last = moves.last() else return start
  (try destination(start, moves[..moves.size - 1], leaves)).after(last, leaves)
}

// A shortest solution from this position, or none if there's no solution.
pub fn solve(start: Position, leaves: [Leaf]) -> List<Move>? {
  // Every move is allowed, and together they gather the ladybugs.
  claim if result is some(moves) {
    destination(start, moves, leaves) is some(end) and end.is_gathered()
  }

  var search = Search(start, leaves)
  while search.next < search.visits.size {
    if search.is_gathered(search.next) { return search.route_to(search.next) }
    search.try_next()
  }

  none
}

// A position, as the numbers of its folding and its crowd. It was first reached by this move, from
// the visit that's numbered `from`.
data Visit { folding: Int, crowd: Int, from: Int, move: Move }

// The positions that have been reached, nearest first. Every move has been tried from those before
// `next`. A crowd is where all the ladybugs are, and `is_seen` goes by crowd and then by folding.
type Search {
  atlas: List<Folding>,
  crowds: Set<List<Perch>>,
  is_seen: List<List<Bool>>,
  visits: List<Visit>,
  next: Int,
}

fn Search.new(start: Position, leaves: [Leaf]) -> Search {
  atlas = atlas_of(start.hexagon, leaves)
  is_seen = List.filled_by(atlas.size, folding => folding == 0)
  first = Visit { folding: 0, crowd: 0, from: 0, move: :turn_over }
  Search { atlas, crowds: Set.of([start.perches]), is_seen: [is_seen], visits: [first], next: 0 }
}

fn Search.is_gathered(self, number: Int) -> Bool {
  visit = @visits[number]
  @atlas[visit.folding].shows_all(@crowds.key_at(visit.crowd))
}

fn Search.try_next(edit self) {
  visit = @visits[@next]
  for exit in @atlas[visit.folding].exits {
    var crowd = visit.crowd
    if exit.moves_any(@crowds.key_at(crowd)) {
      perches = exit.carry(@crowds.key_at(crowd))
      crowd = @crowds.position(perches) else @crowds.size
      if crowd == @crowds.size {
        @crowds.put(perches)
        @is_seen.push(List.filled(@atlas.size, false))
      }
    }

    if @is_seen[crowd][exit.to] { continue }
    @is_seen[crowd][exit.to] = true
    @visits.push(Visit { folding: exit.to, crowd, from: @next, move: exit.move })
  }

  @next += 1
}

fn Search.route_to(self, number: Int) -> List<Move> {
  if number == 0 { return [] }
  @route_to(@visits[number].from) + [@visits[number].move]
}
