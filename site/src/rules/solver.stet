// Finds the fewest moves that gather the ladybugs, for pars, hints and spotting a dead end, and
// the fewest that lead anywhere else, for trips.
import ./atlas {
  Exit, Folding, atlas_of, carries, has_every_move, has_only_moves, is_true_atlas, knows_a_win,
}
import ./ladybugs { Leaf, Move, Perch, Position }

// Where these moves lead, or none if the layers refuse one of them.
pub spec fn destination(start: Position, moves: [Move], leaves: [Leaf]) -> Position? {
  last = moves.last() else return start
  (try destination(start, moves[..moves.size - 1], leaves)).after(last, leaves)
}

// Whether every move is allowed, and together they gather the ladybugs.
pub spec fn gathers(start: Position, moves: [Move], leaves: [Leaf]) -> Bool {
  destination(start, moves, leaves) is some(end) and end.is_gathered()
}

// Whether the ladybugs can be gathered in this many moves, and in no fewer.
pub spec fn is_par(start: Position, leaves: [Leaf], par: Int) -> Bool {
  opaque
  (any moves: List<Move> { gathers(start, moves, leaves) and moves.size == par })
    and every moves: List<Move> { not gathers(start, moves, leaves) or moves.size >= par }
}

// A shortest solution from this position, or none if there's no solution.
pub fn solve(start: Position, leaves: [Leaf]) -> List<Move>? {
  claim if result is some(moves) { gathers(start, moves, leaves) }
  claim every other: List<Move> {
    if gathers(start, other, leaves) { result is some(moves) and moves.size <= other.size }
  }

  var search = Search(start, leaves)
  while search.next < search.visits.size and not search.is_gathered(search.next) {
    invariant search.is_from(start, leaves) and search.has_passed_no_win()

    search.try_next()
  }

  prove every other: List<Move> {
    if gathers(start, other, leaves) { search.has_yet_to_try(other.size) }
  } by {
    no_win_is_passed(search, start, leaves, other)
  }

  if search.next == search.visits.size { return none }
  proof knows_a_win(
    search.atlas,
    leaves,
    search.visits[search.next].folding,
    search.position(search.next),
  )
  proof route_leads_there(search, start, leaves, search.next)
  search.route_to(search.next)
}

pub data Route { moves: List<Move>, end: Position }

// A shortest route to every position that the paper can reach, as if no win ended the game. Moves
// are tried in the order of `every_move`, which settles ties, and the routes come in that order
// too.
pub fn routes_from(start: Position, leaves: [Leaf]) -> List<Route> {
  claim every route in result { destination(start, route.moves, leaves) == some(route.end) }
  claim every later, route in result {
    every earlier in 0..later { result[earlier].moves.size <= route.moves.size }
  }

  claim every other: List<Move> {
    if destination(start, other, leaves) is some(end) {
      any route in result { route.end == end and route.moves.size <= other.size }
    }
  }

  var search = Search(start, leaves)
  while search.next < search.visits.size {
    invariant search.is_from(start, leaves)

    search.try_next()
  }

  prove every number in 0..search.visits.size {
    destination(start, search.route(number), leaves) == some(search.position(number))
      and search.route(number).size == search.visits[number].depth
  } by {
    route_leads_there(search, start, leaves, number)
  }

  prove every other: List<Move> {
    if destination(start, other, leaves) is some(end) {
      any number in 0..search.visits.size {
        search.position(number) == end and search.visits[number].depth <= other.size
      }
    }
  } by {
    nothing_is_missed(search, start, leaves, other)
  }

  List.filled_by(search.visits.size, number => Route {
    moves: search.route_to(number),
    end: search.position(number),
  })
}

// A position, as the numbers of its folding and its crowd. It's `depth` moves from the start, and
// was first reached by this move, from the visit that's numbered `from`.
data Visit { folding: Int, crowd: Int, depth: Int, from: Int, move: Move }

// The positions that have been reached, nearest first. Every move has been tried from those before
// `next`. A crowd is where all the ladybugs are, and `is_seen` goes by crowd and then by folding.
type Search {
  atlas: List<Folding>,
  crowds: Set<List<Perch>>,
  is_seen: List<List<Bool>>,
  visits: List<Visit>,
  next: Int,
}

fn Search.new(start: Position, leaves: [Leaf]) -> Search {
  claim result.is_from(start, leaves) and result.next == 0

  atlas = atlas_of(start.hexagon, leaves)
  is_seen = List.filled_by(atlas.size, folding => folding == 0)
  first = Visit { folding: 0, crowd: 0, depth: 0, from: 0, move: :turn_over }
  Search { atlas, crowds: Set.of([start.perches]), is_seen: [is_seen], visits: [first], next: 0 }
}

fn Search.is_gathered(self, number: Int) -> Bool {
  visit = @visits[number]
  @atlas[visit.folding].shows_all(@crowds.key_at(visit.crowd))
}

fn Search.try_next(edit self) {
  proved require @is_in_order() and @next < @visits.size
  spec visit = old @visits[@next]
  claim @is_in_order() and @extends(old self) and @next == old @next + 1
  claim every exit in @atlas[visit.folding].exits { @has_taken(visit, exit) }

  folding = @visits[@next].folding
  for number in 0..@atlas[folding].exits.size {
    // The search only grows, so an exit that has been taken stays taken.
    invariant @is_in_order() and @extends(old self) and @next == old @next
    invariant every taken in 0..number { @has_taken(visit, @atlas[folding].exits[taken]) }

    @take_exit(number)
  }

  @next += 1
}

fn Search.take_exit(edit self, number: Int) {
  proved require @is_in_order() and @next < @visits.size
  claim @is_in_order() and @extends(old self) and @next == old @next
  claim @has_taken(@visits[@next], @atlas[@visits[@next].folding].exits[number])

  visit = copy @visits[@next]
  exit = @atlas[visit.folding].exits[number]
  var crowd = visit.crowd
  if exit.moves_any(@crowds.key_at(crowd)) {
    perches = exit.carry(@crowds.key_at(crowd))
    crowd = @crowds.position(perches) else @crowds.size
    if crowd == @crowds.size {
      @crowds.put(perches)
      @is_seen.push(List.filled(@atlas.size, false))
    }
  }

  prove carries(exit, @crowds.key_at(visit.crowd), @crowds.key_at(crowd))
  if @is_seen[crowd][exit.to] { return }
  @is_seen[crowd][exit.to] = true
  @visits.push(Visit {
    folding: exit.to,
    crowd,
    depth: visit.depth + 1,
    from: @next,
    move: exit.move,
  })
}

fn Search.route_to(self, number: Int) -> List<Move> {
  proved require @is_in_order()
  claim result == @route(number)

  if number == 0 { return [] }
  @route_to(@visits[number].from) + [@visits[number].move]
}

// The rest is the proof that the search is right. None of it runs.

// Whether a visit is one exit on from the one that it names.
spec fn Search.follows_on(self, visit: Visit) -> Bool {
  from = @visits[visit.from]
  visit.depth == from.depth + 1 and any exit in @atlas[from.folding].exits {
    exit.move == visit.move
      and exit.to == visit.folding
      and carries(exit, @crowds.key_at(from.crowd), @crowds.key_at(visit.crowd))
  }
}

fn Search.position(self, number: Int) -> Position {
  visit = @visits[number]
  Position { hexagon: @atlas[visit.folding].hexagon, perches: @crowds.key_at(visit.crowd) }
}

spec fn Search.is_in_order(self) -> Bool {
  0 <= @next <= @visits.size
    and @is_seen.size == @crowds.size
    and (every row in @is_seen { row.size == @atlas.size })
    and (every visit in @visits {
      0 <= visit.folding < @atlas.size and 0 <= visit.crowd < @crowds.size
    })
    and (every crowd, row in @is_seen {
      every folding, is_seen in row {
        if is_seen {
          any visit in @visits { visit.crowd == crowd and visit.folding == folding }
        }
      }
    })
    and (every number in 1..@visits.size {
      0 <= @visits[number].from < number and @follows_on(@visits[number])
    })
    and (every later, visit in @visits {
      every earlier in 0..later { @visits[earlier].depth <= visit.depth }
    })
    and if @next < @visits.size {
      every visit in @visits { visit.depth <= @visits[@next].depth + 1 }
    }
}

// Whether the search has been through this exit from this visit.
spec fn Search.has_taken(self, from: Visit, exit: Exit) -> Bool {
  any visit in @visits {
    visit.folding == exit.to
      and visit.depth <= from.depth + 1
      and carries(exit, @crowds.key_at(from.crowd), @crowds.key_at(visit.crowd))
  }
}

spec fn Search.is_at(self, number: Int, position: Position) -> Bool {
  @atlas[@visits[number].folding].hexagon == position.hexagon
    and @crowds.key_at(@visits[number].crowd) == position.perches
}

// Whether it began at this start, and has passed over no move.
spec fn Search.is_from(self, start: Position, leaves: [Leaf]) -> Bool {
  is_true_atlas(@atlas, leaves)
    and @is_in_order()
    and @visits.size > 0
    and @is_at(0, start)
    and @visits[0].depth == 0
    and every number in 0..@next {
      every exit in @atlas[@visits[number].folding].exits { @has_taken(@visits[number], exit) }
    }
}

spec fn Search.has_passed_no_win(self) -> Bool {
  every number in 0..@next { not @is_gathered(number) }
}

// Whether the next position to try is no more than this many moves from the start.
spec fn Search.has_yet_to_try(self, depth: Int) -> Bool {
  @next < @visits.size and @visits[@next].depth <= depth
}

// Wherever some moves lead, the search has been there by as few, unless it hasn't got so far.
proof fn nothing_is_missed(search: Search, start: Position, leaves: [Leaf], moves: [Move]) {
  require search.is_from(start, leaves)
  claim if destination(start, moves, leaves) is some(end) {
    search.has_yet_to_try(moves.size) or any number in 0..search.next {
      search.is_at(number, end) and search.visits[number].depth <= moves.size
    }
  }

  last = moves.last() else return
  earlier = moves[..moves.size - 1]
  nothing_is_missed(search, start, leaves, earlier)
  before = destination(start, earlier, leaves) else return
  end = before.after(last, leaves) else return
  prove every number in 0..search.next {
    if search.is_at(number, before) {
      any reached in 0..search.visits.size {
        search.is_at(reached, end)
          and search.visits[reached].depth <= search.visits[number].depth + 1
      }
    }
  } by {
    has_every_move(search.atlas, leaves, search.visits[number].folding, before, last)
  }
}

proof fn no_win_is_passed(search: Search, start: Position, leaves: [Leaf], moves: [Move]) {
  require search.is_from(start, leaves) and search.has_passed_no_win()
  claim if gathers(start, moves, leaves) { search.has_yet_to_try(moves.size) }

  nothing_is_missed(search, start, leaves, moves)
  end = destination(start, moves, leaves) else return
  prove every number in 0..search.next {
    if search.is_at(number, end) { not end.is_gathered() }
  } by {
    knows_a_win(search.atlas, leaves, search.visits[number].folding, end)
  }
}

// Whether this is that search, with no more than visits and crowds added.
spec fn Search.extends(self, earlier: Search) -> Bool {
  @atlas == earlier.atlas
    and earlier.visits.is_prefix_of(@visits)
    and earlier.crowds.size <= @crowds.size
    and every crowd in 0..earlier.crowds.size {
      @crowds.key_at(crowd) == earlier.crowds.key_at(crowd)
    }
}

spec fn Search.route(self, number: Int) -> [Move] {
  decreases max(number, 0)

  if not (0 < number < @visits.size and 0 <= @visits[number].from < number) { return [] }
  @route(@visits[number].from) + [@visits[number].move]
}

proof fn route_leads_there(search: Search, start: Position, leaves: [Leaf], number: Int) {
  require leaves.size <= Size.max_items()
  require search.is_from(start, leaves) and 0 <= number < search.visits.size
  claim destination(start, search.route(number), leaves) == some(search.position(number))
  claim search.route(number).size == search.visits[number].depth
  decreases number

  if number == 0 { return }
  visit = search.visits[number]
  from = search.visits[visit.from]
  route_leads_there(search, start, leaves, visit.from)
  prove every exit in search.atlas[from.folding].exits {
    if exit.to == visit.folding
        and carries(exit, search.position(visit.from).perches, search.position(number).perches) {
      search.position(visit.from).after(exit.move, leaves) == some(search.position(number))
    }
  } by {
    has_only_moves(
      search.atlas,
      leaves,
      from.folding,
      exit,
      search.position(visit.from),
      search.position(number),
    )
  }
}
