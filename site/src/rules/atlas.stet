// Every way that a hexagon can lie, and what each move does from there. A large puzzle has over
// 100,000 positions but only some hundred of these foldings, so a search needn't fold any paper.
import ./hexagon { Hexagon, Pinch, Place }
import ./ladybugs { Ladybug, Leaf, Move, Perch, Position, carried, every_move }

// A ladybug who's on `from` steps across to `to`.
data Hop { from: Perch, to: Perch }

// A move that the layers allow. `to` is the number of the folding that it leads to.
pub data Exit { move: Move, to: Int, hops: List<Hop> }

// `tops` has the triangles that show on the top face.
pub data Folding { hexagon: Hexagon, tops: List<Int>, exits: List<Exit> }

// The foldings that this hexagon can come to, with itself first.
pub fn atlas_of(start: Hexagon, leaves: [Leaf]) -> List<Folding> {
  claim result.size > 0 and result[0].hexagon == start and is_true_atlas(result, leaves)

  var found = Set.of([start]), atlas = List<Folding>()
  while atlas.size < found.size {
    invariant atlas.size <= found.size and found.size > 0 and found.key_at(0) == start
    invariant every number, folding in atlas {
      folding.hexagon == found.key_at(number) and is_true_folding(folding, found.keys(), leaves)
    }

    atlas.push(folding_of(copy found.key_at(atlas.size), leaves, edit found))
  }

  prove atlas.map(it => it.hexagon) == found.keys()
  atlas
}

// Tries each move on a hexagon, and adds what they lead to to those that have been found.
fn folding_of(take hexagon: Hexagon, leaves: [Leaf], edit found: Set<Hexagon>) -> Folding {
  claim result.hexagon == old hexagon and is_true_folding(result, found.keys(), leaves)
  claim (old found.keys()).is_prefix_of(found.keys())

  var exits = List<Exit>()
  for tried, move in every_move {
    invariant every exit in exits { is_true_exit(exit, hexagon, found.keys(), leaves) }
    invariant every earlier in every_move[..tried] {
      moved(hexagon, earlier) is none or any exit in exits { exit.move == earlier }
    }

    after = Position { hexagon: copy hexagon, perches: [] }.after(move, leaves) else continue
    found.add(after.hexagon)
    to = found.position(after.hexagon) else panic("it has just been added")
    exits.push(Exit { move, to, hops: hops_in(hexagon, move, leaves) })
  }

  Folding { tops: hexagon.pats.map(pat => pat.top().triangle), hexagon, exits }
}

fn under(hexagon: Hexagon, place: Place, ladybug: Ladybug) -> Perch {
  Perch { ladybug, triangle: hexagon.pats[place].bottom().triangle }
}

fn hops_in(hexagon: Hexagon, move: Move, leaves: [Leaf]) -> List<Hop> {
  claim are_all_hops(result, hexagon, move, leaves)

  var hops = List<Hop>()
  :pinch(pinch) = move else return hops
  for place in 0..6 {
    invariant every hop in hops { hop.to == carried(hexagon, pinch, hop.from, leaves) }
    invariant every done in 0..place {
      every ladybug: Ladybug {
        has_hop(hops, hexagon, pinch, under(hexagon, done, ladybug), leaves)
      }
    }

    for tried, ladybug in Ladybug.all {
      invariant every hop in hops { hop.to == carried(hexagon, pinch, hop.from, leaves) }
      invariant every done in 0..place {
        every other: Ladybug {
          has_hop(hops, hexagon, pinch, under(hexagon, done, other), leaves)
        }
      }

      invariant every other: Ladybug {
        Int(other) >= tried or has_hop(hops, hexagon, pinch, under(hexagon, place, other), leaves)
      }

      from = under(hexagon, place, ladybug)
      to = carried(hexagon, pinch, from, leaves)
      if to != from { hops.push(Hop { from, to }) }
    }
  }

  hops
}

// Where this move leaves the ladybug.
pub fn Exit.landing(self, perch: Perch) -> Perch {
  @hops.first_where(hop => hop.from == perch)?.to else perch
}

pub fn Exit.moves_any(self, perches: [Perch]) -> Bool { @hops.any(hop => perches.has(hop.from)) }

pub fn Exit.carry(self, perches: [Perch]) -> List<Perch> { perches.map(perch => @landing(perch)) }

pub fn Folding.shows_all(self, perches: [Perch]) -> Bool {
  perches.all(perch => @tops.has(perch.triangle))
}

// The rest is the proof that an atlas agrees with the paper. None of it runs.

// The hexagon after a move, or none if the layers don't allow it.
spec fn moved(hexagon: Hexagon, move: Move) -> Hexagon? {
  if move is :pinch(pinch) { hexagon.flexed(pinch) } else { hexagon.turned() }
}

spec fn stepped(hexagon: Hexagon, move: Move, perch: Perch, leaves: [Leaf]) -> Perch {
  if leaves.size > Size.max_items() { return perch }  // Only a proof's list could be so long.
  if move is :pinch(pinch) { carried(hexagon, pinch, perch, leaves) } else { perch }
}

// Whether these are all the steps that a move could make any ladybug take.
spec fn are_all_hops(hops: [Hop], hexagon: Hexagon, move: Move, leaves: [Leaf]) -> Bool {
  (every hop in hops { hop.to == stepped(hexagon, move, hop.from, leaves) })
    and every perch: Perch {
      stepped(hexagon, move, perch, leaves) == perch or any hop in hops { hop.from == perch }
    }
}

spec fn is_true_exit(exit: Exit, from: Hexagon, hexagons: [Hexagon], leaves: [Leaf]) -> Bool {
  0 <= exit.to < hexagons.size
    and moved(from, exit.move) == some(hexagons[exit.to])
    and are_all_hops(exit.hops, from, exit.move, leaves)
}

spec fn is_true_folding(folding: Folding, hexagons: [Hexagon], leaves: [Leaf]) -> Bool {
  folding.tops.size == 6
    and (every place in 0..6 {
      folding.tops[place] == folding.hexagon.pats[place].top().triangle
    })
    and (every exit in folding.exits { is_true_exit(exit, folding.hexagon, hexagons, leaves) })
    and every move: Move {
      moved(folding.hexagon, move) is none or any exit in folding.exits { exit.move == move }
    }
}

// Whether each folding has every move that the layers allow, and each does what the rules say.
pub spec fn is_true_atlas(atlas: [Folding], leaves: [Leaf]) -> Bool {
  every folding in atlas {
    is_true_folding(folding, atlas.map(it => it.hexagon), leaves)
  }
}

// Whether this move takes the ladybugs from these perches to those.
pub spec fn carries(exit: Exit, from: [Perch], to: [Perch]) -> Bool {
  to.size == from.size and every i, perch in from { to[i] == exit.landing(perch) }
}

// Whatever the paper can do, the atlas has an exit that does the same.
pub proof fn has_every_move(
  atlas: [Folding],
  leaves: [Leaf],
  number: Int,
  from: Position,
  move: Move,
) {
  require is_true_atlas(atlas, leaves)
  require 0 <= number < atlas.size and atlas[number].hexagon == from.hexagon
  claim if from.after(move, leaves) is some(to) {
    any exit in atlas[number].exits {
      0 <= exit.to < atlas.size
        and atlas[exit.to].hexagon == to.hexagon
        and carries(exit, from.perches, to.perches)
    }
  }

  to = from.after(move, leaves) else return
  prove every i, perch in from.perches {
    to.perches[i] == stepped(from.hexagon, move, perch, leaves)
  }

  prove is_true_folding(atlas[number], atlas.map(it => it.hexagon), leaves)
  if atlas[number].exits.first_where(it => it.move == move) is some(taken) {
    prove every perch: Perch {
      taken.landing(perch) == stepped(from.hexagon, move, perch, leaves)
    }
  }
}

// And whatever an exit does, the paper can do.
pub proof fn has_only_moves(
  atlas: [Folding],
  leaves: [Leaf],
  number: Int,
  exit: Exit,
  from: Position,
  to: Position,
) {
  require is_true_atlas(atlas, leaves)
  require 0 <= number < atlas.size and atlas[number].hexagon == from.hexagon
  require atlas[number].exits.has(exit) and carries(exit, from.perches, to.perches)
  require 0 <= exit.to < atlas.size and atlas[exit.to].hexagon == to.hexagon
  claim from.after(exit.move, leaves) == some(to)

  prove is_true_folding(atlas[number], atlas.map(it => it.hexagon), leaves)
  prove moved(from.hexagon, exit.move) == some(to.hexagon)
  prove every perch: Perch {
    exit.landing(perch) == stepped(from.hexagon, exit.move, perch, leaves)
  }
}

pub proof fn knows_a_win(atlas: [Folding], leaves: [Leaf], number: Int, position: Position) {
  require is_true_atlas(atlas, leaves)
  require 0 <= number < atlas.size and atlas[number].hexagon == position.hexagon
  claim atlas[number].shows_all(position.perches) == position.is_gathered()
}

spec fn has_hop(hops: [Hop], hexagon: Hexagon, pinch: Pinch, perch: Perch, leaves: [Leaf]) -> Bool {
  carried(hexagon, pinch, perch, leaves) == perch or any hop in hops { hop.from == perch }
}
