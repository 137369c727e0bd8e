// Every way that a hexagon can lie, and what each move does from there. A large puzzle has over
// 100,000 positions but only some hundred of these foldings, so a search needn't fold any paper.
import ./hexagon { Hexagon }
import ./ladybugs { Ladybug, Leaf, Move, Perch, Position, carried, every_move }

// A ladybug who's on `from` steps across to `to`.
data Hop { from: Perch, to: Perch }

// A move that the layers allow. `to` is the number of the folding that it leads to.
pub data Exit { move: Move, to: Int, hops: List<Hop> }

// `tops` has the triangles that show on the top face.
pub data Folding { hexagon: Hexagon, tops: List<Int>, exits: List<Exit> }

// The foldings that this hexagon can come to, with itself first.
pub fn atlas_of(start: Hexagon, leaves: [Leaf]) -> List<Folding> {
  var found = Set.of([start]), atlas = List<Folding>()
  while atlas.size < found.size {
    hexagon = copy found.key_at(atlas.size)
    var exits = List<Exit>()
    for move in every_move {
      after = Position { hexagon: copy hexagon, perches: [] }.after(move, leaves) else continue
      found.add(after.hexagon)
      to = found.position(after.hexagon) else panic("it has just been added")
      exits.push(Exit { move, to, hops: hops_in(hexagon, move, leaves) })
    }

    atlas.push(Folding { hexagon, tops: hexagon.pats.map(pat => pat.top().triangle), exits })
  }

  atlas
}

fn hops_in(hexagon: Hexagon, move: Move, leaves: [Leaf]) -> List<Hop> {
  var hops = List<Hop>()
  :pinch(pinch) = move else return hops
  for place in 0..6 {
    for ladybug in Ladybug.all {
      from = Perch { ladybug, triangle: hexagon.pats[place].bottom().triangle }
      to = carried(hexagon, pinch, from, leaves)
      if to != from { hops.push(Hop { from, to }) }
    }
  }

  hops
}

// Where this move leaves the ladybug.
pub fn Exit.landing(self, perch: Perch) -> Perch {
  @hops.first_where(hop => hop.from == perch)?.to else perch
}

pub fn Exit.moves_any(self, perches: [Perch]) -> Bool { @hops.any(hop => perches.has(hop.from)) }

pub fn Exit.carry(self, perches: [Perch]) -> List<Perch> { perches.map(perch => @landing(perch)) }

pub fn Folding.shows_all(self, perches: [Perch]) -> Bool {
  perches.all(perch => @tops.has(perch.triangle))
}
