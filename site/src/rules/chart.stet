// The map of the faces, which fills in as the player finds them.
//
// Two faces are linked if the hexagon can have one on top and the other underneath. The links cut a
// polygon into triangles, one for each pocket, and each flex goes round one of those triangles.
import ./design { Design }
import ./strip { Face }

// A link has been walked once the player has had its two faces showing.
pub data Link { one: Face, another: Face, is_walked: Bool }

pub type Chart { design: Design, pub readonly walked: List<(Face, Face)> }

pub fn Chart.new(design: Design) -> Chart { Chart { design, walked: [(:daisy, :clover)] } }

pub fn Chart.visit(edit self, top: Face, bottom: Face) {
  if not @has_walked(top, bottom) { @walked.push((top, bottom)) }
}

fn Chart.has_walked(self, one: Face, another: Face) -> Bool {
  @walked.has((one, another)) or @walked.has((another, one))
}

pub fn Chart.has_found(self, face: Face) -> Bool {
  @walked.any(((one, another)) => one == face or another == face)
}

// Whether the player has found this face, or has been just one flex from it.
pub fn Chart.has_glimpsed(self, face: Face) -> Bool {
  @links().any(link => link.one == face or link.another == face)
}

// Every face, found or not, in the order that they go round the polygon.
pub fn Chart.faces(self) -> List<Face> { [Face.daisy] + linings(@design) + [Face.clover] }

fn linings(design: Design) -> List<Face> {
  :pocket(lining, upper, lower) = design else return []
  linings(upper) + [lining] + linings(lower)
}

// The links that the player knows of: those they've walked, and the ones just a flex away.
pub fn Chart.links(self) -> List<Link> {
  var links = List<Link>()
  for sides in pocket_links(@design, :daisy, :clover) {
    if not sides.any(((one, another)) => @has_walked(one, another)) { continue }
    for (one, another) in sides {
      link = Link { one, another, is_walked: @has_walked(one, another) }
      if not links.has(link) { links.push(link) }
    }
  }

  links
}

// The three links round each pocket.
fn pocket_links(design: Design, top: Face, bottom: Face) -> List<[(Face, Face); 3]> {
  :pocket(lining, upper, lower) = design else return []
  sides = [(top, bottom), (top, lining), (lining, bottom)]
  [sides] + pocket_links(upper, top, lining) + pocket_links(lower, lining, bottom)
}
