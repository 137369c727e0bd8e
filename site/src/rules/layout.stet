// What makes a homemade puzzle the one that it is: its paper, its ladybugs and their leaves.
import codec
import ./design {
  Design, five_faces, four_faces, seven_in_a_cluster, seven_in_a_fan, six_faces, three_faces,
}
import ./hexagon { fold }
import ./ladybugs { Ladybug, Leaf, Perch, Position }
import ./strip { Panel }

pub const max_leaves = 5

// The papers that the twelve use. Links and saves go by their order, so add any others at the end.
pub table Paper | triangle_count: Int | title: Str {
  three         | 9                   | "3 faces"
  four          | 12                  | "4 faces"
  five          | 15                  | "5 faces"
  six           | 18                  | "6 faces"
  cluster       | 21                  | "7 faces in a cluster"
  fan           | 21                  | "7 faces in a fan"
}

pub fn Paper.design(self) -> Design {
  match self {
    :three => three_faces
    :four => four_faces
    :five => five_faces
    :six => six_faces
    :cluster => seven_in_a_cluster
    :fan => seven_in_a_fan
  }
}

// `seats` has each ladybug's triangle, and `owners` has whose leaf is on each panel. So a panel
// holds one leaf, and a layout doesn't depend on the order in which it was built.
pub type Layout { pub readonly paper: Paper, seats: [Int?; 4], owners: List<Ladybug?> }
  // Everything is on the strip. A ladybug has at most five leaves, and none unless she's there too.
  claim @owners.size == 2 * @paper.triangle_count
  claim every seat in @seats {
    if seat is some(triangle) { 0 <= triangle < @paper.triangle_count }
  }
  claim every ladybug: Ladybug {
    @owners.count(owner => owner == ladybug) <= if @seats[Int(ladybug)] is none { 0 } else { 5 }
  }

// The test for a layout that comes from outside.
fn keeps_the_limits(paper: Paper, seats: [Int?; 4], owners: [Ladybug?]) -> Bool {
  owners.size == 2 * paper.triangle_count and Ladybug.all.all(ladybug => {
    count = owners.count(owner => owner == ladybug)
    match seats[Int(ladybug)] {
      some(triangle) => 0 <= triangle < paper.triangle_count and count <= max_leaves
      none => count == 0
    }
  })
}

pub fn Layout.new(paper: Paper) -> Layout {
  claim result.paper == paper
  claim every ladybug: Ladybug { result.seat_of(ladybug) is none }

  Layout { paper, seats: [none; 4], owners: List.filled(2 * paper.triangle_count, none) }
}

// Panels are numbered along the strip, each front before its back.
fn number_of(panel: Panel) -> Int { 2 * panel.triangle + Int(panel.side) }

fn panel_at(number: Int) -> Panel {
  Panel { triangle: number / 2, side: if number % 2 == 0 { :front } else { :back } }
}

pub fn Layout.has_panel(self, panel: Panel) -> Bool { 0 <= panel.triangle < @paper.triangle_count }

pub fn Layout.seat_of(self, ladybug: Ladybug) -> Int? { @seats[Int(ladybug)] }

pub fn Layout.owner_of(self, panel: Panel) -> Ladybug? { @owners[number_of(panel)] }

pub fn Layout.leaf_count(self, ladybug: Ladybug) -> Int { @owners.count(owner => owner == ladybug) }

pub fn Layout.perches(self) -> List<Perch> {
  claim every perch: Perch {
    result.has(perch) == (@seat_of(perch.ladybug) == perch.triangle)
  }

  Ladybug.all.filter_map(ladybug => Perch { ladybug, triangle: try @seat_of(ladybug) })
}

pub fn Layout.leaves(self) -> List<Leaf> {
  claim every leaf: Leaf {
    result.has(leaf) == (@has_panel(leaf.panel) and @owner_of(leaf.panel) == leaf.ladybug)
  }

  var leaves = List<Leaf>()
  for number, owner in @owners {
    if owner is some(ladybug) { leaves.push(Leaf { ladybug, panel: panel_at(number) }) }
  }

  leaves
}

pub fn Layout.start(self) -> Position {
  Position { hexagon: fold(@paper.design()).1, perches: @perches() }
}

// Puts a ladybug on a triangle, or moves her there. Her leaves stay where they are.
pub fn Layout.seat(edit self, ladybug: Ladybug, triangle: Int) {
  require 0 <= triangle < @paper.triangle_count
  claim @paper == old @paper and @owners == old @owners
  claim every other: Ladybug {
    @seat_of(other) == if other == ladybug { some(triangle) } else { old @seat_of(other) }
  }

  @seats[Int(ladybug)] = triangle
}

// Takes a ladybug off the strip, with her leaves and no others.
pub fn Layout.remove(edit self, ladybug: Ladybug) {
  claim @paper == old @paper
  claim every other: Ladybug {
    @seat_of(other) == if other == ladybug { none } else { old @seat_of(other) }
  }

  claim every number, owner in old @owners {
    @owners[number] == if owner == ladybug { none } else { owner }
  }

  @seats[Int(ladybug)] = none
  @owners = @owners.map(owner => if owner == ladybug { none } else { owner })
}

pub type LeafRefusal = no_ladybug | too_many

// Puts a leaf on its panel, in place of any that's there.
pub fn Layout.add_leaf(edit self, leaf: Leaf) {
  require @has_panel(leaf.panel)
  claim (fails LeafRefusal.no_ladybug) == (old @seat_of(leaf.ladybug) is none)
  claim (fails LeafRefusal.too_many)
    == (old @leaf_count(leaf.ladybug) == 5 and old @owner_of(leaf.panel) != leaf.ladybug)
  claim if fails { identical(self, old self) }
  claim @paper == old @paper and @seats == old @seats
  claim if succeeds {
    @owners == (old @owners).with_item_at(number_of(leaf.panel), some(leaf.ladybug))
  }

  if @owner_of(leaf.panel) == leaf.ladybug { return }
  if @seat_of(leaf.ladybug) is none { fail LeafRefusal.no_ladybug }
  if @leaf_count(leaf.ladybug) >= max_leaves { fail LeafRefusal.too_many }
  @owners[number_of(leaf.panel)] = leaf.ladybug
}

pub fn Layout.remove_leaf(edit self, panel: Panel) {
  require @has_panel(panel)
  claim @paper == old @paper and @seats == old @seats
  claim @owners == (old @owners).with_item_at(number_of(panel), none)

  @owners[number_of(panel)] = none
}

// A text that no other layout has. Links and saves hold it, so it mustn't change. Its bytes are the
// paper, the seats and then the owners, with 0 for none.
pub fn Layout.code(self) -> Text {
  seats = @seats.map(seat => if seat is some(triangle) { u8(triangle + 1) } else { 0 })
  owners = @owners.map(owner => if owner is some(ladybug) { u8(Int(ladybug) + 1) } else { 0 })
  codec.base64_with([u8(Int(@paper))] + seats + owners, codec.base64_url_safe)
}

// The layout that has this code, if any has.
pub fn Layout.read(code: Str) -> Layout? {
  bytes = try codec.from_base64_exact(code, codec.base64_url_safe)
  if bytes.size < 5 or bytes[5..].any(byte => byte > Ladybug.all.size) { return none }
  paper = try Paper.all.get(bytes[0])
  seats = [read_seat(bytes[1]), read_seat(bytes[2]), read_seat(bytes[3]), read_seat(bytes[4])]
  owners = bytes[5..].map(byte => Ladybug.all.get(Int(byte) - 1))
  if keeps_the_limits(paper, seats, owners) { Layout { paper, seats, owners } } else { none }
}

fn read_seat(byte: u8) -> Int? {
  if byte == 0 { none } else { Int(byte) - 1 }
}

pub proof fn code_reads_back(layout: Layout) { claim Layout.read(layout.code()) == layout }
