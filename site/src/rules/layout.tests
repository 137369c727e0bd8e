import ./helpers { Placing, layout_of, panel_named }

test "a sixth leaf is refused, even in place of another ladybug's" {
  var layout = layout_of(:three, [
    Placing { ladybug: :ruby, on: 1, leaves: "F1 F2 F3 B3 B9" },
    Placing { ladybug: :plum, on: 1, leaves: "B1" },
  ])
  before = copy layout
  for name in ["F9", "B1"] {
    expect layout.add_leaf(Leaf { ladybug: :ruby, panel: panel_named(name) }) fails :too_many
  }

  expect layout.add_leaf(Leaf { ladybug: :skye, panel: panel_named("F9") }) fails :no_ladybug
  expect layout.add_leaf(Leaf { ladybug: :ruby, panel: panel_named("F2") }) succeeds
  expect layout == before
}

// With so few triangles, changes often meet on one panel, and a ladybug often has five leaves.
type Near = Int where 0 <= it < 4

type Change =
  | seat(Ladybug, Near)
  | remove(Ladybug)
  | add_leaves(Ladybug, List<(Near, Bool)>)
  | pick(Near, Bool)

fn side_of(triangle: Int, is_front: Bool) -> Panel {
  Panel { triangle, side: if is_front { :front } else { :back } }
}

test "a layout agrees with plain lists, and is the same in whatever order it's built" (
  paper: Paper,
  changes: List<Change>,
) {
  var layout = Layout(paper), perches = List<Perch>(), leaves = List<Leaf>()
  for change in changes {
    match change {
      :seat(ladybug, triangle) => {
        layout.seat(ladybug, triangle)
        perches = perches.filter(it => it.ladybug != ladybug) + [Perch { ladybug, triangle }]
      }
      :remove(ladybug) => {
        layout.remove(ladybug)
        perches.retain(it => it.ladybug != ladybug)
        leaves.retain(it => it.ladybug != ladybug)
      }
      :add_leaves(ladybug, panels) => for (triangle, is_front) in panels {
        leaf = Leaf { ladybug, panel: side_of(triangle, is_front) }
        layout.add_leaf(leaf) catch _ {}
        wanted = leaves.filter(it => it.panel != leaf.panel) + [leaf]
        if perches.any(it => it.ladybug == ladybug)
            and wanted.count(it => it.ladybug == ladybug) <= 5 {
          leaves = wanted
        }
      }
      :pick(triangle, is_front) => {
        layout.remove_leaf(side_of(triangle, is_front))
        leaves.retain(it => it.panel != side_of(triangle, is_front))
      }
    }

    expect layout.perches() == perches.sorted_by(perch => Int(perch.ladybug))
    expect Set.of(layout.leaves()) == Set.of(leaves) and layout.leaves().size == leaves.size
  }

  var again = Layout(paper)
  for perch in perches.reversed() { again.seat(perch.ladybug, perch.triangle) }
  for leaf in leaves.reversed() { again.add_leaf(leaf) }
  expect again == layout
}
