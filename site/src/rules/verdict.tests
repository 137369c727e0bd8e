import random
import ./helpers {
  Placing, every_panel, layout_of, full_with_par, panel_named, random_layout, full_without_par,
}
import ./ladybugs { Position, every_move }
import ./layout { Paper }
import ./pat { Pat }
import ./puzzles { puzzles }

fn panels_named(names: Str) -> Set<Panel> { Set.of(names.words().list().map(panel_named)) }

fn highlighted(layout: Layout, ladybug: Ladybug) -> Set<Panel> {
  reach = Reach(layout)
  Set.of(every_panel(layout.paper).filter(panel => reach.has(ladybug, panel)))
}

fn idle(layout: Layout) -> Set<Panel> {
  reach = Reach(layout)
  Set.of(layout.leaves().filter(leaf => reach.is_idle(leaf)).map(leaf => leaf.panel))
}

fn plum_alone(on: Int, leaves: Str) -> Layout {
  layout_of(:three, [Placing { ladybug: :plum, on, leaves }])
}

test "a leaf that carries Plum brings more panels within her reach" {
  expect judge(Layout(:three)) == :empty and judge(plum_alone(1, "")) == :gathered
  expect judge(plum_alone(9, "")) == :par(1)
  expect highlighted(plum_alone(9, ""), :plum) == panels_named("B1 B8")
  expect highlighted(plum_alone(9, ""), :ruby).is_empty()
  expect idle(plum_alone(9, "F2")) == panels_named("F2")
  expect idle(plum_alone(9, "F2 B1")).is_empty()
  expect highlighted(plum_alone(9, "F2 B1"), :plum) == panels_named("B1 B3 B8 F1 F2 F9")
}

test "a copy of each of the twelve has its par" {
  for puzzle in puzzles { expect judge(puzzle.layout()) == :par(puzzle.par) }
  expect idle(puzzles[2].layout()) == panels_named("F2 F9")
}

test "layouts with all twenty leaves get their verdicts" {
  (long, wide) = (layout_of(:fan, full_with_par), layout_of(:fan, full_without_par))
  expect judge(long) == :par(25) and idle(long) == panels_named("F5")
  expect judge(wide) == :impossible and idle(wide) == panels_named("B16")
}

// Every position that the paper can reach, by how few moves it takes. This folds the paper at each
// step, and compares whole positions.
fn rings_round(start: Position, leaves: [Leaf]) -> List<List<Position>> {
  var seen = Set.of([start]), rings = List<List<Position>>(), newest: List<Position> = [start]
  while not newest.is_empty() {
    rings.push(replace(edit newest, []))
    for position in rings[rings.size - 1] {
      for move in every_move {
        if position.after(move, leaves) is some(next) and seen.add(next) { newest.push(next) }
      }
    }
  }

  rings
}

fn plain_verdict(layout: Layout) -> Verdict {
  if layout.start().perches.is_empty() { return :empty }
  rings = rings_round(layout.start(), layout.leaves())
  match rings.find_where(ring => ring.any(position => position.is_gathered())) {
    none => :impossible
    some(0) => :gathered
    some(moves) => :par(moves)
  }
}

fn contacts(pat: Pat) -> List<(Panel, Panel)> {
  :pocket(upper, lower) = pat else return []
  [(upper.bottom(), lower.top()), (lower.top(), upper.bottom())] + contacts(upper) + contacts(lower)
}

// This looks for the panels that have come to lie against hers, and knows nothing of pinches.
fn plain_reach(layout: Layout, perch: Perch) -> Set<Panel> {
  var met = Set<Panel>()
  leaves = layout.leaves()
  for ring in rings_round(Position { ..layout.start(), perches: [perch] }, leaves) {
    for position in ring {
      before = position.hexagon.pats.flat_map(contacts)
      for move in every_move {
        next = position.after(move, leaves) else continue
        for (own, other) in next.hexagon.pats.flat_map(contacts) {
          if own.triangle == position.perches[0].triangle and not before.has((own, other)) {
            met.add(other)
          }
        }
      }
    }
  }

  met
}

test "on every paper, the verdict and highlights agree with a plain search" (seed: u32) {
  set_time_limit(120s)
  var layout = random_layout(each(Paper.all), seed), dice = random.new(seed)

  // Most random leaves are idle, so add some that aren't.
  for perch in layout.perches() {
    for _ in 0..2 {
      panels = highlighted(layout, perch.ladybug).keys()
      leaf = Leaf { ladybug: perch.ladybug, panel: panels[dice.below(panels.size)] }
      layout.add_leaf(leaf) catch _ {}
    }
  }

  expect judge(layout) == plain_verdict(layout)
  for perch in layout.perches() {
    expect highlighted(layout, perch.ladybug) == plain_reach(layout, perch)
  }
}
