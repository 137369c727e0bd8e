import ./helpers { Placing, layout_of }
import ./solver { solve }

// The pars were worked out by a separate search, so this checks the solver as well.
test "each puzzle can be solved in par, and in no fewer moves" {
  for puzzle in puzzles {
    moves = solve(puzzle.start(), puzzle.leaves) else panic("{puzzle.title} has no solution")
    expect moves.size == puzzle.par

    var position = puzzle.start()
    for move in moves {
      position = position.after(move, puzzle.leaves) else panic("it won't open")
    }

    expect position.is_gathered()
  }
}

test "no puzzle can be solved without its leaves" {
  for puzzle in puzzles { expect solve(puzzle.start(), []) is none }
}

test "every leaf has a panel to itself, on the strip, and a ladybug to match" {
  for puzzle in puzzles {
    for leaf in puzzle.leaves {
      expect puzzle.leaves.count(other => other.panel == leaf.panel) == 1
      expect 0 <= leaf.panel.triangle < puzzle.strip().triangles.size
      expect puzzle.starts.any(perch => perch.ladybug == leaf.ladybug)
    }
  }
}

test "no two puzzles share a title, which is what their scores are kept under" {
  expect Set.of(puzzles.map(puzzle => puzzle.title)).size == puzzles.size
}

test "each puzzle can be copied into the workshop, and every paper there is one of theirs" {
  for puzzle in puzzles {
    expect puzzle.layout().start() == puzzle.start()
    expect Set.of(puzzle.layout().leaves()) == Set.of(puzzle.leaves)
    expect puzzle.layout().paper.triangle_count == puzzle.strip().triangles.size
  }

  expect Set.of(puzzles.map(puzzle => puzzle.layout().paper)) == Set.of(Paper.all)
}

test "a homemade copy has the same par, and a key of its own whatever it's called" {
  for puzzle in puzzles {
    made = Puzzle.homemade(Recipe { layout: puzzle.layout(), name: "First Fold" })
      else panic("{puzzle.title} has no par")
    expect made.par == puzzle.par and made.start() == puzzle.start()
    expect made.key() == key_for(puzzle.layout()) and puzzles.all(it => it.key() != made.key())
    expect puzzle.key() == puzzle.title
  }
}

test "a layout with no par makes no puzzle" {
  ruby = Placing { ladybug: :ruby, on: 1 }
  apart = [ruby, Placing { ladybug: :sunny, on: 2 }, Placing { ladybug: :skye, on: 3 }]
  for layout in [Layout(:three), layout_of(:three, [ruby]), layout_of(:three, apart)] {
    expect Puzzle.homemade(Recipe { layout, name: "No par" }) is none
  }
}
