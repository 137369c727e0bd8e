// What a puzzle is, and the twelve, from the easiest to the hardest.
import ./design {
  Design, five_faces, four_faces, seven_in_a_cluster, seven_in_a_fan, six_faces, three_faces,
}
import ./hexagon { fold }
import ./ladybugs { Ladybug, Leaf, Perch, Position }
import ./layout { Layout, Paper }
import ./recipe { Recipe }
import ./solver { is_par }
import ./strip { Panel, Strip }
import ./verdict { judge }

// `par` is the fewest moves that will gather the ladybugs. Only a homemade puzzle has a recipe.
pub type Puzzle {
  pub readonly title: Text,
  pub readonly blurb: Text,
  pub readonly design: Design,
  pub readonly par: Int,
  pub readonly starts: List<Perch>,
  pub readonly leaves: List<Leaf>,
  pub readonly recipe: Recipe? = none,
}
  // However a homemade puzzle arrives, it's the one that its recipe describes, and it can be won in
  // its par and no fewer.
  claim if @recipe is some(recipe) {
    @title == recipe.name
      and @design == recipe.layout.paper.design()
      and @starts == recipe.layout.perches()
      and @leaves == recipe.layout.leaves()
      and @par > 0
      and is_par(Position { hexagon: fold(@design).1, perches: @starts }, @leaves, @par)
  }

// The puzzle that a recipe makes, or none if it has no par.
pub fn Puzzle.homemade(recipe: Recipe) -> Puzzle? {
  claim (result is not none) == (judge(recipe.layout) is :par(_))
  claim if result is some(puzzle) { puzzle.recipe == recipe }

  layout = recipe.layout
  :par(par) = judge(layout) else return none
  Puzzle {
    title: recipe.name,
    blurb: "",
    design: layout.paper.design(),
    par,
    starts: layout.perches(),
    leaves: layout.leaves(),
    recipe,
  }
}

// What its game and its best score are saved under. The twelve go by title, so that they can be
// reordered, and a homemade puzzle goes by its layout, since its name could be anything.
pub fn Puzzle.key(self) -> Text {
  if @recipe is some(recipe) { key_for(recipe.layout) } else { @title }
}

pub fn key_for(layout: Layout) -> Text { "homemade:{layout.code()}" }

pub fn Puzzle.strip(self) -> Strip { fold(@design).0 }

pub fn Puzzle.start(self) -> Position { Position { hexagon: fold(@design).1, perches: @starts } }

// Two homemade puzzles share a key just when they have the same layout.
pub proof fn keys_go_by_layout(one: Layout, another: Layout) {
  claim (key_for(one) == key_for(another)) == (one == another)
}

const no_title_is_a_key = puzzles.all(puzzle => not puzzle.key().starts_with("homemade:"))

pub proof fn the_twelve_keep_their_keys(layout: Layout) {
  claim no_title_is_a_key and key_for(layout).starts_with("homemade:")
}

// The puzzle as the workshop would have it.
pub fn Puzzle.layout(self) -> Layout {
  paper = Paper.all.first_where(it => it.design() == @design) else panic("it has no paper")
  var layout = Layout(paper)
  for perch in @starts { layout.seat(perch.ladybug, perch.triangle) }
  for leaf in @leaves {
    layout.add_leaf(leaf) catch _ { panic("it breaks the limits") }
  }

  layout
}

// A ladybug for each of these triangles, in the order of `Ladybug.all`.
fn perches_on(triangles: [Int]) -> List<Perch> {
  List.filled_by(triangles.size, i => Perch { ladybug: Ladybug.all[i], triangle: triangles[i] })
}

// One ladybug's leaves, given by the triangles that have one on the front and on the back.
fn leaves_for(ladybug: Ladybug, front: [Int] = [], back: [Int] = []) -> List<Leaf> {
  front.map(triangle => Leaf { ladybug, panel: Panel { triangle, side: :front } })
    + back.map(triangle => Leaf { ladybug, panel: Panel { triangle, side: :back } })
}

pub const puzzles: List<Puzzle> = [
  Puzzle {
    title: "First Fold",
    blurb: "This hexagon has two sides and three faces. Pinch it open, and watch the mirror to "
      + "see who gets a ride.",
    design: three_faces,
    par: 2,
    starts: perches_on([3, 8, 7]),
    leaves: leaves_for(:sunny, back: [0]) + leaves_for(:skye, front: [6]),
  },
  Puzzle {
    title: "The Other Way Round",
    blurb: "The faces come round in one order. Turn the paper over, and they come round in the "
      + "other.",
    design: three_faces,
    par: 4,
    starts: perches_on([0, 7, 8]),
    leaves: leaves_for(:ruby, front: [1], back: [2]) + leaves_for(:sunny, front: [6]),
  },
  Puzzle {
    title: "A Fork in the Paper",
    blurb: "With four faces, the hexagon will sometimes open at either set of corners.",
    design: four_faces,
    par: 5,
    starts: perches_on([3, 4]),
    leaves: leaves_for(:ruby, front: [1], back: [2]) + leaves_for(:sunny, front: [8]),
  },
  Puzzle {
    title: "Leaf by Leaf",
    blurb: "A ladybug may need several rides. Each new triangle puts her on a new face.",
    design: four_faces,
    par: 7,
    starts: perches_on([7, 9, 8]),
    leaves: leaves_for(:ruby, front: [5])
      + leaves_for(:sunny, front: [8, 10])
      + leaves_for(:skye, front: [6], back: [4]),
  },
  Puzzle {
    title: "Side Pockets",
    blurb: "Five faces, and two of them are tucked well away. The map remembers what you find.",
    design: five_faces,
    par: 8,
    starts: perches_on([12, 14]),
    leaves: leaves_for(:ruby, front: [0], back: [10]) + leaves_for(:sunny, front: [7, 13]),
  },
  Puzzle {
    title: "Three’s Company",
    blurb: "Everyone has somewhere to go. Try to find pinches that carry two at once.",
    design: five_faces,
    par: 10,
    starts: perches_on([5, 4, 2]),
    leaves: leaves_for(:ruby, front: [7, 10])
      + leaves_for(:sunny, front: [3, 5])
      + leaves_for(:skye, front: [0], back: [1, 13]),
  },
  Puzzle {
    title: "Stone’s Hexagon",
    blurb: "This is the six-faced model that Arthur Stone folded from a straight strip in 1939.",
    design: six_faces,
    par: 10,
    starts: perches_on([13, 12]),
    leaves: leaves_for(:ruby, back: [3, 12, 14]) + leaves_for(:sunny, front: [6, 9], back: [5]),
  },
  Puzzle {
    title: "No Way Back",
    blurb: "Not every leaf leads home. If someone gets stranded, you can always undo.",
    design: six_faces,
    par: 13,
    starts: perches_on([0, 10, 12]),
    leaves: leaves_for(:ruby, front: [0, 3, 7], back: [4, 17])
      + leaves_for(:sunny, front: [10, 13])
      + leaves_for(:skye, front: [8], back: [11]),
  },
  Puzzle {
    title: "Plum Drops In",
    blurb: "A fourth ladybug has landed, and the leaves are growing thick.",
    design: six_faces,
    par: 16,
    starts: perches_on([9, 15, 0, 14]),
    leaves: leaves_for(:ruby, front: [5, 7], back: [8, 10])
      + leaves_for(:sunny, front: [9, 12], back: [0])
      + leaves_for(:skye, back: [11, 17])
      + leaves_for(:plum, front: [8, 11], back: [9]),
  },
  Puzzle {
    title: "Seventh Face",
    blurb: "There’s a seventh face somewhere in these folds. Look in every pocket.",
    design: seven_in_a_cluster,
    par: 15,
    starts: perches_on([18, 0, 5]),
    leaves: leaves_for(:ruby, front: [10, 15], back: [11])
      + leaves_for(:sunny, front: [0, 3, 9, 17])
      + leaves_for(:skye, back: [0, 7, 19]),
  },
  Puzzle {
    title: "The Long Street",
    blurb: "Five pockets lie one inside another, and the far end is a long way from the near "
      + "one.",
    design: seven_in_a_fan,
    par: 18,
    starts: perches_on([7, 16, 10]),
    leaves: leaves_for(:ruby, front: [3], back: [3, 8])
      + leaves_for(:sunny, front: [13, 15], back: [12, 14])
      + leaves_for(:skye, front: [14, 17], back: [0, 10]),
  },
  Puzzle {
    title: "The Whole Garden",
    blurb: "Seven faces, four ladybugs and fourteen leaves. Take your time.",
    design: seven_in_a_cluster,
    par: 19,
    starts: perches_on([13, 14, 9, 20]),
    leaves: leaves_for(:ruby, front: [15], back: [6, 9])
      + leaves_for(:sunny, back: [0, 5, 7, 10])
      + leaves_for(:skye, front: [8, 9, 13, 16])
      + leaves_for(:plum, front: [6, 10], back: [11]),
  },
]
