// A pat is the stack of triangles that makes up one sixth of the hexagon.
import ./strip { Panel }

// A pat is a single sheet, known by the panel that faces up, or else two thinner pats that are
// creased together along the rim. The gap between those two is a pocket, which a flex can open.
pub type Pat = sheet(Panel) | pocket(upper: Pat, lower: Pat)

// The triangles in the order that the strip runs through them. A strip that's going clockwise
// enters the upper half first, and the crease reverses its direction inside both halves.
pub spec fn reading(pat: Pat, is_clockwise: Bool) -> [Int] {
  match pat {
    :sheet(up) => [up.triangle]
    :pocket(upper, lower) if is_clockwise => reading(upper, false) + reading(lower, false)
    :pocket(upper, lower) => reading(lower, true) + reading(upper, true)
  }
}

// Every panel that a pin would pass through, from the top of the pat to the bottom.
pub spec fn pierced(pat: Pat) -> [Panel] {
  claim result.size >= 2

  match pat {
    :sheet(up) => [up, up.reverse()]
    :pocket(upper, lower) => pierced(upper) + pierced(lower)
  }
}

// Whether two panels lie against each other inside this pat, with no paper between them.
pub spec fn are_touching(pat: Pat, one: Panel, another: Panel) -> Bool {
  match pat {
    :sheet(_) => false
    :pocket(upper, lower) => are_touching(upper, one, another)
      or are_touching(lower, one, another)
      or (one == upper.bottom() and another == lower.top())
      or (another == upper.bottom() and one == lower.top())
  }
}

pub fn Pat.top(self) -> Panel {
  claim result == pierced(self)[0]

  match self {
    :sheet(up) => up
    :pocket(upper, _) => upper.top()
  }
}

pub fn Pat.bottom(self) -> Panel {
  claim result == pierced(self)[pierced(self).size - 1]

  match self {
    :sheet(up) => up.reverse()
    :pocket(_, lower) => lower.bottom()
  }
}

pub fn Pat.thickness(self) -> Int {
  match self {
    :sheet(_) => 1
    :pocket(upper, lower) => upper.thickness() + lower.thickness()
  }
}

// The same pat, upside down.
pub fn Pat.turned(self) -> Pat {
  claim pierced(result) == pierced(self).reversed()
  claim result.top() == @bottom() and result.bottom() == @top()
  claim every one: Panel {
    every another: Panel {
      are_touching(result, one, another) == are_touching(self, one, another)
    }
  }

  claim reading(result, true) == reading(self, false)
  claim reading(result, false) == reading(self, true)

  match self {
    :sheet(up) => :sheet(up.reverse())
    :pocket(upper, lower) => :pocket(lower.turned(), upper.turned())
  }
}
