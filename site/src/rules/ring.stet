// What it means for six pats to be one unbroken loop of paper. None of this runs: it's for claims.
import ./pat { Pat, reading }

// Whether these are the triangles of a whole loop, each once and in order, starting anywhere.
pub spec fn is_whole_loop(triangles: [Int]) -> Bool {
  count = triangles.size
  count > 0 and every i, triangle in triangles {
    0 <= triangle < count and (triangle == triangles[0] + i or triangle == triangles[0] + i - count)
  }
}

// The triangles that are met by following the paper once round the hexagon.
pub spec fn once_round(pats: [Pat; 6], is_clockwise: Bool) -> [Int] {
  if is_clockwise {
    reading(pats[0], true)
      + reading(pats[1], true)
      + reading(pats[2], true)
      + reading(pats[3], true)
      + reading(pats[4], true)
      + reading(pats[5], true)
  } else {
    reading(pats[5], false)
      + reading(pats[4], false)
      + reading(pats[3], false)
      + reading(pats[2], false)
      + reading(pats[1], false)
      + reading(pats[0], false)
  }
}

// It doesn't matter which pat the hexagon is read from.
pub proof fn spinning_keeps_the_loop(pats: [Pat; 6], spun: [Pat; 6], is_clockwise: Bool) {
  require spun == [pats[1], pats[2], pats[3], pats[4], pats[5], pats[0]]
  claim is_whole_loop(once_round(spun, is_clockwise))
    == is_whole_loop(once_round(pats, is_clockwise))

  // The first pat's triangles go from one end of the reading to the other.
  moved = reading(pats[0], is_clockwise)
  all = once_round(pats, is_clockwise)
  if is_clockwise {
    loop_can_start_anywhere(moved, all[moved.size..])
  } else {
    loop_can_start_anywhere(all[..all.size - moved.size], moved)
  }
}

proof fn loop_can_start_anywhere(start: [Int], rest: [Int]) {
  claim is_whole_loop(rest + start) == is_whole_loop(start + rest)
}
