// The row of puzzles, each with the stars that it has earned.
import ../games
import ../rules/puzzles { puzzles }
import ../scores

pub view Picker() {
  <nav class="picker" aria-label="Puzzles">
    for index, puzzle in puzzles key index {
      earned = scores.stars_earned(puzzle.key(), puzzle.par)
      <button
        class="plain"
        class.solved={earned > 0}
        title={puzzle.title}
        aria-label="Puzzle {index + 1}"
        aria-describedby="stars-{index + 1}"
        aria-current={if games.open_index == index { "true" } else { "false" }}
        on.click={games.open_numbered(index)}
      >
        <span class="tile">{index + 1}</span>
        <Stars earned={earned} id="stars-{index + 1}"/>
      </button>
    }
  </nav>
}

pub view Stars(earned: Int, ...span) {
  <span class="stars" role="img" aria-label="{earned} of 3 stars" ...>
    for star in 0..3 {
      <span class.earned={star < earned}>
        if star < earned { "★" } else { "☆" }
      </span>
    }
  </span>
}
