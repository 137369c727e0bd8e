// What's shown when the ladybugs are all together.
import browser
import ../games
import ../play
import ../rules/game { stars }
import ../rules/puzzles { puzzles }
import ../rules/strip { Face }
import ../scores
import ./picker { Stars }

pub view Victory() {
  live moves = play.game.move_count()
  live par = play.game.puzzle.par

  // Nothing comes after the last of the twelve, or after a homemade puzzle.
  live next = match games.open_index {
    some(index) if index + 1 < puzzles.size => some(index + 1)
    else => scores.first_unsolved()
  }

  // This scrolls no further than it takes to show the stage. The hexagon is the top of that, so on
  // a screen that's too short for it all, the verdict is what's left out.
  <div class="victory" on.mount={Window.scroll_into_view("stage")}>
    <span class="award"><Stars earned={stars(@moves, @par)} id="award"/></span>
    <p id="verdict">
      <b>"Gathered in {@moves.with_noun("move", "moves")}!"</b>
      <small>
        if @moves > @par { "It can be done in {@par}." } else { "It can’t be done in fewer." }
        if scores.first_unsolved() is none { " That’s every puzzle solved." }
      </small>
    </p>
    <div class="row">
      <button on.click={play.restart()}>"Play again"</button>
      if @next is some(index) {
        // With `autofocus`, the browser would scroll this to the middle of the screen.
        <button
          class="gold"
          on.mount={element.focus(prevent_scroll: true)}
          on.click={games.open_numbered(index)}
        >
          "Next puzzle"
        </button>
      }
    </div>
  </div>
}

// Petals that fly out from behind the hexagon.
pub view PetalBurst() {
  <div class="burst" aria-hidden="true">
    for petal in 0..36 {
      <span
        class="face-{Face.all[petal % Face.all.size].name}"
        style.rotate="{petal * 10}deg"
        style.animation-delay="{petal * 137 % 400}ms"
      ></span>
    }
  </div>
}
