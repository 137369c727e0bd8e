// What this puzzle asks, and how the player is doing.
import icons { Icon }
import ../games
import ../play
import ../rules/ladybugs { Perch }
import ../scores
import ./art { Emblem }
import ./copy_link { CopyLink }

pub view Brief() {
  live puzzle = play.game.puzzle

  <section class="brief">
    <div class="intro">
      <hgroup>
        <p class="note">
          if games.open_index is some(index) { "Puzzle {index + 1}" } else { "Homemade" }
          " · {play.game.chart.faces().size} faces"
        </p>
        <h2 id="title">{@puzzle.title}</h2>
      </hgroup>
      match @puzzle.recipe {
        some(recipe) => <div><CopyLink class="small" recipe={recipe}/></div>
        none => <p class="blurb">{@puzzle.blurb}</p>
      }
      <p class="goal">"Get every ladybug onto the top face."</p>
    </div>
    <ul class="roster">
      for perch in play.game.position.perches key perch.ladybug { <Whereabouts perch={perch}/> }
    </ul>
    <Scoreboard/>
  </section>
}

view Scoreboard() {
  live best = scores.best(play.game.puzzle)

  <div class="scoreboard">
    <dl class="tally">
      <div><dt>"Moves"</dt><dd id="moves">{play.game.move_count()}</dd></div>
      <div><dt>"Par"</dt><dd id="par">{play.game.puzzle.par}</dd></div>
      <div>
        <dt>"Best"</dt>
        <dd id="best">
          if @best is some(moves) { "{moves}" } else { "–" }
        </dd>
      </div>
    </dl>
    <div class="tools">
      <button disabled={not play.game.can_undo()} on.click={play.undo()}>
        <Icon name={icons.undo_2}/>"Undo"
      </button>
      <button disabled={play.game.move_count() == 0} on.click={play.restart()}>
        <Icon name={icons.rotate_ccw}/>"Restart"
      </button>
      <button disabled={play.is_stranded or play.game.is_won()} on.click={play.hint()}>
        <Icon name={icons.lightbulb}/>"Hint"
      </button>
    </div>
  </div>
}

view Whereabouts(perch: Perch) {
  live is_on_top = play.game.position.is_on_top(perch)
  live is_underneath = play.game.position.is_underneath(perch)

  <li class.home={@is_on_top}>
    <Emblem ladybug={perch.ladybug}/>
    <div><b>{perch.ladybug.title}</b><small>"likes {perch.ladybug.leaf}"</small></div>
    <span class="where">
      if @is_on_top { "On top" } else if @is_underneath { "Underneath" } else { "Inside" }
    </span>
  </li>
}
