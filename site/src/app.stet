import icons { Icon }
import ./commands
import ./play
import ./saves
import ./scores
import ./views/brief { Brief }
import ./views/face_map { FaceMap }
import ./views/help { Help }
import ./views/mirror { Mirror }
import ./views/picker { Picker }
import ./views/printout { Printout }
import ./views/stage { Stage }
import ./views/unrolled { Unrolled }

// No handler can save anything, other than a game, or the score of one that has been won.
claim never uses Storage.set except [saves.save, scores.record]

type Sheet = help | printout

view Page() {
  var sheet: Sheet? = none

  <div class="page dark" class.won={play.game.is_won()} on.keydown={commands.hear(event)}>
    <header class="masthead">
      <h1>"The Hexagon’s " <em>"Hidden Faces"</em></h1>
      <Picker/>
      <div class="extras">
        <button class="ghost" aria-label="How to play" on.click={@sheet = :help}>
          <Icon name={icons.circle_question_mark}/><span>"How to play"</span>
        </button>
        <button class="ghost" aria-label="Fold your own" on.click={@sheet = :printout}>
          <Icon name={icons.printer}/><span>"Fold your own"</span>
        </button>
      </div>
    </header>
    <main>
      <div class="table">
        <Brief/>
        <Stage/>
        <div class="guides"><Mirror/><FaceMap/></div>
      </div>
      <Unrolled/>
    </main>
    match @sheet {
      some(:help) => <Help on.close={@sheet = none}/>
      some(:printout) => <Printout puzzle={play.game.puzzle} on.close={@sheet = none}/>
      none => {}
    }
  </div>
}
