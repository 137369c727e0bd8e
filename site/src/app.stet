import icons { Icon }
import ./play
import ./views/brief { Brief }
import ./views/face_map { FaceMap }
import ./views/mirror { Mirror }
import ./views/picker { Picker }
import ./views/printout { Printout }
import ./views/stage { Stage }
import ./views/unrolled { Unrolled }

view Page() {
  var is_printing = false

  <div class="page dark">
    <header class="masthead">
      <h1>"The Hexagon’s " <em>"Hidden Faces"</em></h1>
      <Picker/>
      <div class="row">
        <button class="ghost" on.click={@is_printing = true}>
          <Icon name={icons.scissors}/>"Fold your own"
        </button>
      </div>
    </header>
    <main>
      <div class="table">
        <Stage/>
        <Brief/>
        <div class="guides"><Mirror/><FaceMap/></div>
      </div>
      <Unrolled/>
    </main>
    if @is_printing {
      <Printout puzzle={play.game.puzzle} on.close={@is_printing = false}/>
    }
  </div>
}
