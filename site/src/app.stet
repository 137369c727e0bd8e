import icons { Icon }
import router
import storage
import widgets/dialog
import widgets/toasts
import ./commands
import ./draft
import ./homemade
import ./links
import ./play
import ./presses
import ./saves
import ./views/brief { Brief }
import ./views/face_map { FaceMap }
import ./views/help { Help }
import ./views/mirror { Mirror }
import ./views/my_puzzles { MyPuzzles }
import ./views/picker { Picker }
import ./views/printout { Printout }
import ./views/stage { Stage }
import ./views/unrolled { Unrolled }
import ./views/workshop { Workshop }

// Claims about the whole page have to be in this file. saves.stet says how these fit together.
// Nothing is saved but by these functions.
claim never uses Storage.set except [
  saves.save_game,
  saves.make_latest,
  saves.save_score,
  homemade.add,
  homemade.remove,
  draft.save,
]

// `Storage.set` has other forms, such as the browser's own API, which the claims below wouldn't
// see. This rules out all but the one that a slot uses, and the next leaves that to two functions.
claim never uses Storage.set except [Storage.set, Storage.set_if_unchanged]
claim never uses Storage.set_if_unchanged except [saves.make_latest, draft.save]

claim before Storage.set(_, key, text) { saves.forges_no_score(key, text) }
claim before storage.slot(key) { saves.may_be_slot(key) }

// A puzzle only leaves the list when the player has said yes.
claim before homemade.remove(_) { dialog.confirm returned true }

type Sheet = help | printout | workshop

view Page() {
  var sheet: Sheet? = none

  task follow_link {
    restart on router.fragment()

    // The page may just have solved one large puzzle, so it draws breath before solving another.
    await sleep(0s)
    if links.follow() { @sheet = none }
  }

  <div
    class="page dark"
    class.won={play.game.is_won()}
    on.keydown={commands.hear(event)}
    on.pointerup={presses.hear_release(event)}
  >
    <header class="masthead">
      <h1>"The Hexagon’s " <em>"Hidden Faces"</em></h1>
      <Picker/>
      <div class="extras">
        <button class="ghost" aria-label="How to play" on.click={@sheet = :help}>
          <Icon name={icons.circle_question_mark}/><span>"How to play"</span>
        </button>
        <button class="ghost" aria-label="Fold your own" on.click={@sheet = :printout}>
          <Icon name={icons.printer}/><span>"Fold your own"</span>
        </button>
        <button class="ghost" aria-label="Make your own" on.click={@sheet = :workshop}>
          <Icon name={icons.pencil}/><span>"Make your own"</span>
        </button>
      </div>
    </header>
    <main>
      <div class="table">
        <Brief/>
        <Stage/>
        <div class="guides"><Mirror/><FaceMap/></div>
      </div>
      <MyPuzzles/>
      <Unrolled/>
    </main>
    match @sheet {
      some(:help) => <Help on.close={@sheet = none}/>
      some(:printout) => <Printout puzzle={play.game.puzzle} on.close={@sheet = none}/>
      some(:workshop) => <Workshop on.close={@sheet = none}/>
      none => {}
    }
    <dialog.ConfirmDialog/>
    <toasts.ToastList/>
  </div>
}
