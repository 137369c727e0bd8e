// How to play.
import widgets/dialog
import widgets/shortcuts
import ../commands
import ./art { PanelArt }

pub view Help(on.close) {
  <dialog.Dialog class="help" aria-label="How to play" on.close={on.close()}>
    <header>
      <h2>"How to play"</h2>
      <button on.click={on.close()}>"Close"</button>
    </header>
    <p>
      "A hexaflexagon is a strip of paper, folded so that it has more faces than sides. "
      "Gather every ladybug on the top face, in as few moves as you can."
    </p>
    <div class="lessons">
      <Lesson title="Pinch to open">
        view picture() {
          <g transform="translate(-26 12) rotate(-8) scale(0.8)">
            <PanelArt face={:daisy} leaf={none} ladybugs={[]}/>
          </g>
          <g transform="translate(26 12) rotate(8) scale(0.8)">
            <PanelArt face={:rose} leaf={none} ladybugs={[]}/>
          </g>
        }
        "A pinch opens a hidden face, sends the top one underneath, and folds the old underside shut. "
        "It only works at corners that have a pocket of paper beside them."
      </Lesson>
      <Lesson title="She’s on two faces">
        view picture() {
          <g transform="translate(-42 12) scale(0.8)">
            <PanelArt face={:clover} leaf={none} ladybugs={[:ruby]}/>
          </g>
          <g transform="translate(42 12) scale(0.8)">
            <PanelArt face={:bluebell} leaf={none} ladybugs={[:ruby]}/>
          </g>
        }
        "Each ladybug sits in the hole in her triangle, so she shows on both of its sides. "
        "On a different triangle, she may be on a different face."
      </Lesson>
      <Lesson title="Press her to a leaf">
        view picture() {
          <g transform="translate(-29 0) rotate(-90) scale(0.9)">
            <PanelArt face={:violet} leaf={none} ladybugs={[:ruby]}/>
          </g>
          <g transform="translate(23 0) rotate(90) scale(0.9)">
            <PanelArt face={:violet} leaf={some(:ruby)} ladybugs={[]}/>
          </g>
        }
        "When the underside folds shut, a ladybug that’s pressed against a leaf of her own color "
        "steps across. Arrows in the mirror show who would go."
      </Lesson>
    </div>
    <p>
      "To plan a ride, look on the map for a ladybug beside her leaf. Get that face underneath, and "
      "pinch the crease between them. Not every crease will open. Turning over counts as a move, "
      "and you can swipe the paper to do it."
    </p>
    <p>
      "To go back to a face that you’ve found, tap it on the map, or Tab to it and press Enter. Point "
      "at it first to see the cost. The trip takes the fewest moves and counts each one, and Undo takes "
      "them back one at a time. The ladybugs ride as usual, so they may get stranded. If they gather on "
      "the way, you’ve won, and the trip stops there."
    </p>
    <shortcuts.Sheet class="keys" commands={commands.all}/>
    <h3>"Make your own"</h3>
    <p>
      "In the workshop, start blank on any paper, or copy the puzzle that’s showing. Choose a ladybug, "
      "and tap a panel to put her or one of her five leaves there, or use the arrow keys and Enter. "
      "Gold marks the panels that she can be pressed against, and a leaf of hers anywhere else is idle. "
      "The workshop has its own Undo, and keeps your draft."
    </p>
    <p>
      "Once it has a par, name it and choose “Play it”. It joins “My puzzles”, below the game, where "
      "the same layout is only listed once. “Copy link” gives a link to send to a friend, which has "
      "none of your moves or scores. If you remove a puzzle and add it again, its game and best score "
      "come back."
    </p>
  </dialog.Dialog>
}

view Lesson(title: Str, picture: view(), children: view()) {
  <div>
    <svg viewBox="-90 -50 180 100" aria-hidden="true">picture()</svg>
    <h3>{title}</h3>
    <p class="note">children()</p>
  </div>
}
