// The sheet to print, cut out and fold. While this dialog is open, it's all that gets printed.
import icons { Icon }
import widgets/dialog
import ../rules/net { folding_order, lay_flat }
import ../rules/puzzles { Puzzle }
import ../rules/strip { Face }
import ./net_art { Contents, NetArt }

pub view Printout(puzzle: Puzzle, on.close) {
  live net = lay_flat(puzzle.strip())
  live contents = Contents {
    faces: Face.all,
    leaves: puzzle.leaves,
    perches: puzzle.start().perches,
  }

  <dialog.Dialog class="printout" aria-label="Fold your own" on.close={on.close()}>
    <header>
      <h2>"Fold your own: {puzzle.title}"</h2>
      <button class="gold" on.click={Window.print()}><Icon name={icons.printer}/>"Print"</button>
      <button on.click={on.close()}>"Close"</button>
    </header>
    <NetArt
      id="sheet"
      aria-label="Both sides of the strip, to cut out"
      net={@net}
      contents={@contents}
    >
      <line class="fold-line" x1="0" x2={@net.width} y1={@net.height / 2.0} y2={@net.height / 2.0}/>
    </NetArt>
    <ol id="steps">
      <li>"Fold the sheet along the dashed line, pictures outward, and glue it shut."</li>
      <li>"Cut round the strip, and crease each line between its triangles both ways."</li>
      <li>{folding_step(folding_order(puzzle.strip()))}</li>
      <li>"With the 1s on top, stick the two triangles marked “glue” together."</li>
      <li>"Pinch a corner, push in the opposite one, and open it from the center."</li>
      <li>"The ladybugs are printed where they start. Use paper clips to follow them."</li>
    </ol>
  </dialog.Dialog>
}

fn folding_step(order: [Face]) -> Text {
  later = order[1..].map(face => ", then the {face.number()}s").join("")
  "Fold each pair of {order[0].number()}s face to face{later}."
}
