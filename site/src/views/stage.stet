// The hexagon in the player's hands, with the buttons that move it.
import icons { Icon }
import ./victory { Victory }
import ../play
import ../rules/hexagon { Pinch }
import ./tabletop { Tabletop }

pub view Stage() {
  <section id="stage" class="stage" aria-label="The hexagon">
    <Tabletop/>
    <div class="commentary" role="status">
      <p id="status">{play.status}</p>
      if play.is_stranded {
        <p id="stranded">"They can’t all meet from here. Undo or restart."</p>
      }
    </div>
    if play.is_celebrating { <Victory/> } else { <Moves/> }
  </section>
}

view Moves() {
  <div class="moves">
    for pinch in Pinch.all { <PinchButton pinch={pinch}/> }
    <button
      class.hinted={play.hinted is some(:turn_over)}
      aria-label="Turn over"
      disabled={play.game.is_won()}
      on.click={play.make(:turn_over)}
    >
      <b><Icon name={icons.arrow_left_right}/>"Turn over"</b>
      <small>"Shows {play.bottom_face.title}"</small>
    </button>
  </div>
}

view PinchButton(pinch: Pinch) {
  live opens = play.game.opens(pinch)

  <button
    class="pinch-{pinch.name}"
    class.hinted={play.hinted is some(:pinch(advised)) and advised == pinch}
    aria-label="Pinch {pinch.name}"
    aria-describedby="opens-{pinch.name}"
    disabled={@opens is none}
    on.click={play.make(:pinch(pinch))}
  >
    <b><span class="mark">{pinch.mark()}</span>"Pinch"</b>
    <small id="opens-{pinch.name}">
      match @opens {
        some(face) if play.game.chart.has_found(face) => "Opens {face.title}"
        some(_) => "Opens a new face"
        none if play.game.is_won() => "All gathered"
        none => "No pocket here"
      }
    </small>
  </button>
}
