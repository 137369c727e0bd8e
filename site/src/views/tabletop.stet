// The big hexagon, which can be pinched and turned with a mouse or a finger.
import ../hand
import ../motion
import ../play
import ../presses
import ../rules/grip { handle_radius, handles }
import ../rules/plane { Point }
import ../rules/pose { corner_point }
import ./hexagon_art { HexagonArt }
import ./victory { PetalBurst }

// The width of the drawing, in radii.
const span = 2.4

fn point_under(event: PointerEvent) -> Point {
  Point { x: event.x / event.width - 0.5, y: event.y / event.height - 0.5 }.times(span)
}

// A tap may slip by 16 pixels, as it may on a button, however large the hexagon is drawn.
fn slack_for(event: PointerEvent) -> F64 { 16.0 * span / event.width }

fn percent(radii: F64) -> F64 { 100.0 * radii / span }

pub view Tabletop() {
  <div
    class="tabletop"
    class.won={play.is_celebrating}
    class.playing={not play.game.is_won()}
    class.moving={motion.current is not none}
    on.pointerdown={
      if event.button == 0 and not presses.is_stray(event) {
        hand.take_hold(event.id, point_under(event), slack_for(event))
      }
    }
    on.pointermove={hand.drag(event.id, point_under(event))}
    on.pointerup={hand.let_go(event.id)}
    on.pointercancel={hand.drop_paper(event.id)}
  >
    if play.is_celebrating { <PetalBurst/> }
    <svg
      id="top"
      viewBox="{-span / 2.0} {-span / 2.0} {span} {span}"
      role="img"
      aria-label="{play.top_face.title} is on top"
    >
      <HexagonArt viewpoint={:above}/>
    </svg>
    // The handles are HTML so that they can stop a touch from scrolling, while the rest doesn't.
    // A tap on one sends no click afterward, which would take the focus from Next puzzle on a win.
    for handle in handles(play.game) {
      corner = corner_point(handle.corner)
      <div
        class="handle pinch-{handle.pinch.name}"
        data-corner={handle.corner}
        style.left="{50.0 + percent(corner.x)}%"
        style.top="{50.0 + percent(corner.y)}%"
        style.width="{percent(2.0 * handle_radius)}%"
        on.touchstart={event.prevent_default()}
      >
        <span class="knob mark" aria-hidden="true">{handle.pinch.mark()}</span>
      </div>
    }
  </div>
}
