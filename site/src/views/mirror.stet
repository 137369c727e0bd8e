// The underside of the hexagon, which is the face that the next pinch folds shut.
import ../play
import ./paper { Paper }

pub view Mirror() {
  <section class="mirror">
    <h2>"In the mirror"</h2>
    <div class="glass">
      <svg
        id="underside"
        viewBox="-1.2 -1.2 2.4 2.4"
        role="img"
        aria-label="{play.bottom_face.title} is underneath"
      >
        <Paper viewpoint={:mirror}/>
      </svg>
    </div>
    <p class="note">"{play.bottom_face.title} is underneath. A pinch folds it shut."</p>
  </section>
}
