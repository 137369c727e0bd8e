// The hexagon unfolded, to show where everything is along the strip.
import ../play
import ../rules/net { lay_flat }
import ./net_art { Contents, NetArt }

pub view Unrolled() {
  live net = lay_flat(play.game.strip)
  live contents = Contents {
    faces: play.game.chart.faces().filter(face => play.game.chart.has_found(face)),
    leaves: play.game.puzzle.leaves,
    perches: play.game.position.perches,
    outlined: play.game.position.hexagon.pats.map(pat => pat.top()),
  }

  <section class="unrolled">
    <h2>"It’s all one strip"</h2>
    <p class="note">
      "Here are its {play.game.strip.triangles.size} triangles unfolded, with their fronts above "
      "their backs. They never change places, and only the ladybugs move. The six in gold are on top."
    </p>
    <div class="scroller" tabindex="0" role="group" aria-label="The strip">
      <div style.min-width="{@net.width * 3.6}rem" style.max-width="{@net.width * 8.5}rem">
        <NetArt
          id="strip"
          aria-label="Both sides of the strip"
          net={@net}
          contents={@contents}
        ></NetArt>
      </div>
    </div>
  </section>
}
